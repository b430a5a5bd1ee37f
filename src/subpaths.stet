// Paths below an open folder, as text, such as acme/prices.csv. The folder itself is "".

pub fn join(folder: Str, name: Str) -> Text {
  if folder.is_empty() { name } else { "{folder}/{name}" }
}

pub fn parent(path: Str) -> Str {
  (before, after) = path.cut_last('/')
  if after is none { "" } else { before }
}

pub fn name_of(path: Str) -> Str { path.cut_last('/').1 else path }

// Whether `path` is `top`, or is below it.
pub spec fn is_within(path: [u8], top: [u8]) -> Bool {
  path.starts_with(top) and (top.size == 0 or top.size == path.size or path[top.size] == '/')
}

// These two are for paths that start at the inbox.
pub fn is_in_a_bid(path: Str) -> Bool { path.has('/') }
pub fn bidder_of(path: Str) -> Str { path.cut('/').0 }
