// An older vault may have files that are thousands of folders down. std goes a step at a time when
// it makes folders, or opens a path that's too long for one system call, and each step is checked
// from the top. That takes minutes for a few thousand files, so these take long strides.
import io
import ./subpaths

const stride_bytes = 4000

pub fn open(folder: io.Folder, path: Str) -> io.Folder {
  if path.size <= stride_bytes { return folder.subfolder(path) }
  first = subpaths.parent(path.first_bytes(stride_bytes))
  open(folder.subfolder(first), path[first.size + 1..])
}

// Opens a folder, after making it and those above it if they're missing. They aren't synced. The
// first on the path has to be there.
pub fn open_or_make(folder: io.Folder, path: Str) -> io.Folder {
  open(folder, path) catch e {
    (above, some(name)) = path.cut_last('/') else fail e
    if e.reason != :missing { fail e }
    holder = open_or_make(folder, above)
    holder.make_folders(name, durable: false)
    holder.subfolder(name)
  }
}
