// Makes a private folder that appears whole or not at all. It's built beside its place, and
// renamed.
//
// std's `save_tree_with` can't do this job: its files aren't read-only, and it refuses some names
// that a bidder could give a file, which would stop every release.
import error
import file_details
import io
import system { Setting }
import unix

// Returns where a folder is built. This is the name that std builds a tree under, and the only one
// beside a folder that package.stet's limits allow along with it.
pub fn draft_of(folder: Setting) -> Path {
  path: Path = "{folder}"
  name = path.name() else fail io.error(path, :invalid)
  "{folder.parent_folder()}/.partial-tree-of-{name}"
}

// Fails if `path` is taken. `fill` gets an empty folder, and needn't sync what it adds.
pub fn make<E>(path: Path, draft_path: Path, fill: fn(io.Folder) fails E | io.Error | error.Error) {
  claim before io.rename_new(_, _, _) { io.Folder.sync_tree returned _ }

  io.make_private_folders(draft_path)
  draft = io.Folder.open_to_edit(draft_path)
  _lock = draft.lock(0s) catch io.Error { reason: :busy, .. } { fail in_use(draft_path) }

  // The last holder of the lock may have renamed it. And in a shared place such as /tmp, somebody
  // else may have put a link or a folder of their own there, to get at what's written.
  own = file_details.metadata_of(draft)
  if not (file_details.metadata(draft_path, false) is some(named) and named.is_same_file(own))
      or own.user != Process.user() {
    fail in_use(draft_path)
  }

  {
    file_details.set_metadata(draft, "", mode: 0o700)
    for name in draft.list_names() { draft.remove_tree(name, durable: false) }
    fill(draft)
    draft.sync_tree()
    io.rename_new(draft_path, path)
  } catch e {
    io.remove_tree(draft_path, durable: false) catch _ {}  // If it stays, the next try clears it.
    fail e
  }
}

fn in_use(draft_path: Path) -> error.Error {
  error.other("{draft_path} is being used by another run, or is somebody else's")
}
