// Change times are only evidence if this machine's kernel sets them, and renames move them too. On
// FAT they follow the modification time, and on NFS or FUSE they're whatever a server says. On
// tmpfs, a file can be mapped and rewritten without ever being stamped.
import error
import io
import unix { FileInfo }
import ./warnings { Warnings }

pub fn check(inbox_folder: io.Folder, edit notices: Warnings) {
  kind = kind_of(inbox_folder)
    else return notices.give("can't tell whether the inbox's file system keeps honest change times")

  if kind is not "ext2" | "ext3" | "ext4" | "xfs" | "btrfs" | "f2fs" | "zfs" | "overlay" {
    fail error.other("the inbox is on {kind}, whose change times can't be relied on")
  }
}

// Returns none before Linux 5.8, or without /proc.
fn kind_of(inbox_folder: io.Folder) -> Text? {
  mount = match FileInfo.id_of(inbox_folder.handle) {
    :ok(identity) => identity.mount
    :unsupported => return none
    :failed(reason) => fail inbox_folder.error("", reason)
  }

  mounts = io.read("/proc/self/mountinfo") catch io.Error { reason: :missing, .. } { return none }
  find_kind(mounts.utf8_lossy(), mount)
}

// Each line begins with a mount's number, and has its kind after a lone dash.
fn find_kind(mounts: Str, mount: Int) -> Text? {
  line = try mounts.split('\n').first_where(line => line.starts_with("{mount} "))
  (_, rest) = line.cut_text(" - ")
  copy (try rest).cut(' ').0
}
