import system { FakeDisk }
import unix { FileIdentity }

const mounts = """
  21 1 254:0 / / rw,relatime shared:1 - ext4 /dev/vda rw
  2 21 0:40 / /mnt/a\\040-\\040b rw - nfs4 server:/bids rw
  3 21 0:41 / /run rw - tmpfs tmpfs rw
  """

expect find_kind(mounts, 21) == "ext4"
expect find_kind(mounts, 2) == "nfs4"
expect find_kind(mounts, 1) is none

test "an inbox on NFS or tmpfs is refused" with Fs, Disk, FileInfo, FileControl = FakeDisk.new() {
  Fs.files["/proc/self/mountinfo"] = mounts.bytes
  top = io.Folder.open_or_create("inbox")
  var notices = Warnings.new()
  FileInfo.id_of.answer_next(:ok(FileIdentity { mount: 21, created: none }))
  check(top, edit notices)
  FileInfo.id_of.answer_next(:ok(FileIdentity { mount: each(2, 3), created: none }))
  expect check(top, edit notices) fails error.Error { .. }
}
