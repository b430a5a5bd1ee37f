import system { FakeDisk }

with Fs, Disk, FileInfo, FileControl = FakeDisk.new()

test "copies survive a power cut, whether they're synced singly or all at once" {
  io.make_private_folders("vault")
  vault_folder = io.Folder.open_to_edit("vault")
  var copies = Copies.new()
  copies.prepare(vault_folder, Ledger.new(Clock.now()))
  stamp = Stamp { inode: 1, size: 2, changed: Moment.epoch() }
  for _ in 0..max_synced_singly + each(0, 1) {
    draft = copies.create(vault_folder, Version { path: "acme/bid", stamp })
    draft.file.add("99")
    copies.sync_later(draft.number)
  }

  copies.sync(vault_folder)
  names = io.list_names("vault/copies")
  _ = take vault_folder
  Disk.restart(each(0..10))
  for name in names { expect io.read_text("vault/copies/{name}") == "99" }
}
