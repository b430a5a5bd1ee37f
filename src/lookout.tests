import system { FakeDisk }

with Fs, Disk, FileInfo, FileControl = FakeDisk.new()

test "the passes remember no version that has gone, however it went" {
  top = io.Folder.open_or_create("inbox")
  top.make_folders("acme/plans")
  for path in ["acme/price", "acme/plans/a"] { top.save(path, "100") }
  var finished = Map<Text, Stamp>()
  _ = tasks.sleep(5s)
  _ = look(top, Clock.now() + 1h, edit finished)
  expect finished.keys().sorted() == ["acme/plans/a", "acme/price"]

  match each(0..3) {
    0 => top.remove("acme/plans/a")
    1 => top.rename("acme/plans", "acme/moved")
    else => top.remove_tree("acme/plans")
  }

  _ = look(top, Clock.now() + 1h, edit finished)
  expect finished.has("acme/price") and not finished.has("acme/plans/a")
}
