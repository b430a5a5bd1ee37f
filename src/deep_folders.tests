import system { FakeDisk }

with Fs, Disk, FileInfo, FileControl = FakeDisk.new()

test "a folder is made and found at its own path, wherever a stride ends" {
  top = io.Folder.open_or_create("vault")
  first = "f".repeat(each(1, 15, 16, 17, 255))
  path = first + "/{"é".repeat(124)}".repeat(each(0, 1, 16, 17, 33))
  top.make_folders(first)
  open_or_make(top, path).save("price", "100")
  expect top.read_text("{path}/price") == "100"
  expect open(top, path).read_text("price") == "100"
  expect open_or_make(top, path).list_names() == ["price"]
  expect open(top, "{path}/absent") fails io.Error { reason: :missing, .. }
  expect open_or_make(top, "{path}/price/below") fails io.Error { reason: :not_folder, .. }
}
