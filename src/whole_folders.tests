import system { FakeDisk }

with Fs, Disk, FileInfo, FileControl = FakeDisk.new(), Process = unix.FakeProcess.new()

fn make_out() { make("out", "draft", folder => folder.save("new", "whole")) }

test "what a killed run left is cleared away" {
  Fs.files["draft/acme/old"] = []
  make_out()
  expect io.list_names(".") == ["out"] and io.list_names("out") == ["new"]
}

test "a failure leaves nothing, and what's already there is never replaced" {
  expect make("out", "draft", folder => _ = folder.read("absent")) fails io.Error { .. }
  expect io.list_names(".").is_empty()

  io.make_folders("out")
  expect make_out() fails io.Error { reason: :exists, .. }
  expect io.list_names(".") == ["out"] and io.list_names("out").is_empty()
}

type Holder = another_run | another_user | link

test "a draft that isn't this run's own is left alone" {
  holder = each(Holder.all)
  Fs.files[if holder == :link { "elsewhere/theirs" } else { "draft/theirs" }] = []
  if holder == :link { file_details.make_symlink("elsewhere", "draft") }
  if holder == :another_user { file_details.chown("draft", 4321, none) }
  _lock = if holder == :another_run { some(io.lock("draft/")) } else { none }

  expect make_out() fails error.Error { .. }
  expect io.list_names("draft") == ["theirs"] and not io.exists("out")
}
