import system { FakeDisk }
import tasks
import ./subpaths

with Fs, Disk, FileInfo, FileControl = FakeDisk.new()

fn pause() { _ = tasks.sleep(5s) }

// Makes an inbox whose files have had time to settle, and returns a time before any later change.
fn fill(paths: [Str]) -> Moment {
  top = io.Folder.open_or_create("inbox")
  for path in paths {
    top.make_folders(subpaths.parent(path))
    top.save(path, "text")
  }

  pause()
  filled = Clock.now()
  pause()
  filled
}

fn look() -> Pass {
  var warnings = Warnings.new()
  make_closing_pass(io.Folder.open_to_read("inbox"), edit warnings, (_, _) => none)
}

fn look_until(give_up_at: Moment) -> Pass {
  var warnings = Warnings.new()
  make_provisional_pass(io.Folder.open_to_read("inbox"), give_up_at, edit warnings, (_, _) => none)
}

test "a change beside a file, or above it, casts no doubt on its path" {
  filled = fill(["acme/plans/a", "bolt/b"])
  io.save("inbox/acme/plans/late", "text")
  io.make_folders("inbox/latecomer")
  expect look().find("acme/plans/a") is :file(_, since) and since < filled
}

test "a folder that's moved in casts doubt on the old files inside" {
  filled = fill(["acme/a", "bolt/plans/b"])
  io.rename("inbox/bolt/plans", "inbox/acme/plans")
  expect look().find("acme/plans/b") is :file(sighting, since)
    and sighting.stamp.changed < filled < since
  expect look().find("bolt/plans/b") is :absent(gone_since) and gone_since > filled
}

test "a file is at rest once it's closed and its stamp has settled" {
  _ = fill(["acme/a"])
  file = io.open_to_write("inbox/acme/a")
  file.add("more")
  expect look().find("acme/a") is :file(Sighting { activity: :being_written, .. }, _)
  file.close()
  expect look().find("acme/a") is :file(Sighting { activity: :just_changed, .. }, _)
  pause()
  expect look().find("acme/a") is :file(Sighting { activity: :at_rest, .. }, _)
}

// Makes a provisional pass, and calls `act` as it comes to zinc/price.
fn look_while<E>(act: fn() fails E) -> Pass {
  var warnings = Warnings.new()
  make_provisional_pass(
    io.Folder.open_to_read("inbox"),
    Clock.now() + 1h,
    edit warnings,
    (path, _) => {
      if path == "zinc/price" {
        act() catch _ { panic("a bidder's change failed") }
      }

      none
    },
  )
}

test "the first bidder has as long as the last to close a file" {
  _ = fill(["acme/price", "zinc/price"])
  var files = ["acme", "zinc"].map(bidder => io.open_to_write("inbox/{bidder}/price"))
  pass = look_while(() => while files.pop() is some(file) { file.close() })
  expect pass.find(each("acme/price", "zinc/price"))
    is :file(Sighting { activity: :at_rest, .. }, _)
}

test "another folder in its place doesn't make an open file seem closed" {
  _ = fill(["acme/plans/price", "acme/spare/price", "zinc/price"])
  file = io.open_to_write("inbox/acme/plans/price")
  pass = look_while(() => { _ = io.swap("inbox/acme/plans", "inbox/acme/spare") })
  expect pass.find("acme/plans/price") is :file(Sighting { activity: :being_written, .. }, _)
  file.close()
}

test "if the system won't report writers, a large file is given time for its write to end" {
  _ = fill(["acme/small"])
  io.open_to_write("inbox/acme/large").resize(20_000_000)
  for name in ["small", "large"] { file_details.chown("inbox/acme/{name}", 1001, none) }
  Fs.user = 1000
  _ = tasks.sleep(1s)
  early = look_until(Clock.now() + 1h)
  expect early.find("acme/small") is :file(Sighting { activity: :unchecked, .. }, _)
  expect early.find("acme/large") is :file(Sighting { activity: :just_changed, .. }, _)
  pause()
  expect look_until(Clock.now() + 1h).find("acme/large")
    is :file(Sighting { activity: :unchecked, .. }, _)
}

test "links, pipes and mounts aren't entered" {
  _ = fill(["acme/a", "bolt/b", "bolt/own", "bolt/disk/c"])
  file_details.make_symlink("../bolt", "inbox/acme/link")
  file_details.make_pipe("inbox/acme/pipe", 0o600)
  file_details.make_hard_link("inbox/bolt/b", "inbox/acme/stolen")
  file_details.make_hard_link("inbox/bolt/own", "inbox/bolt/twin")
  file_details.chown("inbox/acme", 1001, none)
  Fs.mount("inbox/bolt/disk")
  pass = look()
  for path in ["acme/link", "acme/pipe", "acme/stolen"] { expect pass.find(path) is :special(_) }
  expect pass.find("acme/link/b") is :absent(_)
  expect pass.find("bolt/twin") is :file(_, _)
  expect pass.find("bolt/disk/c") == :hidden
}

test "a folder that can't be read hides only its own files" {
  _ = fill(["acme/a", "bolt/b"])
  file_details.chmod("inbox/acme", each(0o000, 0o400))
  expect look().find("acme/a") == :hidden
  expect look().find("bolt/b") is :file(_, _)
}

test "a path longer than Linux allows isn't examined" {
  folder = "acme/" + "{"d".repeat(199)}/".repeat(20)
  (longest, too_long) = (folder + "f".repeat(90), folder + "f".repeat(91))
  _ = fill([longest, too_long])
  expect look().find(longest) is :file(_, _)
  expect look().find(too_long) == :hidden
}

test "that limit counts a name's own bytes, even if they aren't UTF-8" {
  latin = system.decode_file_name([0xe9])
  folder = "acme/" + "{latin.repeat(199)}/".repeat(20)
  (longest, too_long) = (folder + latin.repeat(90), folder + latin.repeat(91))
  _ = fill([longest, too_long])
  expect look().find(longest) is :file(_, _)
  expect look().find(too_long) == :hidden
}

test "every kind of pass sees 100 folders down, and takes nothing deeper to be gone" {
  deepest = "acme/" + "a/".repeat(100)
  _ = fill([deepest + "price", deepest + "a/price"])
  var warnings = Warnings.new()
  changes = Changes { touched: Set<Text>.of(["acme"]) }
  pass = match each(0..3) {
    0 => look_until(Clock.now() + 1h)
    1 => look()
    else => recheck(io.Folder.open_to_read("inbox"), changes, edit warnings).pass
  }

  expect pass.find(deepest + "price") is :file(_, _)
  expect pass.find(deepest + "a/price") == :hidden
  expect pass.reportable_paths().sorted() == [deepest + "a/", deepest + "price"]
}

test "a pass gives up when its time is over" {
  _ = fill(["acme/a"])
  expect look_until(Clock.now()) fails OutOfTime {}
}

// No copy is made of what a pass finds until it has ended.
test "a rival can't draw out a provisional pass by moving a folder on ahead of it" {
  top = io.Folder.open_or_create("inbox")
  for number in 10..=40 { top.make_folders("acme/{number}") }
  var at = each(10, 40), visits = 0, warnings = Warnings.new()
  step = if at == 10 { 1 } else { -1 }
  _ = fill(["acme/{at}/b/file", "bolt/price"])
  pass = make_provisional_pass(top, Clock.now() + 1h, edit warnings, (path, _) => {
    if path.starts_with("acme/") {
      visits += 1
      top.rename("acme/{at}/b", "acme/{at + step}/b") catch _ {}
      at += step
    }

    none
  })

  expect visits == 1 and pass.find("bolt/price") is :file(_, _)
  expect pass.find("acme/{at}/b/file") is :hidden | :absent(_)
  expect look_until(Clock.now() + 1h).find("acme/{at}/b/file") is :file(_, _)
}

// The fake disk takes 2 ms to list a folder, so no pass here gets through the rival's.
test "a rival can't keep a pass from smaller bidders, whatever its name or shape" {
  set_time_limit(120s)
  rival = each("able", "more", "zulu")
  width = each(50, 2500)
  folders = List.filled_by(2500, at => "{rival}/{at % width}/{at}/file")
  for path in folders { Fs.files["inbox/{path}"] = [] }
  _ = fill(["acme/plans/price", "zinc/plans/price"])
  pass = look_until(Clock.now() + 3s)
  for bidder in ["acme", "zinc"] {
    expect pass.find("{bidder}/plans/price") is :file(Sighting { activity: :at_rest, .. }, _)
  }

  // What it didn't come to isn't taken to have been withdrawn.
  expect folders.all(path => pass.find(path) is :file(_, _) | :hidden)
}

test "a pass that runs out of time treats bidders of one size alike" {
  _ = fill(["acme/plans/price", "bolt/plans/price", "zinc/plans/price"])
  give_up_at = Clock.now() + 1ms * each(0..20)
  pass = look_until(give_up_at) catch OutOfTime(_) { return }
  expect pass.ended < give_up_at
  expect (pass.find("acme/plans/price") is :hidden) == (pass.find("zinc/plans/price") is :hidden)
}
