import system { FakeDisk }
import tasks
import ./plans { Plan }

with Fs, Disk, FileInfo, FileControl = FakeDisk.new()

// Returns a vault that wants a copy of acme/bid, and the inbox.
fn ready(contents: [u8]) -> (Vault, io.Folder) {
  inbox_folder = io.Folder.open_or_create("inbox")
  inbox_folder.make_folders("acme")
  inbox_folder.save("acme/bid", contents)
  _ = tasks.sleep(5s)
  deadline = Clock.now() + 1h
  plan = Plan { inbox_path: "inbox", vault_path: "vault", deadline, interval: 1s, max_bid: 1 << 30 }
  var store = vault.open(plan, inbox_folder)
  var notices = Warnings.new()
  store.ledger.add_pass(
    inbox.make_provisional_pass(inbox_folder, deadline, edit notices, (_, _) => none)
  )
  (store, inbox_folder)
}

fn copy_next(edit store: Vault, inbox_folder: io.Folder, give_up_at: Moment? = none) {
  [version] = store.ledger.wanted() else panic("one file is wanted")
  kind = if give_up_at is some(limit) { Kind.provisional(limit) } else { :closing(0s) }
  outcome = copy_version(edit store, inbox_folder, version, kind, () => false)
  expect outcome == :finished
}

test "a copy has the file's bytes" {
  contents = List.filled_by(each(0, 3, chunk_bytes + 1), at => u8(at % 251))
  var (store, inbox_folder) = ready(contents)
  copy_next(edit store, inbox_folder)
  expect io.read("vault/copies/0") == contents
  expect store.ledger.wanted().is_empty()
}

test "a copy that pauses after each chunk carries on, and survives the saves in between" {
  contents = List.filled_by(3 * chunk_bytes + each(0, 1), at => u8(at % 251))
  var (store, inbox_folder) = ready(contents)
  var turns = 0
  while store.ledger.wanted() is [version] {
    store.commit()
    outcome = make_provisional_copy(edit store, inbox_folder, version, Clock.now() + 1m, () => true)
    expect outcome == if store.ledger.wanted().is_empty() { Outcome.finished } else { :paused }
    turns += 1
  }

  expect turns == contents.size.ceil_div(chunk_bytes)
  expect io.list_names("vault/copies") == ["0"]
  expect io.read("vault/copies/0") == contents
}

test "a provisional copy says so if its bidder has no room" {
  var (store, inbox_folder) = ready("100")
  [version] = store.ledger.wanted() else panic("one file is wanted")
  _ = store.copies.create(store.folder, Version {
    path: "acme/vast",
    stamp: Stamp { ..version.stamp, size: 2 << 30 },
  })

  outcome = make_provisional_copy(edit store, inbox_folder, version, Clock.now() + 1m, () => false)
  expect outcome == :no_room and store.ledger.wanted() == [version]
}

test "a file that's rewritten and backdated isn't taken for the version that was seen" {
  var (store, inbox_folder) = ready("100")
  seen = file_details.metadata("inbox/acme/bid", false) else panic("it's there")
  source = inbox_folder.open("acme/bid")
  io.open_to_write("inbox/acme/bid").write_at(0, "099")
  file_details.set_times("inbox/acme/bid", seen.modified, seen.accessed)
  expect copy_next(edit store, inbox_folder) fails SourceFailed {
    cause: io.Error { reason: :changed, .. },
  }

  // The same holds if it was already open.
  var draft = store.copies.create(store.folder, Version { path: "acme/bid", stamp: Stamp.of(seen) })
  expect write_copy(source, edit draft, :closing(0s), () => false) fails SourceFailed { .. }
  expect store.ledger.copy_numbers().is_empty()
}

test "a copy isn't begun if it would fill the disk, or finished once time is up" {
  var (store, inbox_folder) = ready("100")
  expect copy_next(edit store, inbox_folder, Clock.now()) fails inbox.OutOfTime {}
  Fs.free_bytes = reserved_bytes + 2
  expect copy_next(edit store, inbox_folder) fails io.Error { reason: :full, .. }
  expect store.ledger.copy_numbers().is_empty()
}

// Where Linux won't report writers, that's all that keeps late bytes out of a provisional copy.
test "a copy is only kept if its last read ended in time" {
  var (store, inbox_folder) = ready("100")
  give_up_at = Clock.now() + 500us * each(0..20)
  copy_next(edit store, inbox_folder, give_up_at) catch inbox.OutOfTime(_) {}
  expect store.ledger.copy_numbers().is_empty() == (Clock.now() >= give_up_at)
}
