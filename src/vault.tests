import clock
import codec
import system { FakeDisk }
import ./passes { Entry, Pass }
import ./verdicts { Sighting, StoredCopy }

with Fs, Disk, FileInfo, FileControl = FakeDisk.new()

const noon = Moment.from_seconds(1_900_000_000)
const stamp = Stamp { inode: 1, size: 2, changed: noon - 3h }

fn open_at(
  path: Path,
  deadline: Moment = noon,
  max_bid: MaxBid = 100,
  was: Moment? = none,
) -> Vault {
  plan = Plan { inbox_path: "inbox", vault_path: path, deadline, was, interval: 1s, max_bid }
  open(plan, io.Folder.open_or_create("inbox"))
}

fn refusal(path: Path, deadline: Moment = noon, was: Moment? = none) -> Text {
  _ = open_at(path, deadline, was: was) catch e { return "{e}" }
  "it opened"
}

fn see(edit vault: Vault, has_bid: Bool) {
  var entries = Map<Text, Entry>()
  entries[""] = :folder(noon - 2h, noon - 2h)
  if has_bid {
    entries["acme/bid"] = :file(Sighting { stamp, activity: :at_rest }, noon - 2h)
  }

  vault.ledger.add_pass(Pass { started: noon - 1h, ended: noon - 1h, entries })
}

fn store_bid(edit vault: Vault) {
  see(edit vault, true)
  draft = vault.copies.create(vault.folder, Version { path: "acme/bid", stamp })
  draft.file.add("99")
  vault.add_copy("acme/bid", StoredCopy { number: draft.number, stamp, sha256: "" })
  vault.sync_copies()
  vault.commit()
}

test "a saved copy survives a power cut, and one that wasn't saved is cleared away" {
  var first = open_at("vault")
  store_bid(edit first)
  _ = first.copies.create(first.folder, Version { path: "acme/bid", stamp })
  _ = take first
  Disk.restart(each(0..10))

  second = open_at("vault")
  expect second.ledger.copy_numbers() == Set<Int>.of([0])
  expect io.list_names("vault/copies") == ["0"]
  expect io.read_text("vault/copies/0") == "99"
}

test "a withdrawn file's copy is removed" {
  var vault = open_at("vault")
  store_bid(edit vault)
  see(edit vault, false)
  vault.commit()
  expect io.list_names("vault/copies").is_empty()
}

test "a vault has one run at a time, one deadline and one inbox" {
  first = open_at("vault")
  expect refusal("vault").contains("another run")
  _ = take first
  expect refusal("vault", noon + 1s).contains("another deadline")
  io.rename("inbox", "moved")
  expect refusal("vault").contains("another inbox")
}

test "an older vault takes the limit that it's first given" {
  var older = open_at("vault")
  older.ledger = Ledger.new(noon)
  older.commit()
  _ = take older
  expect open_at("vault", max_bid: 7).ledger.max_bid == 7
  expect refusal("vault").contains("another limit, --max-bid 7")
}

test "a vault isn't started among other files, or over a damaged ledger" {
  expect refusal("inbox/vault").contains("inside one another")
  expect refusal(".").contains("inside one another")
  Fs.files["home/letter"] = []
  expect refusal("home").contains("new or empty")
  Fs.files["old/ledger"] = [1, 2, 3]
  expect refusal("old").contains("damaged")
}

test "a ledger with any byte changed is refused" {
  var vault = open_at("vault")
  store_bid(edit vault)
  _ = take vault
  intact = io.read("vault/ledger")
  for at in 0..intact.size {
    var damaged = copy intact
    damaged[at] ^= 1
    io.save("vault/ledger", damaged)
    expect refusal("vault").contains("damaged")
  }
}

// Leaves the vault that `store_bid` made before deadlines could be moved.
fn write_older_vault() {
  ledger = [
    "e0aa47618a05c5c005e5a84de506f7830e42eee33f1c9f3c00b6640770073e2b826937f0f2820507",
    "b1c9064b2f686572652f696e626f78872b0b5521872fd737894ba67acaed624861636d652f626964",
    "c22f9682c60dc570830507b2aefcfa011e00d457b507c00602c0ebf983c60d766b2ea9830507b2ae",
    "fcfa011e00d457b507c0060200401864e0e01e00c012390ac0066060",
  ]

  io.make_folders("vault/copies")
  io.save("vault/copies/0", "99")
  io.save("vault/ledger", codec.from_hex(ledger.join("")) else panic("it's hex"))
}

test "a vault from before deadlines could be moved still opens" {
  _ = io.Folder.open_or_create("inbox")
  write_older_vault()
  expect open_at("vault").ledger.copy_numbers() == Set<Int>.of([0])
}

test "such a vault can be moved, back as far as its last save" {
  _ = io.Folder.open_or_create("inbox")
  _ = clock.sleep_until(noon - 1h)
  write_older_vault()
  _ = clock.sleep_until(noon - 1m)
  expect refusal("vault", noon - 1h, was: noon).contains("can only move to after that")

  to = each(noon - 59m, noon + 1h)
  moved = open_at("vault", to, was: noon)
  expect (moved.ledger.deadline, moved.ledger.moves.size) == (to, 1)
  expect moved.ledger.copy_numbers() == Set<Int>.of([0])
}

test "a ledger that's missing, damaged or read-only is put right by the next save" {
  var vault = open_at("vault")
  match each(0..4) {
    0 => io.remove("vault/ledger")
    1 => io.save("vault/ledger", "short")
    2 => io.save("vault/ledger", "x".repeat(100))
    else => file_details.chmod("vault/ledger", 0o444)
  }

  store_bid(edit vault)
  expect ledger_file.read(vault.folder).copy_numbers() == Set<Int>.of([0])
  expect file_details.metadata("vault/ledger", false)?.mode == 0o600
}
