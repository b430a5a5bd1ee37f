import ./passes { Entry, Pass }
import ./verdicts { Sighting }

const noon = Moment.from_seconds(1_799_323_200)
const morning = noon - 3h

fn version(changed: Moment) -> Stamp { Stamp { inode: 1, size: 5, changed } }

fn pass_at(started: Moment, files: [(Str, Moment)]) -> Pass {
  var entries = Map<Text, Entry>()
  for folder in ["", "bolt", "acme"] { entries[folder] = :folder(morning, morning) }
  for (path, changed) in files {
    entries[path] = :file(Sighting { stamp: version(changed), activity: :at_rest }, morning)
  }

  Pass { started, ended: started, entries }
}

test "a receipt accounts for each of one bidder's files" {
  var evidence = Ledger.new(noon)
  evidence.add_pass(pass_at(noon - 1m, [
    ("acme/a", morning),
    ("acme/b", morning),
    ("acme/c", morning),
  ]))
  stamp = version(morning)
  evidence.add_copy("acme/a", StoredCopy { number: 0, stamp, sha256: "aa" }, noon - 30s)
  evidence.add_copy("acme/b", StoredCopy { number: 1, stamp, sha256: "bb" }, noon - 30s)
  evidence.add_pass(pass_at(noon, [
    ("acme/sub/e", noon - 1ms),
    ("acme/a", morning),
    ("acme/b", noon + 2ms),
    ("acme/d", noon + 1ms),
  ]))
  closing_copy = StoredCopy { number: 2, stamp: version(noon - 1ms), sha256: "ee" }
  evidence.add_copy("acme/sub/e", closing_copy, noon + 1s)

  [acme, bolt] = write_up(evidence) else panic("there are two bidders")
  expect bolt.totals() == "0 timely, 0 late, 0 unproven, 0 withdrawn"
  expect acme.text() == """
    Receipt for "acme"
    Deadline: 2027-01-07T12:00:00.000Z
    Files: 1 timely, 1 late, 2 unproven, 1 withdrawn

    timely "a"
      It was in place, and unchanged since before the deadline.
      Sealed: 5 bytes, last changed 2027-01-07T09:00:00.000Z, SHA-256 aa

    unproven "b"
      It changed after the deadline, so what it held at the deadline isn't known.
      Found at the close: 5 bytes, last changed 2027-01-07T12:00:00.002Z
      Sealed, from an earlier copy: 5 bytes, last changed 2027-01-07T09:00:00.000Z, SHA-256 bb

    withdrawn "c"
      It was removed before the deadline.
      Not in the sealed bid.

    late "d"
      It arrived or changed after the deadline, and no finished version was seen before.
      Found at the close: 5 bytes, last changed 2027-01-07T12:00:00.001Z
      Not in the sealed bid.

    unproven "sub/e"
      It changed too close to the deadline for the system's clock to tell.
      Found at the close: 5 bytes, last changed 2027-01-07T11:59:59.999Z
      Not in the sealed bid.
      Set aside: 5 bytes, last changed 2027-01-07T11:59:59.999Z, SHA-256 ee

    """
}

test "every receipt has each move, oldest first, and its totals can still be read back" {
  var evidence = Ledger.new(noon + 1h)
  evidence.move_deadline(Move { from: noon + 1h, to: noon + 24h, made: morning }, morning)
  evidence.move_deadline(Move { from: noon + 24h, to: noon, made: morning + 1500ms }, morning)
  evidence.add_pass(pass_at(noon, []))

  receipt = write_up(evidence)[each(0, 1)]
  expect receipt.text() == """
    Receipt for "{receipt.bidder}"
    Deadline: 2027-01-07T12:00:00.000Z
    Moved from 2027-01-07T13:00:00.000Z to 2027-01-08T12:00:00.000Z at 2027-01-07T09:00:00.000Z
    Moved from 2027-01-08T12:00:00.000Z to 2027-01-07T12:00:00.000Z at 2027-01-07T09:00:01.500Z
    Files: 0 timely, 0 late, 0 unproven, 0 withdrawn

    """
  expect totals_in(receipt.text()) == receipt.totals()
}

expect quote("Société 1.pdf") == `"Société 1.pdf"`
expect quote("x\"\ntimely \\") == `"x\x22\x0atimely \x5c"`
expect quote(system.decode_file_name([0xff, 'a'])) == `"\xffa"`

test "no name can break out of its quotes" (name: List<u8>) {
  quoted = quote(system.decode_file_name(name))
  expect quoted.count("\"") == 2 and not quoted.char_list().any(char => char.is_unsafe_to_print())
}

// A pass that finds `count` files in one folder for each pair.
fn pass_over(started: Moment, folders: [(Text, Int)]) -> Pass {
  paths = folders.flat_map(((folder, count)) => List.filled_by(count, at => "{folder}/{at}"))
  pass_at(started, paths.map(path => (path[..], morning)))
}

const left_out = "\nLeft out: some withdrawn names. The vault keeps only 10,000 for each bidder.\n"

test "a folder that's renamed again and again leaves 10,000 withdrawn names, and a word of the rest" {
  var evidence = Ledger.new(noon)
  for name in 0..=15 {
    evidence.add_pass(pass_over(noon - 1m, [("acme/{name}", 980)]))
  }

  evidence.add_pass(pass_over(noon, [("acme/15", 980)]))

  [acme, bolt] = write_up(evidence) else panic("there are two bidders")
  expect acme.totals() == "0 timely, 0 late, 980 unproven, 10000 withdrawn"
  expect acme.text().contains(left_out) and not bolt.text().contains(left_out)
  expect totals_in(acme.text()) == acme.totals()
}

test "each bidder's withdrawn names are kept up to the limit, and nothing else is forgotten" {
  set_time_limit(120s)
  (acmes, bolts) = each((10_000, 10_000), (10_001, 1), (1, 10_001), (24_000, 12_000))
  rounds = each(1, 3)

  // Each has a file that stays, with a copy, and one that's out of sight after the first pass.
  var evidence = Ledger.new(noon)
  staying = [("acme/stays", 1), ("bolt/stays", 1)].map(((folder, count)) => (copy folder, count))
  evidence.add_pass(pass_over(noon - 1h, staying + [("acme/hidden", 1), ("bolt/hidden", 1)]))
  for number, path in ["acme/stays/0", "acme/hidden/0", "bolt/stays/0", "bolt/hidden/0"] {
    evidence.add_copy(path, StoredCopy { number, stamp: version(morning), sha256: "" }, noon - 1h)
  }

  for round in 0..rounds + 2 {
    coming = [("acme", acmes), ("bolt", bolts)].map(((bidder, total)) => {
      count = if round < rounds { total * (round + 1) / rounds - total * round / rounds } else { 0 }
      ("{bidder}/{round}", count)
    })

    var pass = pass_over(if round > rounds { noon } else { noon - 1m }, staying + coming)
    for bidder in ["acme", "bolt"] { pass.entries["{bidder}/hidden"] = :folder(morning, none) }
    evidence.add_pass(pass)
  }

  for receipt in write_up(evidence) {
    total = if receipt.bidder == "acme" { acmes } else { bolts }
    expect receipt.totals() == "1 timely, 0 late, 2 unproven, {min(total, 10_000)} withdrawn"
    expect receipt.text().contains(left_out) == (total > 10_000)
    expect receipt.lines.filter(line => line.verdict.sealed is not none).map(line => line.path)
      == ["hidden/0", "stays/0"]
  }
}
