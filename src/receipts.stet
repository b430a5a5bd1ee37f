// One receipt for each bidder. The sealed tree is built from it too, so the two can't disagree.
import system
import ./ledger { Ledger, Move }
import ./stamps { Stamp }
import ./verdicts { Status, StoredCopy, Verdict }

// `path` starts at the bidder's folder, and `found` is what the closing pass saw there.
pub data Line { path: Text, verdict: Verdict, found: Stamp? }

pub data Receipt {
  bidder: Text,
  deadline: Moment,
  moves: List<Move> = [],
  max_bid: Int? = none,
  is_abridged: Bool = false,  // Whether some withdrawn names are left out.
  lines: List<Line> = [],
}

// Returns the receipts in order of name.
pub fn write_up(evidence: Ledger) -> List<Receipt> {
  require evidence.is_closed()

  // Each bidder gets one receipt.
  claim every bidder in evidence.bidders {
    any receipt in result { receipt.bidder == bidder }
  }

  claim every i in 0..result.size {
    every j in 0..i { result[i].bidder != result[j].bidder }
  }

  // It has every move of the deadline, in order, and no others.
  claim every receipt in result { receipt.moves == evidence.moves }

  // It says so just if some of its bidder's withdrawn names have been dropped.
  claim every receipt in result { receipt.is_abridged == evidence.abridged.has(receipt.bidder) }

  // It has a line for each of that bidder's paths, with that path's verdict, and no others.
  claim every receipt in result {
    receipt.deadline == evidence.deadline
      and receipt.lines
        == evidence.paths().filter_map(path => line_on(receipt.bidder, evidence, path))
  }

  var receipts = Map<Text, Receipt>()
  for bidder in evidence.bidders.keys().sorted() {
    receipts[bidder] = Receipt {
      bidder,
      deadline: evidence.deadline,
      moves: evidence.moves,
      max_bid: evidence.max_bid,
      is_abridged: evidence.abridged.has(bidder),
    }
  }

  paths = evidence.paths()
  over_limit = evidence.over_limit()
  for at, path in paths {
    invariant every bidder in evidence.bidders { receipts.has(bidder) }
    invariant every _, receipt in receipts { receipt.moves == evidence.moves }
    invariant every bidder, receipt in receipts {
      receipt.bidder == bidder
        and receipt.deadline == evidence.deadline
        and receipt.is_abridged == evidence.abridged.has(bidder)
        and receipt.lines == paths[..at].filter_map(done => line_on(bidder, evidence, done))
    }

    (bidder, some(below)) = path.cut('/') else panic("every path is in a bid")
    edit receipt = receipts.get(bidder) else panic("every bid has a bidder")
    verdict = evidence.verdict(path, over_limit.has(path)) else panic("the ledger is closed")
    receipt.lines.push(Line { path: below, verdict, found: evidence.closing_stamp(path) })
  }

  receipts.values()
}

// The line that a path has on a bidder's receipt, or none if it's somebody else's.
spec fn line_on(bidder: Str, evidence: Ledger, path: Str) -> Line? {
  (owner, below) = path.cut('/')
  if owner != bidder { return none }
  verdict = try evidence.verdict(path, evidence.over_limit().has(path))
  Line { path: try below, verdict, found: evidence.closing_stamp(path) }
}

// The harm: a bidder's receipt, and so its sealed bid, gets a file from a rival's folder.
pub proof fn a_line_is_from_its_bidders_folder(bidder: Text, evidence: Ledger, path: Text) {
  claim if line_on(bidder, evidence, path) is some(line) {
    path.bytes == bidder.bytes + ['/'] + line.path.bytes and not bidder.has('/')
  }
}

pub fn Receipt.totals(self) -> Text {
  Status.all
    .map(status => "{@lines.count(line => line.verdict.reason.status == status)} {status.name}")
    .join(", ")
}

pub fn Receipt.text(self) -> Text {
  var text = "Receipt for {quote(@bidder)}\nDeadline: {@deadline}\n"
  for move in @moves {
    text.add("Moved from {move.from} to {move.to} at {move.made}\n")
  }

  text.add("Files: {@totals()}\n")
  if @is_abridged {
    kept = ledger.max_withdrawn.with_commas()
    text.add("Left out: some withdrawn names. The vault keeps only {kept} for each bidder.\n")
  }

  for line in @lines { text.add("\n{line.text(@max_bid)}") }
  text
}

// Reads the totals back from a receipt's text.
pub fn totals_in(text: Str) -> Text? {
  line = try text.split('\n').first_where(line => line.starts_with("Files: "))
  copy try line.strip_prefix("Files: ")
}

fn Line.text(self, max_bid: Int?) -> Text {
  reason = @verdict.reason
  var text = "{reason.status.name} {quote_path(@path)}\n"
  text.add("  {reason.text}\n")
  if reason == :over_limit and max_bid is some(limit) {
    text.add("  Limit: {limit} {if limit == 1 { "byte" } else { "bytes" }}\n")
  }

  if @found is some(stamp) and reason.status != :timely {
    text.add("  Found at the close: {describe_stamp(stamp)}\n")
  }

  match @verdict.sealed {
    some(stored) if reason.status == :timely => text.add("  Sealed: {describe(stored)}\n")
    some(stored) => text.add("  Sealed, from an earlier copy: {describe(stored)}\n")
    none => text.add("  Not in the sealed bid.\n")
  }

  if @verdict.set_aside is some(stored) { text.add("  Set aside: {describe(stored)}\n") }
  text
}

fn describe(stored: StoredCopy) -> Text {
  "{describe_stamp(stored.stamp)}, SHA-256 {stored.sha256}"
}

fn describe_stamp(stamp: Stamp) -> Text {
  "{stamp.size.with_noun("byte", "bytes")}, last changed {stamp.changed}"
}

// The empty path is the bidder's own folder.
pub fn quote_path(path: Str) -> Text {
  quote(if path.is_empty() { "./" } else { path })
}

// Bidders choose their files' names, so a name mustn't be able to pass for a line of a receipt.
pub fn quote(name: Str) -> Text {
  var text = "\""
  for char in name.chars {
    if char.is_unsafe_to_print() or char is '"' | '\\' {
      for byte in system.raw_name_bytes("{char}") { text.add("\\x{Int(byte).hex(2)}") }
    } else {
      text.push_char(char)
    }
  }

  text + "\""
}
