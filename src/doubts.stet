// The files that the receipts call unproven, which the agency has to rule on.
import bytes { Bytes }
import cli
import ./receipts { Line, Receipt }
import ./verdicts { Reason, Verdict }

// Which version of an unproven file counts.
pub table Choice | word: Str {
  earlier        | "earlier"
  set_aside      | "set-aside"
  neither        | "none"
}

// `path` starts at the bidder's folder.
pub data Place { bidder: Text, path: Text }

pub Choice is Bytes
pub Choice is cli.Cli { neither as "none" }
pub Place is Bytes

pub data Doubt { number: Int, place: Place, verdict: Verdict }

pub table name_of(reason: Reason) -> Str? {
  :changed_late   => "changed-late"
  :too_close      => "too-close"
  :folder_changed => "folder-moved"
  :still_open     => "still-open"
  :not_finished   => "not-seen-finished"
  :over_limit     => "over-limit"
  :not_copied     => "not-copied"
  :vanished       => "vanished"
  :not_a_file     => "not-a-file"
  :unreadable     => "unreadable"
  :unchanged or :unchecked or :arrived_late or :withdrawn => none
}

claim every reason: Reason {
  (name_of(reason) is not none) == (reason.status == :unproven)
}

// Numbers the unproven files from 1, in the receipts' order.
pub fn list(all: [Receipt]) -> List<Doubt> {
  claim every at, doubt in result { doubt.number == at + 1 }

  // Every unproven file is a doubt, and no other file is.
  claim every receipt in all {
    every line in receipt.lines {
      if line.verdict.reason.status == :unproven {
        any doubt in result { is_of(doubt, receipt, line) }
      }
    }
  }

  claim every doubt in result {
    doubt.verdict.reason.status == :unproven and any receipt in all {
      any line in receipt.lines { is_of(doubt, receipt, line) }
    }
  }

  var found = List<Doubt>()
  for receipt in all {
    for line in receipt.lines {
      if line.verdict.reason.status == :unproven {
        place = Place { bidder: receipt.bidder, path: line.path }
        found.push(Doubt { number: found.size + 1, place, verdict: line.verdict })
      }
    }
  }

  found
}

spec fn is_of(doubt: Doubt, receipt: Receipt, line: Line) -> Bool {
  doubt.place.bidder == receipt.bidder
    and doubt.place.path == line.path
    and doubt.verdict == line.verdict
}

// With neither version, there's nothing to rule on.
pub fn Doubt.has_a_version(self) -> Bool {
  @verdict.sealed is not none or @verdict.set_aside is not none
}

// `ruled` is the ruling that stands, if there is one.
pub fn Doubt.is_open(self, ruled: Choice?) -> Bool { ruled is none and @has_a_version() }

pub fn Doubt.text(self, ruled: Choice?) -> Text {
  reason = name_of(@verdict.reason) else panic("a doubt is of an unproven file")
  versions = match (@verdict.sealed, @verdict.set_aside) {
    (some(_), some(_)) => "both"
    (some(_), none) => "earlier"
    (none, some(_)) => "set-aside"
    (none, none) => "neither"
  }

  ruling = if @is_open(ruled) { "open" } else { (ruled else :neither).word }
  "{@number} {@place.text()} {reason} has:{versions} ruling:{ruling}"
}

pub fn Place.text(self) -> Text { "{receipts.quote(@bidder)} {receipts.quote_path(@path)}" }
