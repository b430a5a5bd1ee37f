// What the agency has ruled, and which versions that lets into each released bid.
import bytes { Bytes }
import system
import ./doubts { Choice, Doubt, Place }
import ./passes
import ./receipts { Receipt }
import ./verdicts { Reason, StoredCopy, Verdict }

// What one command decided, for one file or for several.
pub data Ruling { places: List<Place>, choice: Choice, time: Moment, by: Text, why: Text }

pub Ruling is Bytes

pub type Which = number(Int?) | reason(Reason)

// Digits are a number, even one that's too large for any doubt to have.
pub fn parse_which(text: Str) -> Which? {
  if not text.is_empty() and text.bytes.all(byte => byte.is_digit()) {
    return :number(text.to_int())
  }

  :reason(try Reason.all.first_where(reason => doubts.name_of(reason) == text))
}

pub type Refusal = no_doubt | lacks_version(Place) | clash(Place)

pub Refusal is Shown {
  fn text(self) -> LogLine {
    system.unquoted_line(match self {
      :no_doubt => "that would rule on no doubt"
      :lacks_version(place) => "{place.text()} doesn't have that version"
      :clash(place) => "that would put a file and a folder at {place.text()}"
    })
  }
}

// `standing` has the choice of the last ruling on each file.
pub type Docket {
  pub readonly rulings: List<Ruling> = [],  // Oldest first.
  standing: Map<Place, Choice> = Map(),
}

// A file of a released bid. `path` is where it goes, and where it is in its part of the sealed
// tree.
pub data Released { path: Text, stored: StoredCopy, source: Source }

pub type Source = timely | earlier | set_aside

pub fn Docket.new() -> Docket { Docket {} }

pub fn Docket.add(edit self, take ruling: Ruling) {
  for place in ruling.places { @standing[place] = ruling.choice }
  @rulings.push(ruling)
}

pub fn Docket.ruled(self, place: Place) -> Choice? { @standing.get(place) }

pub fn Docket.open_count(self, all: [Doubt]) -> Size {
  all.count(doubt => doubt.is_open(@ruled(doubt.place)))
}

// Adds a ruling, and returns the doubts that it's on.
pub fn Docket.rule(
  edit self,
  all: [Receipt],
  which: Which,
  choice: Choice,
  time: Moment,
  by: Str,
  why: Str,
) -> List<Doubt> {
  covered = doubts.list(all).filter(doubt => @covers(which, choice, doubt))
  if covered.is_empty() { fail Refusal.no_doubt }
  for doubt in covered {
    if not can_take(doubt.verdict, choice) { fail Refusal.lacks_version(doubt.place) }
  }

  var after = copy self
  after.add(Ruling { places: covered.map(doubt => doubt.place), choice, time, by, why })
  for receipt in all {
    if find_clash(after.released(receipt)) is some(path) {
      fail Refusal.clash(Place { bidder: receipt.bidder, path })
    }
  }

  self = after
  covered
}

fn Docket.covers(self, which: Which, choice: Choice, doubt: Doubt) -> Bool {
  match which {
    :number(number) => doubt.number == number
    :reason(reason) => {
      doubt.verdict.reason == reason
        and doubt.is_open(@ruled(doubt.place))
        and can_take(doubt.verdict, choice)
    }
  }
}

fn can_take(verdict: Verdict, choice: Choice) -> Bool {
  match choice {
    :earlier => verdict.sealed is not none
    :set_aside => verdict.set_aside is not none
    :neither => true
  }
}

// Returns the path of a file that another one needs for a folder.
fn find_clash(files: [Released]) -> Text? {
  var folders = Set<Text>()
  for file in files {
    var above = passes.parent(file.path)
    while folders.add(above) { above = passes.parent(above) }
  }

  files.first_where(file => folders.has(file.path))?.path
}

// Returns one bidder's timely files, and the versions that are ruled in.
pub fn Docket.released(self, receipt: Receipt) -> List<Released> {
  receipt.lines.filter_map(line => {
    (source, stored) = match line.verdict.reason.status {
      :timely => (Source.timely, line.verdict.sealed)
      :unproven => match try @ruled(Place { bidder: receipt.bidder, path: line.path }) {
        :earlier => (Source.earlier, line.verdict.sealed)
        :set_aside => (Source.set_aside, line.verdict.set_aside)
        :neither => return none
      }
      :late | :withdrawn => return none
    }

    Released { path: line.path, stored: try stored, source }
  })
}

// Returns the text of rulings.txt for each bidder who has had a ruling.
pub fn Docket.texts(self) -> Map<Text, Text> {
  var texts = Map<Text, Text>()
  for ruling in @rulings {
    grounds = "at {ruling.time} by {receipts.quote(ruling.by)}: {receipts.quote(ruling.why)}"
    for place in ruling.places {
      line = "{receipts.quote_path(place.path)} {ruling.choice.word} {grounds}\n"
      texts.get_or_insert(place.bidder, "").add(line)
    }
  }

  texts
}
