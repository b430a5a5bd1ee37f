// What the agency has ruled, and which versions that lets into each released bid.
import bytes { Bytes }
import system
import ./doubts { Choice, Doubt, Place }
import ./receipts { Receipt }
import ./verdicts { Reason, StoredCopy, Verdict }
import ./subpaths

// What one command decided, for one file or for several.
pub data Ruling { places: List<Place>, choice: Choice, time: Moment, by: Text, why: Text }

pub Ruling is Bytes

pub type Which = number(Int?) | reason(Reason)

// Digits are a number, even one that's too large for any doubt to have.
pub fn parse_which(text: Str) -> Which? {
  if not text.is_empty() and text.bytes.all(byte => byte.is_digit()) {
    return :number(text.to_int())
  }

  :reason(try Reason.all.first_where(reason => doubts.name_of(reason) == text))
}

pub type Refusal = no_doubt | lacks_version(Place) | clash(Place)

pub Refusal is Shown {
  fn text(self) -> LogLine {
    system.unquoted_line(match self {
      :no_doubt => "that would rule on no doubt"
      :lacks_version(place) => "{place.text()} doesn't have that version"
      :clash(place) => "that would put a file and a folder at {place.text()}"
    })
  }
}

// `standing` has the choice of the last ruling on each file.
pub type Docket {
  pub readonly rulings: List<Ruling> = [],  // Oldest first.
  standing: Map<Place, Choice> = Map(),
}
  claim every place: Place { @standing.get(place) == last_choice(@rulings, place) }

spec fn last_choice(made: [Ruling], place: Place) -> Choice? {
  last = made.last() else return none
  if last.places.has(place) { last.choice } else { last_choice(made[..made.size - 1], place) }
}

// A file of a released bid. `path` is where it goes, and where it is in its part of the sealed
// tree.
pub data Released { path: Text, stored: StoredCopy, source: Source }

pub type Source = timely | earlier | set_aside

pub fn Docket.new() -> Docket { Docket {} }

pub fn Docket.add(edit self, take ruling: Ruling) {
  claim @rulings == old @rulings + [old ruling]

  for at, place in ruling.places {
    invariant @rulings == old @rulings
    invariant every other: Place {
      @standing.get(other)
        == if ruling.places[..at].has(other) {
          some(ruling.choice)
        } else {
          (old @standing).get(other)
        }
    }

    @standing[place] = ruling.choice
  }

  @rulings.push(ruling)
}

pub fn Docket.ruled(self, place: Place) -> Choice? { @standing.get(place) }

pub fn Docket.open_count(self, all: [Doubt]) -> Size {
  claim (result == 0) == every doubt in all { not is_open(@rulings, doubt) }

  all.count(doubt => doubt.is_open(@ruled(doubt.place)))
}

// Adds a ruling, and returns the doubts that it's on.
pub fn Docket.rule(
  edit self,
  all: [Receipt],
  which: Which,
  choice: Choice,
  time: Moment,
  by: Str,
  why: Str,
) -> List<Doubt> {
  // It's added after all the earlier rulings, or else nothing changes.
  claim if fails { identical(self, old self) }
  claim if succeeds {
    places = result.map(doubt => doubt.place)
    @rulings == old @rulings + [Ruling { places, choice, time, by, why }]
  }

  // It's on just the doubts that were asked for, whoever's they are, and each has that version.
  claim if succeeds {
    not result.is_empty() and every doubt: Doubt {
      result.has(doubt)
        == (doubts.list(all).has(doubt) and is_asked_for(old @rulings, which, choice, doubt))
    }
  }

  claim if succeeds {
    every doubt in result { has_version(doubt.verdict, choice) }
  }

  // The harm: a bid can't be released, since one of its files is where another needs a folder.
  claim if succeeds {
    every receipt in all { not has_clash(@released(receipt)) }
  }

  covered = doubts.list(all).filter(doubt => @covers(which, choice, doubt))
  if covered.is_empty() { fail Refusal.no_doubt }
  for doubt in covered {
    if not can_take(doubt.verdict, choice) { fail Refusal.lacks_version(doubt.place) }
  }

  var after = copy self
  after.add(Ruling { places: covered.map(doubt => doubt.place), choice, time, by, why })
  for receipt in all {
    if find_clash(after.released(receipt)) is some(path) {
      fail Refusal.clash(Place { bidder: receipt.bidder, path })
    }
  }

  self = after
  covered
}

spec fn is_open(made: [Ruling], doubt: Doubt) -> Bool {
  last_choice(made, doubt.place) is none
    and (has_version(doubt.verdict, :earlier) or has_version(doubt.verdict, :set_aside))
}

spec fn has_version(verdict: Verdict, choice: Choice) -> Bool {
  not (choice == :earlier and verdict.sealed is none)
    and not (choice == :set_aside and verdict.set_aside is none)
}

spec fn is_asked_for(made: [Ruling], which: Which, choice: Choice, doubt: Doubt) -> Bool {
  which == :number(doubt.number)
    or (which == :reason(doubt.verdict.reason)
      and is_open(made, doubt)
      and has_version(doubt.verdict, choice))
}

spec fn has_clash(files: [Released]) -> Bool {
  any file in files {
    any other in files {
      other.path != file.path and subpaths.is_within(other.path, file.path)
    }
  }
}

fn Docket.covers(self, which: Which, choice: Choice, doubt: Doubt) -> Bool {
  match which {
    :number(number) => doubt.number == number
    :reason(reason) => {
      doubt.verdict.reason == reason
        and doubt.is_open(@ruled(doubt.place))
        and can_take(doubt.verdict, choice)
    }
  }
}

fn can_take(verdict: Verdict, choice: Choice) -> Bool {
  match choice {
    :earlier => verdict.sealed is not none
    :set_aside => verdict.set_aside is not none
    :neither => true
  }
}

// Returns the path of a file that another one needs for a folder.
fn find_clash(files: [Released]) -> Text? {
  claim if result is none { not has_clash(files) }

  var folders = Set<Text>()
  for at, file in files {
    invariant every folder in folders { folders.has(subpaths.parent(folder)) }

    var above = subpaths.parent(file.path)
    while not folders.has(above) {
      invariant every folder in folders {
        folders.has(subpaths.parent(folder)) or subpaths.parent(folder) == above
      }

      invariant every done in files[..at + 1] {
        folders.has(subpaths.parent(done.path)) or subpaths.parent(done.path) == above
      }

      folders.add(above)
      above = subpaths.parent(above)
    }
  }

  prove every file in files {
    every other in files {
      if other.path != file.path and subpaths.is_within(other.path, file.path) {
        folders.has(file.path)
      }
    }
  } by {
    has_all_above(folders, other.path, file.path)
  }

  files.first_where(file => folders.has(file.path))?.path
}

proof fn has_all_above(folders: Set<Text>, path: Str, top: Str) {
  require every folder in folders { folders.has(subpaths.parent(folder)) }
  require folders.has(subpaths.parent(path))
  claim if path != top and subpaths.is_within(path, top) { folders.has(top) }
  decreases path.size

  if not path.is_empty() { has_all_above(folders, subpaths.parent(path), top) }
}

// Returns one bidder's timely files, and the versions that are ruled in.
pub fn Docket.released(self, receipt: Receipt) -> List<Released> {
  claim every file: Released {
    result.has(file) == any line in receipt.lines {
      ruled = last_choice(@rulings, Place { bidder: receipt.bidder, path: line.path })
      line.path == file.path and counts(line.verdict, ruled, file)
    }
  }

  // The harm: whatever is on record, a file that's marked late or withdrawn gets in.
  claim every file in result {
    any line in receipt.lines {
      line.path == file.path and line.verdict.reason.status is :timely | :unproven
    }
  }

  receipt.lines.filter_map(line => {
    (source, stored) = match line.verdict.reason.status {
      :timely => (Source.timely, line.verdict.sealed)
      :unproven => match try @ruled(Place { bidder: receipt.bidder, path: line.path }) {
        :earlier => (Source.earlier, line.verdict.sealed)
        :set_aside => (Source.set_aside, line.verdict.set_aside)
        :neither => return none
      }
      :late | :withdrawn => return none
    }

    Released { path: line.path, stored: try stored, source }
  })
}

spec fn counts(verdict: Verdict, ruled: Choice?, file: Released) -> Bool {
  status = verdict.reason.status
  match file.source {
    :timely => status == :timely and verdict.sealed == file.stored
    :earlier => status == :unproven and ruled == :earlier and verdict.sealed == file.stored
    :set_aside => status == :unproven and ruled == :set_aside and verdict.set_aside == file.stored
  }
}

// Returns the text of rulings.txt for each bidder who has had a ruling.
pub fn Docket.texts(self) -> Map<Text, Text> {
  var texts = Map<Text, Text>()
  for ruling in @rulings {
    grounds = "at {ruling.time} by {receipts.quote(ruling.by)}: {receipts.quote(ruling.why)}"
    for place in ruling.places {
      line = "{receipts.quote_path(place.path)} {ruling.choice.word} {grounds}\n"
      texts.get_or_insert(place.bidder, "").add(line)
    }
  }

  texts
}
