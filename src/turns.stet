// Whose turn it is for a provisional copy. Half of the time goes to the smallest version, so that a
// rival's huge file can't hold up mine. The other half goes to the one that has waited longest, so
// that its endless small ones can't either. Neither looks at a name.
import ./ledger { Version }

pub type Lane = smallest | oldest

// `is_contested` is whether the other lane is waiting to copy something else.
pub data Turn { version: Version, lane: Lane, is_contested: Bool }

// Both lists have the next version last, and may still have some that are no longer `waiting`.
pub type Turns {
  waiting: Set<Version> = Set(),
  by_size: List<Version> = [],
  by_age: List<Version> = [],
  owed: Duration = 0s,  // How much less time the oldest have had than the smallest.
}
  claim every version in @waiting { @by_size.has(version) and @by_age.has(version) }

pub fn Turns.new() -> Turns { Turns {} }

// `wanted` is all that needs a copy now, smallest first. A version's age is counted from here, and
// not from its stamp, since a folder that's renamed brings old stamps to new paths.
pub fn Turns.update(edit self, take wanted: List<Version>) {
  claim every version: Version { @waiting.has(version) == (old wanted).has(version) }

  // Those that were already waiting keep their order.
  claim @by_age.ends_with(
    (old @by_age).filter(version => (old @waiting).has(version) and @waiting.has(version))
  )

  // The harm: a new or changed file gets ahead of one that was already waiting.
  claim every i in 0..@by_age.size {
    every j in i..@by_age.size {
      if (old @waiting).has(@by_age[i]) { (old @waiting).has(@by_age[j]) }
    }
  }

  wanted.reverse()
  waiting = Set.of(wanted)
  newcomers = wanted.filter(version => not @waiting.has(version))
  earlier = @by_age.filter(version => @waiting.has(version) and waiting.has(version))
  @by_age = newcomers + earlier
  @by_size = wanted
  @waiting = waiting
}

pub fn Turns.next(edit self) -> Turn? {
  claim @waiting == old @waiting
  claim if result is some(turn) { @waiting.has(turn.version) } else { @waiting.is_empty() }
  claim if result is some(turn) and @owed > 0s { @by_age.last() == turn.version }

  smallest = try first_waiting(edit @by_size, @waiting)
  oldest = try first_waiting(edit @by_age, @waiting)
  is_contested = smallest != oldest
  if @owed > 0s {
    Turn { version: oldest, lane: :oldest, is_contested }
  } else {
    Turn { version: smallest, lane: :smallest, is_contested }
  }
}

fn first_waiting(edit line: List<Version>, waiting: Set<Version>) -> Version? {
  claim every version in waiting { line.has(version) == (old line).has(version) }
  claim result == line.last() and if result is some(first) { waiting.has(first) }

  while not waiting.has(try line.last()) { _ = line.pop() }
  copy try line.last()
}

// Only a copy that has paused keeps its place. One that failed, or found no room, comes back as a
// newcomer, or a rival's files that can't be copied would stay at the front for ever.
pub fn Turns.end(edit self, turn: Turn, spent: Duration, has_paused: Bool) {
  if not has_paused { _ = @waiting.swap_remove(turn.version) }
  @owed = match turn.lane {
    _ if not turn.is_contested => 0s
    :smallest => @owed + spent
    :oldest => @owed - spent
  }
}
