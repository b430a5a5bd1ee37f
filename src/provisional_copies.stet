// The copying that a run does before the deadline, between one pass and the next.
part of freezing

// A provisional copy pauses this often, to see whose turn it is.
const longest_turn = 20ms

fn Run.copy_in_turns(edit self, round_ends: Moment, last_call: Moment) {
  while @turns.next() is some(turn) {
    inbox.check_time(last_call)
    if is_round_over(round_ends) { break }
    began = Clock.monotonic()
    has_paused = @copy_early(turn.version, last_call, () => {
      is_round_over(round_ends) or Clock.monotonic() - began >= longest_turn
    })

    @turns.end(turn, Clock.monotonic() - began, has_paused)
  }
}

// Returns true if the copy has paused, and false if it's made or can't be for now.
fn Run.copy_early(
  edit self,
  version: Version,
  last_call: Moment,
  should_pause: fn() -> Bool,
) -> Bool {
  outcome = copying.make_provisional_copy(
    edit @store,
    @inbox_folder,
    version,
    last_call,
    should_pause,
  ) catch e {
    match e {
      OutOfTime(_) => fail OutOfTime {}
      SourceFailed(failure) => copying.warn_unless_changed(edit @notices, failure)
      io.Error(cause) => copying.warn_not_copied(edit @notices, version.path, cause)
    }

    return false
  }

  outcome == :paused
}

// A new report may bring smaller files, or a withdrawal, so even a copy that's under way gives way.
fn is_round_over(round_ends: Moment) -> Bool {
  Clock.now() >= round_ends and not Reports.is_empty()
}
