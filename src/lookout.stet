// Makes the provisional passes, on a thread of its own. So they keep time, however long a rival
// makes the rest of the program wait for the vault, the watch or a copy.
import cores
import error
import io
import tasks
import ./inbox { OutOfTime }
import ./passes { Pass }
import ./stamps { Stamp }
import ./warnings { Warnings }
import ./watching

// A file that's closed this long before the deadline is owed a pass. The first is for an inbox of
// up to 100,000 files, and the second for one of up to 1,000.
const margins = [2s, 500ms]

// From the first margin on, passes come at least this often.
const closing_interval = 100ms

const handed_over = tasks.Notify.new()

pub data Duty { deadline: Moment, interval: Duration }

// `pass` is none if the inbox couldn't be listed.
pub data Report { pass: Pass?, notices: Warnings }

pub locked port Thread = cores.Crew<Duty>
pub locked port Reports = Tray { put, take_all, is_empty, close, is_closed }

pub type Tray { reports: List<Report> = [], is_done: Bool = false }

pub fn Tray.new() -> Tray { Tray {} }

pub fn Tray.put(edit self, take report: Report) {
  @reports.push(report)
  handed_over.wake_all()
}

pub fn Tray.close(edit self) {
  @is_done = true
  handed_over.wake_all()
}

pub fn Tray.take_all(edit self) -> List<Report> { replace(edit @reports, []) }
pub fn Tray.is_empty(self) -> Bool { @reports.is_empty() }
pub fn Tray.is_closed(self) -> Bool { @is_done }

pub fn start(deadline: Moment, interval: Duration) {
  if not Thread.start(Duty { deadline, interval }) {
    fail error.other("the system refused a thread for the provisional passes")
  }
}

// Returns false if there's none within that time.
pub fn wait_for_report(timeout: Duration) -> Bool {
  handed_over.wait_until(timeout, () => not Reports.is_empty())
}

pub fn wait_until_done() {
  _ = handed_over.wait_until(forever, () => Reports.is_closed())
}

// Changes from here on are too close to the deadline to be timely, so provisional work stops.
pub fn last_call(deadline: Moment) -> Moment { deadline - stamps.clock_lag }

// This is the thread's work. It ends at the last call, or when the run has failed.
pub fn make_passes(inbox_folder: io.Folder, duty: Duty) {
  var finished = Map<Text, Stamp>()
  while Clock.now() < last_call(duty.deadline) {
    now = Clock.now()
    is_closing = now >= owed_at(duty.deadline, margins[0])
    give_up_at = next_break(duty.deadline, now)

    // Until the close is near, reports aren't left to pile up.
    if is_closing or Reports.is_empty() {
      Reports.put(look(inbox_folder, give_up_at, edit finished) catch OutOfTime(_) { continue })
    }

    interval = if is_closing { min(duty.interval, closing_interval) } else { duty.interval }
    watching.sleep_until(min(now + interval, give_up_at)) catch _ { break }
  }

  Reports.close()
}

// A file that was written right up to a margin can only be seen at rest once its stamp has settled.
fn owed_at(deadline: Moment, margin: Duration) -> Moment { deadline - (margin - stamps.clock_lag) }

// Returns when a pass or a wait has to stop, for a pass that's owed or for the last call.
fn next_break(deadline: Moment, now: Moment) -> Moment {
  claim if now < deadline - 50ms { now < result <= deadline - 50ms }
  claim if now < deadline - 1950ms { result == deadline - 1950ms }
  claim if deadline - 1950ms <= now < deadline - 450ms { result == deadline - 450ms }
  claim if now >= deadline - 450ms { result == deadline - 50ms }

  for margin in margins {
    if now < owed_at(deadline, margin) { return owed_at(deadline, margin) }
  }

  last_call(deadline)
}

// `finished` has the versions that were seen at rest, which needn't be checked for writers again.
fn look(inbox_folder: io.Folder, give_up_at: Moment, edit finished: Map<Text, Stamp>) -> Report {
  var notices = Warnings.held_back()
  pass = inbox.make_provisional_pass(inbox_folder, give_up_at, edit notices, (path, stamp) => {
    if finished.get(path) == stamp { :at_rest } else { none }
  }) catch io.Error(e) {
    notices.give("{e}")
    return Report { pass: none, notices }
  }

  // A pass that ran out of time may not have come to them all.
  if Clock.now() < give_up_at { finished.retain((path, _) => pass.entries.has(path)) }
  for path, entry in pass.entries {
    if entry is :file(sighting, _) and sighting.activity == :at_rest {
      finished[path] = sighting.stamp
    }
  }

  Report { pass, notices }
}
