// Has the kernel report what changes in the inbox while the closing pass is being made. Its reports
// carry no times, so those from before the close are thrown away as they come.
import clock
import error
import file_watch { TreeWatch }
import io
import system
import tasks
import unix { Change }
import ./inbox
import ./rechecks { Changes }
import ./warnings { Warnings }

// A folder is read again each time that it's moved, so one bidder could keep the watch busy for
// ever. It's given up after this long, or at the deadline, so that it can't hold up the passes.
const patience = 500ms

// How long to wait for a report before taking it that there are no more.
const listen_for = 5ms

// Often enough that the kernel's queue seldom overflows, after which the tree has to be read again.
pub const clear_every = 200ms

// Trouble with the watch is only a warning, since the passes can do without it.
pub type InboxWatch {
  path: Path,
  deadline: Moment,
  tree: TreeWatch? = none,
  cleared: Moment = Moment.epoch(),
}

pub fn InboxWatch.new(path: Path, deadline: Moment) -> InboxWatch { InboxWatch { path, deadline } }

// Does nothing if it's running.
pub fn InboxWatch.start(edit self, edit notices: Warnings) {
  if @tree is not none { return }
  now = Clock.now()
  give_up_at = if now < @deadline { @deadline } else { now + patience }
  tree = file_watch.watch_tree_filtered(
    @path,
    [],
    (path, _) => is_skipped(path, give_up_at),
  ) catch e {
    return notices.give("the inbox can't be watched: {e.reason}")
  }

  @cleared = Clock.now()
  if @cleared < give_up_at { @tree = tree }
}

// Throws away what has been reported so far.
pub fn InboxWatch.clear(edit self, edit notices: Warnings) {
  now = Clock.now()
  give_up_at = if now < @deadline { min(now + patience, @deadline) } else { now + patience }
  _ = @read_reports(give_up_at, edit notices)
  @cleared = Clock.now()
}

pub fn sleep_until(moment: Moment) {
  if clock.sleep_until(moment, check_every: 1s) is not :woke {
    fail error.other("the wait for the deadline was interrupted")
  }
}

// Returns what has been reported since the last `clear`, or the last call of this.
pub fn InboxWatch.changes(edit self, edit notices: Warnings) -> Changes {
  reports = @read_reports(Clock.now() + patience, edit notices)
  has_gap = reports.any(report => report.kind is :events_lost | :watch_ended)
  var changes = Changes { is_complete: @tree is not none and @cleared <= @deadline and not has_gap }
  for report in reports {
    if report.name.is_empty() { continue }
    path = system.decode_file_name(report.name)
    changes.touched.add(path)
    if report.kind is :written | :closed_after_write and not report.was_listed {
      changes.written.add(path)
    }
  }

  changes
}

// Returns all the reports that are waiting, and maybe some that come meanwhile. If it can't get
// them all, it stops the watch.
fn InboxWatch.read_reports(edit self, give_up_at: Moment, edit notices: Warnings) -> List<Change> {
  var reports = List<Change>()
  var tree = @tree.take() else return reports
  until = Clock.now() + listen_for
  loop {
    batch = next_batch(edit tree, until, give_up_at) catch e {
      if e is io.Error(cause) { notices.give("the inbox can't be watched: {cause.reason}") }
      return reports
    }

    reports.append(batch else break)
  }

  @tree = tree
  reports
}

// Returns none if nothing is waiting, and nothing comes by `until`.
fn next_batch(edit tree: TreeWatch, until: Moment, give_up_at: Moment) -> List<Change>? {
  // A time limit won't do here, since one that has run out stops the read from being tried.
  batch = tasks.cancel_when(
    () => tree.next_skipping((path, _) => is_skipped(path, give_up_at)),
    () => { _ = tasks.sleep(until - Clock.now()) },
  )
  inbox.check_time(give_up_at)
  batch
}

// No pass looks at a path that's too long or too deep. Skipping everything is how a read is cut
// short, after which the watch is no use.
fn is_skipped(path: [u8], give_up_at: Moment) -> Bool {
  path.size > inbox.max_path_bytes
    or inbox.is_too_deep(path.cut_last('/').0)
    or Clock.now() >= give_up_at
}
