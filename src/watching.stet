// Has the kernel report what changes in the inbox while the closing pass is being made. Its reports
// carry no times, so those from before the close are thrown away as they come.
import clock
import error
import file_watch { TreeWatch }
import system
import tasks
import unix { Change }
import ./inbox
import ./rechecks { Changes }
import ./warnings { Warnings }

// Linux keeps this many reports by default. Reading no more at a time means that a bidder who never
// stops writing can't hold up the close.
const max_reports = 16_384

// How long to wait for a report before taking it that there are no more.
const listen_for = 5ms

// Often enough that the kernel's queue seldom overflows, after which the tree has to be read again.
const clear_every = 200ms

// Trouble with the watch is only a warning, since the passes can do without it.
pub type InboxWatch { path: Path, tree: TreeWatch? = none, cleared: Moment = Moment.epoch() }

pub fn InboxWatch.new(path: Path) -> InboxWatch { InboxWatch { path } }

// Throws away what has been reported so far. It starts the watch, if that isn't running.
pub fn InboxWatch.clear(edit self, edit notices: Warnings) {
  {
    if @tree is none {
      @tree = file_watch.watch_tree_filtered(@path, [], is_too_long)
    }

    if edit @tree is some(tree) { _ = read_reports(edit tree) }
    @cleared = Clock.now()
  } catch e {
    @tree = none
    notices.give("the inbox can't be watched: {e.reason}")
  }
}

pub fn InboxWatch.wait_until(edit self, moment: Moment, edit notices: Warnings) {
  while Clock.now() + clear_every < moment {
    sleep_until(Clock.now() + clear_every)
    if @tree is not none { @clear(edit notices) }
  }

  sleep_until(moment)
}

pub fn sleep_until(moment: Moment) {
  if clock.sleep_until(moment, check_every: 1s) is not :woke {
    fail error.other("the wait for the deadline was interrupted")
  }
}

// Returns what has been reported since the last `clear`.
pub fn InboxWatch.changes(edit self, deadline: Moment) -> Changes {
  edit tree = @tree else return Changes {}
  reports = read_reports(edit tree) catch _ { return Changes {} }
  has_gap = reports.any(report => report.kind is :events_lost | :watch_ended)
  var changes = Changes { is_complete: @cleared <= deadline and not has_gap }
  for report in reports {
    if report.name.is_empty() { continue }
    path = system.decode_file_name(report.name)
    changes.touched.add(path)
    if report.kind is :written | :closed_after_write and not report.was_listed {
      changes.written.add(path)
    }
  }

  changes
}

// Returns all the reports that are waiting, and maybe some that come meanwhile.
fn read_reports(edit tree: TreeWatch) -> List<Change> {
  var reports = List<Change>()
  until = Clock.monotonic() + listen_for
  while reports.count(report => not report.was_listed) <= max_reports {
    // A time limit won't do here, since one that has run out stops the read from being tried.
    left = until - Clock.monotonic()
    batch =
      tasks.cancel_when(() => tree.next_skipping(is_too_long), () => { _ = tasks.sleep(left) })
    reports.append(batch else break)
  }

  reports
}

// No pass looks at such a path.
fn is_too_long(path: [u8], _is_folder: Bool) -> Bool { path.size > inbox.max_path_bytes }
