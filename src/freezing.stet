// The timetable: provisional rounds until the deadline, then the closing pass, a second look at
// what changed during it, the last copies and the seal. The closing pass only reads metadata, and
// covers every bidder before anything more is copied, so that it's over moments after the deadline.
part closing_copies, provisional_copies

import cores
import error
import file_details
import io
import tasks
import ./copying { SourceFailed }
import ./file_systems
import ./inbox { OutOfTime }
import ./layout
import ./ledger { Version }
import ./lookout { Duty, Reports, Thread, Tray }
import ./passes { Pass }
import ./plans { Plan }
import ./receipts
import ./sealing
import ./summaries { Summary }
import ./turns { Turns }
import ./vault { Vault }
import ./vault_copies
import ./warnings { Warnings }
import ./watching { InboxWatch }

type Run {
  plan: read Plan,
  inbox_folder: read io.Folder,
  store: Vault,
  notices: Warnings,
  turns: Turns = Turns.new(),
}

// Returns a summary of each receipt, once the bids are sealed. A run that was stopped is taken up
// again.
pub fn freeze(plan: Plan) -> List<Summary> {
  inbox_folder = io.Folder.open_to_read(plan.inbox_path)
  with Thread = cores.Crew<Duty>.new(1), Reports = Tray.new() {
    cores.with_threads(
      Thread,
      () => close_and_seal(plan, inbox_folder),
      duty => lookout.make_passes(inbox_folder, duty),
    )
  }
}

fn close_and_seal(plan: Plan, inbox_folder: io.Folder) -> List<Summary> {
  // The harm: running the close again changes a vault that's sealed.
  claim before Run.finish(_) { last layout.is_sealed returned false }
  claim never uses files except [files.read, vault.open, io.Folder.sync, Run.finish]

  var notices = Warnings.new()
  file_systems.check(inbox_folder, edit notices)
  store = vault.open(plan, inbox_folder)
  if layout.is_sealed(store.folder) { return summaries.as_sealed(store) }

  var run = Run { plan, inbox_folder, store, notices }
  run.finish()
}

fn Run.finish(edit self) -> List<Summary> {
  vault_copies.check_none_lost(@store.folder, @store.ledger)
  if not @store.ledger.is_closed() { @watch_until_closed() }
  @copy_the_rest()

  all = receipts.write_up(@store.ledger)
  sealing.seal(@store.folder, all)
  vault_copies.remove_all(@store.folder)
  summaries.of(all)
}

fn Run.watch_until_closed(edit self) {
  deadline = @store.ledger.deadline
  if Clock.now() < deadline {
    Log.line("bidfreeze: making provisional copies until {deadline}")
  } else {
    @notices.give("the deadline has passed, so only what an earlier run saw can be timely")
  }

  lookout.start(deadline, @plan.interval)

  // The watch keeps all the changes from the last call on.
  last_call = lookout.last_call(deadline)
  var watch = InboxWatch.new(@plan.inbox_path, deadline)
  watch.start(edit @notices)
  while not @store.ledger.is_closed() {
    now = Clock.now()
    watch.clear(edit @notices)
    if Clock.now() < deadline and @is_inbox_replaced() {
      fail error.other("the inbox has been replaced: put it back, or start a new vault")
    }

    if now >= last_call {
      lookout.wait_until_done()
      @add_reports()
      watching.sleep_until(deadline)
      @make_closing_pass()
    } else if lookout.wait_for_report(min(watching.clear_every, last_call - Clock.now())) {
      watch.start(edit @notices)
      @provisional_round(last_call) catch OutOfTime(_) {}
    }
  }

  @look_again(edit watch)
  @store.sync_copies()
  @store.commit()

  // By now, that may be how the agency closes the bidding.
  if @is_inbox_replaced() {
    @notices.give("the inbox has been replaced, and the bids are sealed from the old one")
  }
}

// Whether the inbox's path now leads to another folder than the one that the passes read.
fn Run.is_inbox_replaced(edit self) -> Bool {
  {
    file_details.metadata(@plan.inbox_path, true) is some(found)
      and not found.is_same_file(file_details.metadata_of(@inbox_folder))
  } catch e {
    @notices.give("{e}")
    false
  }
}

fn Run.look_again(edit self, edit watch: InboxWatch) {
  changes = watch.changes(edit @notices)
  var recheck = inbox.recheck(@inbox_folder, changes, edit @notices)

  // A writer that was at work during the close may have gone before the second look came to it.
  for path in watch.changes(edit @notices).written {
    if changes.affect(path) { recheck.changes.written.add(path) }
  }

  if not changes.is_complete {
    @notices.give("the close wasn't fully watched, so some may gain by being seen before a change")
  }

  @store.ledger.add_recheck(recheck)
}

fn Run.make_closing_pass(edit self) {
  pass = inbox.make_closing_pass(@inbox_folder, edit @notices, (path, stamp) => {
    @store.ledger.known_activity(path, stamp)
  })

  @add_pass(pass)
}

fn Run.add_reports(edit self) {
  for report in take Reports.take_all() {
    @notices.give_all(report.notices)
    if take report.pass is some(pass) { @add_pass(pass) }
  }
}

fn Run.add_pass(edit self, take pass: Pass) {
  for name in pass.strays() {
    @notices.give("{receipts.quote(name)} isn't a bidder's folder, and is ignored")
  }

  @store.ledger.add_pass(pass)
}

// Everything here stops at `last_call`. Trouble is only a warning, since the next round may do
// better, and giving up would cost every bidder a prompt closing pass.
fn Run.provisional_round(edit self, last_call: Moment) {
  started = Clock.now()
  @add_reports()

  // A withdrawal is saved at once, so that a crash can't bring the file back.
  @checkpoint(last_call)

  // However slow all that is, copying gets at least as much time before the next report.
  @turns.update(@store.ledger.wanted())
  ended = Clock.now()
  round_ends = ended + (ended - started)
  @copy_in_turns(round_ends, last_call)
  @checkpoint(last_call)
}

// A slow disk mustn't delay the closing pass, so this stops waiting for it at `last_call`.
fn Run.checkpoint(edit self, last_call: Moment) {
  inbox.check_time(last_call)
  tasks.limit_waits(last_call - Clock.now(), () => {
    @store.sync_copies() catch e {
      if e.reason is :busy | :canceled and tasks.is_canceled() { fail OutOfTime {} }
      fail error.other("the copies may not have reached the disk: {e}")
    }

    @store.commit(last_call) catch io.Error(e) {
      if tasks.is_canceled() { fail OutOfTime {} }
      @notices.give("the ledger wasn't saved: {e}")
    }
  })
}
