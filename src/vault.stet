// The agency's private folder, which holds the ledger and the copies until they're sealed. The
// saved ledger only names copies that are safely on the disk, so a run can stop at any point and
// the next one carries on.
import error
import file_details
import file_trees
import io
import ./bid_limits { MaxBid }
import ./layout
import ./ledger { Ledger, Move, Version }
import ./ledger_file { LedgerFile }
import ./plans { Plan }
import ./stamps { Stamp }
import ./vault_copies { Copies }
import ./verdicts { StoredCopy }

// It doesn't keep its path, which may come to lead to another vault. All goes through `folder`.
pub type Vault {
  pub ledger: Ledger,
  pub copies: Copies = Copies.new(),
  pub readonly folder: io.Folder,
  file: LedgerFile,
  lock: io.Lock,
}

// Opens the vault, or starts one in a missing or empty folder. With `plan.was`, its deadline is
// moved from that. The ledger has both the deadline and its moves, so one save makes the whole
// move. A sealed vault is only read.
pub fn open(plan: Plan, inbox_folder: io.Folder) -> Vault {
  claim if succeeds { result.ledger.deadline == plan.deadline }
  claim if succeeds and plan.was is some(from) { result.ledger.was_last_moved(from, plan.deadline) }
  claim if succeeds and result.ledger.max_bid is some(own) { own == plan.max_bid }
  claim if plan.was is none { Ledger.move_deadline never called }

  // The harm: a sealed vault's ledger changes, and no longer gives its receipts.
  claim before Vault.prepare(_, _) { last layout.is_sealed returned false }
  claim never uses files except [
    files.read,
    io.make_private_folders,
    io.Folder.open_to_edit,
    io.Folder.lock,
    Vault.prepare,
  ]

  if io.is_within(plan.vault_path, plan.inbox_path)
      or io.is_within(plan.inbox_path, plan.vault_path) {
    fail error.other("the inbox and the vault can't be inside one another")
  }

  if plan.was is not none and not io.exists("{plan.vault_path}/{layout.ledger_name}") {
    fail error.other("the vault is new, so it has no deadline to move")
  }

  io.make_private_folders(plan.vault_path)
  folder = io.Folder.open_to_edit(plan.vault_path)
  lock = folder.lock(0s) catch io.Error { reason: :busy, .. } {
    fail error.other("another run is using the vault")
  }

  file = LedgerFile.new(plan.inbox_path, inbox_folder)
  evidence = file.load(folder) else first_ledger(folder, plan.deadline)
  var vault = Vault { ledger: evidence, folder, file, lock }
  if plan.was is some(from) and not vault.ledger.was_last_moved(from, plan.deadline) {
    vault.move_deadline(from, plan.deadline)
  } else if vault.ledger.deadline != plan.deadline {
    fail another_deadline(vault.ledger.deadline)
  }

  if vault.ledger.max_bid is some(own) and own != plan.max_bid {
    fail error.other("the vault is for another limit, --max-bid {own}")
  }

  if not layout.is_sealed(vault.folder) { vault.prepare(plan.max_bid) }
  vault
}

fn first_ledger(folder: io.Folder, deadline: Moment) -> Ledger {
  if not folder.list_names().all(name => file_trees.is_unfinished(name)) {
    fail error.other("the vault has to be a new or empty folder")
  }

  Ledger.new(deadline)
}

// Gets a vault that isn't sealed ready for more copies.
fn Vault.prepare(edit self, max_bid: MaxBid) {
  claim @ledger.deadline == old @ledger.deadline and @ledger.moves == old @ledger.moves
  claim @ledger.max_bid == (old @ledger.max_bid else max_bid)

  @ledger.adopt_limit(max_bid)

  // Even an old ledger is saved again, since the run that wrote it may not have lived to sync it.
  @commit()
  @copies.prepare(@folder, @ledger)
}

// This saves nothing, so a move that's refused here, or later in `open`, leaves no trace.
fn Vault.move_deadline(edit self, from: Moment, to: Moment) {
  claim never uses files except [files.read]

  own = @ledger.deadline
  if layout.is_sealed(@folder) {
    fail error.other("the vault is sealed, so its deadline stays at {own}")
  }

  now = Clock.now()
  last_saved = Stamp.of(file_details.metadata_of(@folder.open(layout.ledger_name))).settled()
  @ledger.move_deadline(Move { from, to, made: now }, min(last_saved, now)) catch refusal {
    fail match refusal {
      :closed => error.other("the vault has saved its closing pass, so its deadline stays at {own}")
      :other_deadline => another_deadline(own)
      :noted_since(known) => error.other(
        "the vault noted changes until {known}, so its deadline, {own}, can only move to after that"
      )
    }
  }

  vault_copies.check_none_lost(@folder, @ledger)
}

fn another_deadline(own: Moment) -> error.Error {
  error.other("the vault is for another deadline, {own}")
}

// Whether this version may be copied now.
pub fn Vault.has_room(self, version: Version) -> Bool {
  @ledger.is_closed()
    or @copies.has_room(version, @ledger.max_bid else panic("an open vault has a limit"))
}

pub fn Vault.add_copy(edit self, path: Str, stored: StoredCopy) {
  @ledger.add_copy(path, stored, Clock.now())
  @copies.sync_later(stored.number)
}

pub fn Vault.sync_copies(edit self) { @copies.sync(@folder) }

// Brings the disk up to date with the ledger. The order is what makes it safe to stop: a copy is
// synced before the saved ledger names it, and removed only once that no longer does.
pub fn Vault.commit(edit self, stop_removing_at: Moment? = none) {
  require @copies.are_synced()

  @file.check_vault_not_lost(@folder)
  has_changed = @file.save(@folder, @ledger)
  if has_changed {
    @copies.drop_unwanted_drafts(@ledger)
    @copies.remove_unneeded(@folder, @ledger, stop_removing_at)
  }
}
