// The agency's private folder, which holds the ledger and the copies until they're sealed. The
// saved ledger only names copies that are safely on the disk, so a run can stop at any point and
// the next one carries on.
import codec
import cores
import error
import file_details
import file_trees
import io
import sha256 { Sha256 }
import unix { FileControl }
import ./bid_limits { MaxBid }
import ./holdings { Holdings }
import ./layout
import ./ledger { Ledger, Move, Version }
import ./ledger_file { LedgerFile }
import ./stamps { Stamp }
import ./subpaths
import ./verdicts { StoredCopy }

// For more copies than this, it's quicker to sync the whole file system.
const max_synced_singly = 32

// A copy that has been begun. `hash` is of the `copied` bytes that `file` has so far.
pub data Draft {
  number: Size,
  stamp: Stamp,
  file: io.File,
  hash: Sha256 = Sha256.new(),
  copied: Int = 0,
}

// It doesn't keep its path, which may come to lead to another vault. All goes through `folder`.
pub type Vault {
  pub ledger: Ledger,
  pub drafts: Map<Text, Draft> = Map(),  // The copies that have given way to other work, by path.
  pub readonly folder: io.Folder,
  file: LedgerFile,
  lock: io.Lock,
  next_number: Size = 0,
  // Every copy on the disk, even a draft or one that was replaced.
  held: Holdings = Holdings.new(),
  unsynced: List<Size> = [],
}

// Opens the vault, or starts one in a missing or empty folder. With `was`, its deadline is moved
// from that. The ledger has both the deadline and its moves, so one save makes the whole move.
// A sealed vault is only read.
pub fn open(
  path: Path,
  inbox_path: Path,
  inbox_folder: io.Folder,
  deadline: Moment,
  max_bid: MaxBid,
  was: Moment? = none,
) -> Vault {
  claim if succeeds { result.ledger.deadline == deadline }
  claim if succeeds and was is some(from) { result.ledger.was_last_moved(from, deadline) }
  claim if succeeds and result.ledger.max_bid is some(own) { own == max_bid }
  claim if was is none { Ledger.move_deadline never called }

  // The harm: a sealed vault's ledger changes, and no longer gives its receipts.
  claim before Vault.prepare(_, _) { last layout.is_sealed returned false }
  claim never uses files except [
    files.read,
    io.make_private_folders,
    io.Folder.open_to_edit,
    io.Folder.lock,
    Vault.prepare,
  ]

  if io.is_within(path, inbox_path) or io.is_within(inbox_path, path) {
    fail error.other("the inbox and the vault can't be inside one another")
  }

  if was is not none and not io.exists("{path}/{layout.ledger_name}") {
    fail error.other("the vault is new, so it has no deadline to move")
  }

  io.make_private_folders(path)
  folder = io.Folder.open_to_edit(path)
  lock = folder.lock(0s) catch io.Error { reason: :busy, .. } {
    fail error.other("another run is using the vault")
  }

  file = LedgerFile.new(inbox_path, inbox_folder)
  evidence = file.load(folder) else first_ledger(folder, deadline)
  var vault = Vault { ledger: evidence, folder, file, lock }
  if was is some(from) and not vault.ledger.was_last_moved(from, deadline) {
    vault.move_deadline(from, deadline)
  } else if vault.ledger.deadline != deadline {
    fail another_deadline(vault.ledger.deadline)
  }

  if vault.ledger.max_bid is some(own) and own != max_bid {
    fail error.other("the vault is for another limit, --max-bid {own}")
  }

  if not layout.is_sealed(vault.folder) { vault.prepare(max_bid) }
  vault
}

fn first_ledger(folder: io.Folder, deadline: Moment) -> Ledger {
  if not folder.list_names().all(name => file_trees.is_unfinished(name)) {
    fail error.other("the vault has to be a new or empty folder")
  }

  Ledger.new(deadline)
}

// Gets a vault that isn't sealed ready for more copies.
fn Vault.prepare(edit self, max_bid: MaxBid) {
  claim @ledger.deadline == old @ledger.deadline and @ledger.moves == old @ledger.moves
  claim @ledger.max_bid == (old @ledger.max_bid else max_bid)

  @ledger.adopt_limit(max_bid)

  // Even an old ledger is saved again, since the run that wrote it may not have lived to sync it.
  @save()
  @folder.make_folders(layout.copies_name, mode: 0o700)
  if @stored_numbers().max() is some(last) { @next_number = last + 1 }
  for (path, stored) in @ledger.earlier_copies() {
    @held.add(stored.number, subpaths.bidder_of(path), stored.stamp.size)
  }
}

// This saves nothing, so a move that's refused here, or later in `open`, leaves no trace.
fn Vault.move_deadline(edit self, from: Moment, to: Moment) {
  claim never uses files except [files.read]

  own = @ledger.deadline
  if layout.is_sealed(@folder) {
    fail error.other("the vault is sealed, so its deadline stays at {own}")
  }

  now = Clock.now()
  last_saved = Stamp.of(file_details.metadata_of(@folder.open(layout.ledger_name))).settled()
  @ledger.move_deadline(Move { from, to, made: now }, min(last_saved, now)) catch refusal {
    fail match refusal {
      :closed => error.other("the vault has saved its closing pass, so its deadline stays at {own}")
      :other_deadline => another_deadline(own)
      :noted_since(known) => error.other(
        "the vault noted changes until {known}, so its deadline, {own}, can only move to after that"
      )
    }
  }

  @check_none_lost()
}

fn another_deadline(own: Moment) -> error.Error {
  error.other("the vault is for another deadline, {own}")
}

fn Vault.stored_numbers(self) -> List<Size> {
  names = @folder.list_names(layout.copies_name) catch io.Error { reason: :missing, .. } { [] }
  names.filter_map(name => Size.of(try name.parse_digits(10)))
}

// Fails if a copy that the ledger names is missing. Its number could otherwise be given to somebody
// else's file, and the loss would only come to light at the seal.
pub fn Vault.check_none_lost(self) {
  present = Set<Int>.of(@stored_numbers().map(number => Int(number)))
  lost = @ledger.copy_numbers().difference(present).size
  if lost > 0 {
    fail error.other("the vault has lost {lost} of its copies: put them back, or start a new vault")
  }
}

// Whether a copy still has the bytes that it was made with.
pub fn is_intact(vault_folder: io.Folder, stored: StoredCopy) -> Bool {
  var hash = Sha256.new()
  vault_folder.open(layout.copy_path(stored.number)).read_with(chunk => hash.add(chunk))
  codec.hex(hash.digest()) == stored.sha256
}

pub fn Vault.has_begun(self, version: Version) -> Bool {
  @drafts.get(version.path)?.stamp == version.stamp
}

// Whether this version may be copied now. One that has been begun already has its room.
pub fn Vault.has_room(self, version: Version) -> Bool {
  if @ledger.is_closed() or @has_begun(version) { return true }
  max_bid = @ledger.max_bid else panic("an open vault has a limit")
  @held.has_room(subpaths.bidder_of(version.path), version.stamp.size, max_bid)
}

// Creates the file for a new copy, which is read-only from the start.
pub fn Vault.create_copy(edit self, version: Version) -> Draft {
  number = @next_number
  @next_number += 1
  file = @folder.create_new(layout.copy_path(number), none, mode: 0o400)
  @held.add(number, subpaths.bidder_of(version.path), version.stamp.size)
  Draft { number, stamp: version.stamp, file }
}

pub fn Vault.remove_copy(edit self, number: Size) {
  @folder.remove(layout.copy_path(number), durable: false)
  @held.remove(number)
}

// Returns the draft of this version, if there is one.
pub fn Vault.take_draft(edit self, version: Version) -> Draft? {
  draft = try @drafts.swap_remove(version.path)
  if draft.stamp == version.stamp { draft } else { none }
}

pub fn Vault.add_copy(edit self, path: Str, stored: StoredCopy) {
  @ledger.add_copy(path, stored, Clock.now())
  @unsynced.push(stored.number)
}

// After a failure, other than by running out of time, the copies may be lost though they still read
// back. So the run has to end without saving.
pub fn Vault.sync_copies(edit self) {
  if @unsynced.is_empty() { return }
  if @unsynced.size <= max_synced_singly or not sync_file_system(@folder) {
    var paths: List<Text> = [layout.copies_name]
    for number in @unsynced { paths.push(layout.copy_path(number)) }

    // By itself, this sync would carry on past the caller's time limit.
    cores.without_blocking(() => @folder.sync_all(paths)) catch cores.Interrupted(_) {
      fail @folder.error(layout.copies_name, :canceled)
    }
  }

  @unsynced.clear()
}

// Returns false if the system can't, or is already at it. `Folder.sync_all` would do this too, but
// takes four times as long over many copies.
fn sync_file_system(vault_folder: io.Folder) -> Bool {
  match FileControl.sync_filesystem(vault_folder.handle) {
    :done => true
    :failed(:invalid | :busy) => false
    :failed(reason) => fail vault_folder.error(layout.copies_name, reason)
    :timed_out | :canceled => fail vault_folder.error(layout.copies_name, :canceled)
    :malformed => fail vault_folder.error(layout.copies_name, :other)
  }
}

// Saves the ledger if it has changed, and then removes the copies and drafts that it has no more
// use for. The removals stop at `give_up_at`, and the next save takes them up.
pub fn Vault.save(edit self, give_up_at: Moment? = none) {
  require @unsynced.is_empty()

  if @file.has_lost_vault(@folder) {
    fail error.other("this run has lost its vault, which has been removed or overwritten")
  }

  if not @file.save(@folder, @ledger) { return }
  if not @drafts.is_empty() {
    wanted = @ledger.wanted()
    @drafts.retain((path, draft) => wanted.has(Version { path, stamp: draft.stamp }))
  }

  var needed = @ledger.copy_numbers()
  for _, draft in @drafts { needed.add(draft.number) }
  for number in @stored_numbers() {
    if give_up_at is some(limit) and Clock.now() >= limit { return }
    if not needed.has(number) { @remove_copy(number) }
  }
}

// For when the sealed bids have links to all the copies that matter.
pub fn Vault.remove_copies(self) { @folder.remove_tree(layout.copies_name) }
