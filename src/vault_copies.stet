// The numbered files in the vault's folder of copies. The ledger says which version each one is of.
import codec
import cores
import error
import io
import sha256 { Sha256 }
import unix { FileControl }
import ./bid_limits { MaxBid }
import ./holdings { Holdings }
import ./layout
import ./ledger { Ledger, Version }
import ./stamps { Stamp }
import ./subpaths
import ./verdicts { StoredCopy }

// For more copies than this, it's quicker to sync the whole file system.
const max_synced_singly = 32

// A copy that has been begun. `hash` is of the `copied` bytes that `file` has so far.
pub data Draft {
  number: Size,
  stamp: Stamp,
  file: io.File,
  hash: Sha256 = Sha256.new(),
  copied: Int = 0,
}

pub type Copies {
  drafts: Map<Text, Draft> = Map(),  // The copies that have given way to other work, by path.
  next_number: Size = 0,
  // Every copy on the disk, even a draft or one that was replaced.
  held: Holdings = Holdings.new(),
  unsynced: List<Size> = [],
}

pub fn Copies.new() -> Copies { Copies {} }

// Makes their folder, or carries on from the copies that an earlier run left there.
pub fn Copies.prepare(edit self, vault_folder: io.Folder, evidence: Ledger) {
  vault_folder.make_folders(layout.copies_name, mode: 0o700)
  if stored_numbers(vault_folder).max() is some(last) { @next_number = last + 1 }
  for (path, stored) in evidence.earlier_copies() {
    @held.add(stored.number, subpaths.bidder_of(path), stored.stamp.size)
  }
}

// A version that has been begun already has its room.
pub fn Copies.has_room(self, version: Version, max_bid: MaxBid) -> Bool {
  @drafts.get(version.path)?.stamp == version.stamp
    or @held.has_room(subpaths.bidder_of(version.path), version.stamp.size, max_bid)
}

// Creates the file for a new copy, which is read-only from the start.
pub fn Copies.create(edit self, vault_folder: io.Folder, version: Version) -> Draft {
  number = @next_number
  @next_number += 1
  file = vault_folder.create_new(layout.copy_path(number), none, mode: 0o400)
  @held.add(number, subpaths.bidder_of(version.path), version.stamp.size)
  Draft { number, stamp: version.stamp, file }
}

pub fn Copies.remove(edit self, vault_folder: io.Folder, number: Size) {
  vault_folder.remove(layout.copy_path(number), durable: false)
  @held.remove(number)
}

pub fn Copies.keep_draft(edit self, path: Str, take draft: Draft) { @drafts[path] = draft }

// Returns the draft of this version, if there is one.
pub fn Copies.take_draft(edit self, version: Version) -> Draft? {
  draft = try @drafts.swap_remove(version.path)
  if draft.stamp == version.stamp { draft } else { none }
}

pub fn Copies.sync_later(edit self, number: Size) { @unsynced.push(number) }
pub fn Copies.are_synced(self) -> Bool { @unsynced.is_empty() }

// After a failure, other than by running out of time, the copies may be lost though they still read
// back. So the run has to end without saving.
pub fn Copies.sync(edit self, vault_folder: io.Folder) {
  if @unsynced.is_empty() { return }
  if @unsynced.size <= max_synced_singly or not sync_file_system(vault_folder) {
    var paths: List<Text> = [layout.copies_name]
    for number in @unsynced { paths.push(layout.copy_path(number)) }

    // By itself, this sync would carry on past the caller's time limit.
    cores.without_blocking(() => vault_folder.sync_all(paths)) catch cores.Interrupted(_) {
      fail vault_folder.error(layout.copies_name, :canceled)
    }
  }

  @unsynced.clear()
}

// Returns false if the system can't, or is already at it. `Folder.sync_all` would do this too, but
// takes four times as long over many copies.
fn sync_file_system(vault_folder: io.Folder) -> Bool {
  match FileControl.sync_filesystem(vault_folder.handle) {
    :done => true
    :failed(:invalid | :busy) => false
    :failed(reason) => fail vault_folder.error(layout.copies_name, reason)
    :timed_out | :canceled => fail vault_folder.error(layout.copies_name, :canceled)
    :malformed => fail vault_folder.error(layout.copies_name, :other)
  }
}

pub fn Copies.drop_unwanted_drafts(edit self, evidence: Ledger) {
  if @drafts.is_empty() { return }
  wanted = evidence.wanted()
  @drafts.retain((path, draft) => wanted.has(Version { path, stamp: draft.stamp }))
}

// Removes each copy that's neither a draft nor in the ledger, which has to be the saved one. It
// stops at `give_up_at`, and the next call takes up the rest.
pub fn Copies.remove_unneeded(
  edit self,
  vault_folder: io.Folder,
  evidence: Ledger,
  give_up_at: Moment?,
) {
  var needed = evidence.copy_numbers()
  for _, draft in @drafts { needed.add(draft.number) }
  for number in stored_numbers(vault_folder) {
    if give_up_at is some(limit) and Clock.now() >= limit { return }
    if not needed.has(number) { @remove(vault_folder, number) }
  }
}

// For when the sealed bids have links to all the copies that matter.
pub fn remove_all(vault_folder: io.Folder) { vault_folder.remove_tree(layout.copies_name) }

// Fails if a copy that the ledger names is missing. Its number could otherwise be given to somebody
// else's file, and the loss would only come to light at the seal.
pub fn check_none_lost(vault_folder: io.Folder, evidence: Ledger) {
  present = Set<Int>.of(stored_numbers(vault_folder).map(number => Int(number)))
  lost = evidence.copy_numbers().difference(present).size
  if lost > 0 {
    fail error.other("the vault has lost {lost} of its copies: put them back, or start a new vault")
  }
}

// Whether a copy still has the bytes that it was made with.
pub fn is_intact(vault_folder: io.Folder, stored: StoredCopy) -> Bool {
  var hash = Sha256.new()
  vault_folder.open(layout.copy_path(stored.number)).read_with(chunk => hash.add(chunk))
  codec.hex(hash.digest()) == stored.sha256
}

fn stored_numbers(vault_folder: io.Folder) -> List<Size> {
  names = vault_folder.list_names(layout.copies_name) catch io.Error { reason: :missing, .. } { [] }
  names.filter_map(name => Size.of(try name.parse_digits(10)))
}
