import codec
import sha256
import system { FakeDisk }
import ./receipts { Line }
import ./stamps { Stamp }
import ./verdicts { Verdict }

with Fs, Disk, FileInfo, FileControl = FakeDisk.new()

fn store(vault_folder: io.Folder, number: Size, contents: Str) -> StoredCopy {
  vault_folder.make_folders("copies")
  vault_folder.save(layout.copy_path(number), contents, mode: 0o400)
  stamp = Stamp { inode: 1, size: 1, changed: Moment.epoch() }
  StoredCopy { number, stamp, sha256: codec.hex(sha256.sha256(contents)) }
}

fn sample(vault_folder: io.Folder) -> List<Receipt> {
  doubtful = Verdict {
    reason: :too_close,
    sealed: store(vault_folder, 0, "old"),
    set_aside: store(vault_folder, 1, "new"),
  }

  lines: List<Line> = [
    Line { path: "plans/a", verdict: doubtful, found: none },
    Line { path: "late", verdict: Verdict { reason: :arrived_late }, found: none },
  ]
  [
    Receipt { bidder: "acme", deadline: Moment.epoch(), lines },
    Receipt { bidder: "bolt", deadline: Moment.epoch() },
  ]
}

fn modes(vault_folder: io.Folder) -> List<Text> {
  vault_folder.walk("sealed", _ => true).map(entry => {
    metadata =
      file_details.metadata_in(vault_folder, "sealed/{entry.name}") else panic("it was listed")
    "{metadata.mode.to_radix(8, 3)} {entry.name}"
  })
}

test "each bidder gets a read-only tree, even after a failed attempt" {
  vault_folder = io.Folder.open_or_create("vault")
  all = sample(vault_folder)
  Fs.failing_changes = [each(0..40)]
  seal(vault_folder, all) catch _ {}
  Fs.failing_changes = []
  seal(vault_folder, all)

  expect vault_folder.list_names() == ["copies", "sealed"]
  expect modes(vault_folder) == [
    "500 acme",
    "500 acme/bid",
    "500 acme/bid/plans",
    "400 acme/bid/plans/a",
    "400 acme/receipt.txt",
    "500 acme/set-aside",
    "500 acme/set-aside/plans",
    "400 acme/set-aside/plans/a",
    "500 bolt",
    "500 bolt/bid",
    "400 bolt/receipt.txt",
  ]
  expect vault_folder.read_text("sealed/acme/bid/plans/a") == "old"
  expect vault_folder.read_text("sealed/acme/set-aside/plans/a") == "new"
  expect vault_folder.read_text("sealed/acme/receipt.txt") == all[0].text()
}

test "sealed bids are never rebuilt" {
  vault_folder = io.Folder.open_or_create("vault")
  seal(vault_folder, sample(vault_folder))
  seal(vault_folder, [])
  expect vault_folder.list_names("sealed") == ["acme", "bolt"]
}
