// Makes the evaluators' folder, from the sealed bids and the rulings.
import codec
import error
import io
import sha256
import system { Setting }
import ./deep_folders
import ./doubts
import ./receipts { Receipt }
import ./rulings { Released }
import ./sealed_vaults { SealedVault }
import ./whole_folders
import ./subpaths

pub data Summary { bidder: Text, timely: Size, by_ruling: Size }

pub fn release(vault_path: Path, out: Setting) -> List<Summary> {
  claim before whole_folders.make(_, _, _) {
    SealedVault.check_receipts returned _ and rulings.Docket.open_count returned 0
  }

  sealed = sealed_vaults.open(io.Folder.open_to_read(vault_path))
  path: Path = "{out}"
  if io.is_within(path, vault_path) { fail error.other("{path} is inside the vault") }
  if io.exists(path) { fail error.other("{path} already exists") }
  draft_path = whole_folders.draft_of(out)
  if io.is_within(vault_path, draft_path) {
    fail error.other("the vault is in {draft_path}, where the release has to be built")
  }

  sealed.check_receipts()
  docket = sealed.read_docket()
  open = docket.open_count(doubts.list(sealed.receipts))
  if open > 0 {
    fail error.other("nothing is released, with {open} of the doubts still open")
  }

  histories = docket.texts()
  var summaries = List<Summary>()
  whole_folders.make(path, draft_path, draft => {
    for receipt in sealed.receipts {
      files = docket.released(receipt)
      add_bid(draft, sealed, receipt, files, histories.get(receipt.bidder) else "")
      summaries.push(Summary {
        bidder: receipt.bidder,
        timely: files.count(file => file.source == :timely),
        by_ruling: files.count(file => file.source != :timely),
      })
    }
  })

  summaries
}

fn add_bid(
  draft: io.Folder,
  sealed: SealedVault,
  receipt: Receipt,
  files: [Released],
  history: Str,
) {
  // Each of the files is copied, and no other is.
  claim if succeeds {
    every file in files { SealedVault.copy_out(_, receipt.bidder, file, _) returned _ }
  }

  claim before SealedVault.copy_out(_, bidder, file, _) {
    bidder == receipt.bidder and files.has(file)
  }

  draft.make_folders("{receipt.bidder}/bid", durable: false)
  home = draft.subfolder(receipt.bidder)
  var sums = List<u8>()
  for file in files {
    path = "bid/{file.path}"
    folder = deep_folders.open_or_make(home, subpaths.parent(path))
    target = folder.create_new(subpaths.name_of(path), none, mode: 0o400)
    sealed.copy_out(receipt.bidder, file, target)
    target.close()
    sums.extend(checksum_line(file.stored.sha256, path))
  }

  for (name, text) in [("receipt.txt", receipt.text()), ("rulings.txt", copy history)] {
    add_file(home, name, text)
    sums.extend(checksum_line(codec.hex(sha256.sha256(text)), name))
  }

  add_file(home, "SHA256SUMS", sums)
}

fn add_file(home: io.Folder, name: Str, contents: [u8]) {
  file = home.create_new(name, none, mode: 0o400)
  file.add(contents)
  file.close()
}

// This is what sha256sum prints. A line that has an escape in its name starts with a backslash.
fn checksum_line(digest: Str, path: Str) -> List<u8> {
  escaped = path.replace("\\", "\\\\").replace("\n", "\\n").replace("\r", "\\r")
  system.raw_name_bytes("{if escaped == path { "" } else { "\\" }}{digest}  {escaped}\n")
}

expect checksum_line("ab", "bid/a b") == "ab  bid/a b\n".bytes
expect checksum_line("ab", "bid/\\n\n\r") == "\\ab  bid/\\\\n\\n\\r\n".bytes
expect checksum_line("ab", system.decode_file_name([0xff])) == ['a', 'b', ' ', ' ', 0xff, '\n']
