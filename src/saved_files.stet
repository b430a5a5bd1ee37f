// How the ledger and the record of rulings are kept on the disk.
import file_details
import io
import sha256

pub const checksum_bytes = 32

// A saved file starts with a checksum, since a flipped bit in a time or a name would still decode.
pub fn with_checksum(body: [u8]) -> List<u8> { concat([sha256.sha256(body), body]) }

pub fn checked_body(contents: [u8]) -> [u8]? {
  checksum = try contents.slice(0, checksum_bytes)
  body = contents[checksum_bytes..]
  if checksum == sha256.sha256(body)[..] { body } else { none }
}

// Like `io.save_private`, in an open folder. A file that was put back may have another mode.
pub fn save_private(folder: io.Folder, name: Str, contents: [u8]) {
  claim never uses files except [files.read, file_details.set_metadata, io.Folder.save]
  claim before io.Folder.save(_, target, _, _, _) { target == name }
  claim if succeeds { io.Folder.save returned _ }

  if file_details.metadata_in(folder, name) is some(found) and found.mode != 0o600 {
    file_details.set_metadata(folder, name, mode: 0o600)
  }

  folder.save(name, contents, mode: 0o600)
}
