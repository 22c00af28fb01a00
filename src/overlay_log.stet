// The file that has the corrections since the last merge. It's saved whole each time it gains one,
// and the manifest then commits that by recording its extent. So after a crash it may end with a
// correction that was never committed, which is ignored.
import bytes
import crc
import io
import ./extents { Extent }
import ./manifests { log_name }
import ./overlays { Correction }

// Until there's a correction, the file needn't exist.
fn read_bytes(folder: io.Folder, committed: Extent) -> List<u8> {
  if committed.size == 0 { [] } else { committed.read(folder, log_name) }
}

// Returns the committed corrections, oldest first.
pub fn read(folder: io.Folder, committed: Extent) -> List<Correction> {
  contents = read_bytes(folder, committed)
  var corrections = List<Correction>(), at = 0
  while at < contents.size {
    corrections.push(
      bytes.try_decode_at<Correction>(contents, edit at) else fail extents.damaged(folder, log_name)
    )
  }

  corrections
}

// Saves the committed corrections and one more, without anything that a crash left after them.
// Returns the extent that would commit it. The whole file is replaced, since a copy of the store
// may share the old one.
pub fn append(folder: io.Folder, committed: Extent, correction: Correction) -> Extent {
  // The committed corrections are never cut off or changed.
  claim before io.Folder.save(_, name, contents, _, _) {
    name == log_name
      and contents.size >= committed.size
      and (committed.size == 0 or crc.crc32c(0, contents[..committed.size]) == committed.checksum)
  }

  claim if succeeds {
    any io.Folder.save(_, _, _, _, durable) returned _ { durable }
  }

  contents = read_bytes(folder, committed) + bytes.encode(correction)
  folder.save(log_name, contents)
  Extent.of(contents, 0)
}
