// The file that corrections are appended to. The manifest has the extent of the committed ones, so
// there's no guessing whether its end was torn by a crash or damaged later.
import bytes
import io
import ./extents { Extent }
import ./manifests { log_name }
import ./overlays { Correction }

// Returns the committed corrections, oldest first. Until there is one, the file needn't exist.
pub fn read(folder: io.Folder, committed: Extent) -> List<Correction> {
  if committed.size == 0 { return [] }

  contents = committed.read(folder, log_name)
  var corrections = List<Correction>(), at = 0
  while at < contents.size {
    corrections.push(
      bytes.try_decode_at<Correction>(contents, edit at) else fail extents.damaged(folder, log_name)
    )
  }

  corrections
}

// Writes a correction durably after the committed ones, in place of anything that a crash left
// there. Returns the extent that would commit it.
pub fn append(folder: io.Folder, committed: Extent, correction: Correction) -> Extent {
  // The committed corrections are never cut off or written over.
  claim before io.File.resize(_, size) { size >= committed.at + committed.size }
  claim before io.File.write_at(_, at, _) { at == committed.at + committed.size }
  claim if succeeds {
    io.File.write_at returned _ and after io.File.write_at returned _ { io.File.sync returned _ }
  }

  record = bytes.encode(correction)
  file = folder.open_to_write(log_name)

  // Writing over what's left isn't enough. Space that was gained before a failed sync may never
  // reach the disk unless it's cut off first.
  file.resize(committed.end())
  file.write_at(committed.end(), record)
  file.sync()
  committed.followed_by(record)
}
