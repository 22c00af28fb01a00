// The manifest says which files make up a store. Saving it is what commits a change, so whatever it
// doesn't refer to is ignored.
import bytes { Bytes }
import crc
import io
import ./extents { Extent }

pub const file_name = "manifest"
pub const log_name = "overlays"
const segment_prefix = "segment-"

pub data SegmentEntry { number: Size, directory: Extent }

pub fn segment_name(number: Size) -> Text { "{segment_prefix}{number}" }

// Returns none unless a segment could have just this name.
fn segment_number(name: Str) -> Size? {
  digits = try name.strip_prefix(segment_prefix)
  number = try Size.of(try digits.parse_digits(10))
  if number >= 1 and name == segment_name(number) { number } else { none }
}

pub fn is_data_name(name: Str) -> Bool { name == log_name or segment_number(name) is not none }

// The segments are in the order of their pages' ids. `log` is the committed part of the overlay
// log.
pub data Manifest { segments: List<SegmentEntry> = [], log: Extent = extents.empty }

Manifest is Bytes { is_saved = true }

claim every manifest: Manifest {
  bytes.try_decode<Manifest>(bytes.encode(manifest)) == manifest
}

// The newest segment is always listed, so no number that has been committed is used again.
pub fn Manifest.next_segment_number(self) -> Size {
  claim every entry in @segments { entry.number < result }

  (@segments.map(entry => entry.number).max() else 0) + 1
}

// Returns whether a file has one of the store's names, but nothing that this manifest refers to.
pub fn Manifest.is_unused(self, name: Str) -> Bool {
  // A merge removes such files, so this must never be true of one that the store needs.
  claim if result {
    name != file_name
      and (name != log_name or @log.size == 0)
      and every entry in @segments { name != segment_name(entry.number) }
  }

  // Nor of anyone else's. A run that stopped before it committed may have written the next segment.
  claim if result and name != log_name {
    any number in 1..=@next_segment_number() { name == segment_name(number) }
  }

  if name == log_name { return @log.size == 0 }

  number = segment_number(name) else return false
  number <= @next_segment_number() and not @segments.any(entry => entry.number == number)
}

// The file is a checksum, followed by the bytes that it covers.
pub fn Manifest.save(self, folder: io.Folder) {
  claim if succeeds {
    any io.Folder.save(_, _, _, _, durable) returned _ { durable }
  }

  body = bytes.encode(self)
  folder.save(file_name, concat([crc.crc32c(0, body).le_bytes(), body]))
}

pub fn load(folder: io.Folder) -> Manifest {
  claim if succeeds {
    any io.Folder.read(_, _, _) returned contents {
      contents.size >= 4 and contents.le32(0) == crc.crc32c(0, contents[4..])
    }
  }

  decode(folder.read(file_name)) else fail extents.damaged(folder, file_name)
}

fn decode(contents: [u8]) -> Manifest? {
  checksum = try contents.le32(0)
  if checksum != crc.crc32c(0, contents[4..]) { return none }
  bytes.try_decode<Manifest>(contents[4..])
}
