// Checked reads of part of a file. An extent's checksum is kept by whatever refers to it, and not
// beside its bytes, so a file that was cut short or swapped for another is noticed too.
import crc
import io

pub data Extent { at: Size, size: Size, checksum: u32 }

pub data Damaged { file: Text }

pub Damaged is Shown {
  fn text(self) -> LogLine { "{@file} is damaged; restore the store from a backup" }
}

pub fn damaged(folder: io.Folder, name: Str) -> Damaged { Damaged { file: folder.name_of(name) } }

pub fn Extent.of(contents: [u8], at: Size) -> Extent {
  Extent { at, size: contents.size, checksum: crc.crc32c(0, contents) }
}

pub const empty = Extent { at: 0, size: 0, checksum: 0 }

pub fn Extent.end(self) -> Size { @at + @size }

pub fn Extent.read(self, folder: io.Folder, name: Str) -> List<u8> {
  claim if succeeds { result.size == @size and crc.crc32c(0, result) == @checksum }

  contents = folder.open(name).read_exact(@at, @size) else fail damaged(folder, name)
  if crc.crc32c(0, contents) != @checksum { fail damaged(folder, name) }
  contents
}
