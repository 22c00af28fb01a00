import system { FakeDisk }
import ./postings { Span }

with Fs, Disk, FileInfo, FileControl = FakeDisk.new()

fn erasure(line: postings.LineNumber) -> Correction {
  Correction { span: Span { page: 0, line, start: 0, end: 4 }, words: [] }
}

test "a correction that was never committed is ignored, and then replaced" {
  folder = io.Folder.open_or_create("s")
  first = append(folder, extents.empty, erasure(1))
  _ = append(folder, first, erasure(2))
  expect read(folder, first) == [erasure(1)]
  expect read(folder, append(folder, first, erasure(3))) == [erasure(1), erasure(3)]
}

test "a record that matches its checksum but can't be decoded is reported" {
  folder = io.Folder.open_or_create("s")
  _ = append(folder, extents.empty, erasure(1))
  Fs.files["s/overlays"].extend("nonsense")
  committed = Extent.of(Fs.files["s/overlays"], 0)
  expect read(folder, committed) fails extents.Damaged { file: "s/overlays" }
}
