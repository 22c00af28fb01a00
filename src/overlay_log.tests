import system { FakeDisk }
import ./postings { Span }

with Fs, Disk, FileInfo, FileControl = FakeDisk.new()

fn erasure(line: postings.LineNumber) -> Correction {
  Correction { span: Span { page: 0, line, start: 0, end: 4 }, words: [] }
}

test "a correction that was never committed is ignored, and then replaced" {
  first = append("log", extents.empty, erasure(1))
  _ = append("log", first, erasure(2))
  expect read("log", first) == [erasure(1)]
  expect read("log", append("log", first, erasure(3))) == [erasure(1), erasure(3)]
}

test "a record that matches its checksum but can't be decoded is reported" {
  committed = append("log", extents.empty, erasure(1))
  Fs.files["log"].extend("nonsense")
  expect read("log", committed.followed_by("nonsense")) fails extents.Damaged { file: "log" }
}
