// Runs every command on a store that's damaged in one place, and whose first segment has several
// blocks. The last tests try each byte of a smaller store.
import server/scenarios {
  CommandResult, main_host, read_file_bytes, remove_file, run_command, write_file,
}
import ./helpers { output, refused, with_scan, with_two_segments }

// The three terms have lists of one size, which is too long for two to share a block.
fn long_scan() -> Text {
  lines = List.filled_by(600, i => "line {i + 1}\npath 50 0 ant 3 bee 6 cow 9\n")
  "page long\n{lines.join("")}"
}

fn with_long_page(scene: fn()) {
  with_scan(long_scan(), () => {
    _ = output("add s -", "page short\nline 1\npath 70 0 ant 3 bee 6 cow 9")
    _ = output("erase s long 1 0 3")
    write_file("new", "page new\nline 1\npath 90 0 ant 3 bee 6 cow 9")
    scene()
  })
}

// Where a byte is changed, and which terms' searches have to read it.
table Place     | file: Str     | percent: Int | terms: Str {
  first_block   | "s/segment-1" | 15           | "ant"
  middle_block  | "s/segment-1" | 40           | "bee"
  last_block    | "s/segment-1" | 65           | "cow"
  lines         | "s/segment-1" | 85           | "ant bee cow"
  later_segment | "s/segment-2" | 20           | "ant bee cow"
}

fn contents(path: Str) -> List<u8> { read_file_bytes(path) else panic("the store has this file") }

// Flips a bit of a file. Doing it again mends it.
fn flip(path: Str, percent: Int) {
  var changed = contents(path)
  changed[(changed.size - 1) * percent / 100] ^= 1
  write_file(path, changed)
}

fn all_files() -> Map<Text, List<u8>> { main_host().edit_disk(disk => copy disk.files) }

fn expect_report(command: Str, path: Str) {
  before = all_files()
  expect run_command(command) == CommandResult {
    exit_code: 3,
    stderr: "gazette: \"{path}\" is damaged; restore the store from a backup\n",
  }

  expect all_files() == before
}

const commands: List<Text> = [
  "search s bee",
  "show s long",
  "show s short",
  "check s",
  "merge s",
  "add s new",
  "correct s long 2 3 wasp 6",
  "erase s short 1 6 9",
]

test "every command reports a damaged manifest, log or directory, and changes nothing"
    with scenarios {
  path = "s/{each("manifest", "overlays", "segment-1", "segment-2")}"
  with_long_page(() => {
    sound = contents(path)
    flip(path, 100)
    for command in commands { expect_report(command, path) }

    write_file(path, sound[..sound.size - 1])
    for command in commands { expect_report(command, path) }
  })
}

test "a damaged block is reported by the commands that read it, and by no others" with scenarios {
  place = each(Place.all)
  with_long_page(() => {
    readers = [
      ("search s ant", place.terms.contains("ant")),
      ("search s bee", place.terms.contains("bee")),
      ("search s cow", place.terms.contains("cow")),
      ("show s long", place.file == "s/segment-1"),
      ("show s short", place.file == "s/segment-2"),
    ]
    answers = readers.map(((command, _)) => run_command(command))
    expect answers.all(answer => answer.exit_code == 0 and answer.stdout != "")

    flip(place.file, place.percent)
    for command in ["search s ant bee cow", "check s", "merge s"] {
      expect_report(command, place.file)
    }

    for at, (command, reads_it) in readers {
      if reads_it {
        expect_report(command, place.file)
      } else {
        expect run_command(command) == answers[at]
      }
    }
  })
}

test "a change beside a damaged block neither hides the damage nor is spoiled by it"
    with scenarios {
  place = each(Place.all)
  with_long_page(() => {
    flip(place.file, place.percent)
    for command in ["add s new", "correct s long 2 3 wasp 6", "erase s short 1 6 9"] {
      expect run_command(command).exit_code == 0
      expect_report("check s", place.file)
      expect_report("merge s", place.file)
    }

    flip(place.file, place.percent)
    expect run_command("merge s").exit_code == 0
    expect run_command("search s ant bee cow").stdout == "270\tnew\tline 1\n150\tlong\tline 3\n"
    expect run_command("search s ant wasp cow").stdout == "200\tlong\tline 2\n"
  })
}

test "no command carries on, or changes anything, once a file is missing" with scenarios {
  path = "s/{each("manifest", "overlays", "segment-1", "segment-2")}"
  with_long_page(() => {
    remove_file(path)
    before = all_files()
    expected = CommandResult {
      exit_code: 3,
      stderr: "gazette: \"{path}\": no such file or folder\n",
    }

    for command in commands { expect run_command(command) == expected }
    expect run_command("init s") == refused("\"s\" isn't empty")
    expect all_files() == before
  })
}

test "a folder is a damaged store for as long as any of a store's files is left" with scenarios {
  names = ["manifest", "segment-1", "segment-2", "overlays"]
  lost = names.filter(_ => each(true, false))
  with_long_page(() => {
    for name in lost { remove_file("s/{name}") }
    for name in ["notes", "segment-01", "segment-9/notes"] { write_file("s/{name}", "mine") }

    outcome = run_command("check s")
    expect (outcome.exit_code, outcome.stderr) == match lost.size {
      0 => (0, "")
      4 => (1, "gazette: \"s\" isn't a store; make one with init\n")
      else => (3, "gazette: \"s/{lost[0]}\": no such file or folder\n")
    }
  })
}

test "a file that's changed or cut anywhere is reported, and isn't merged" with scenarios {
  set_time_limit(120s)
  path = "s/{each("manifest", "overlays", "segment-1")}"
  with_two_segments(() => {
    sound = read_file_bytes(path) else panic("the store has this file")
    answer = run_command("search s harvest fair")
    report = CommandResult {
      exit_code: 3,
      stderr: "gazette: \"{path}\" is damaged; restore the store from a backup\n",
    }

    for at in 0..sound.size {
      var changed = copy sound
      changed[at] ^= 1
      for contents in [changed[..], sound[..at]] {
        write_file(path, contents)
        for command in ["check s", "merge s", "search s harvest fair"] {
          expect run_command(command) == report
        }
      }
    }

    write_file(path, sound)
    expect run_command("search s harvest fair") == answer
  })
}

test "a file that's missing or swapped isn't taken for an empty or a sound one" with scenarios {
  with_two_segments(() => {
    match each("overlays", "segment-1", "swap") {
      "swap" => write_file("s/segment-1", read_file_bytes("s/segment-2") else panic("it was added"))
      name => remove_file("s/{name}")
    }

    expect run_command("search s fair").exit_code == 3
    expect run_command("merge s").exit_code == 3
  })
}
