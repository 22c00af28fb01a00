// Runs the real main on odd arguments and mistakes, for its messages and exit codes.
import codec
import server/scenarios { CommandResult, run_command, start_command }
import ./helpers { output, refused, with_september }

test "a correction that isn't UTF-8 is refused, and hides nothing" with scenarios {
  with_september(() => {
    latin_1 = system.decode_file_name(['f', 0xea, 't', 'e'])
    expect run_command("correct s sep-1 1 12 {latin_1} 17").exit_code == 2
    expect output("search s harvest pair") == "145\tsep-1\tline 1\n"
  })
}

// Some of these make a character only together. The last is one that std escapes stray bytes with.
table Piece | hex: Str {
  letter    | "61"
  latin_1   | "e9"
  lead      | "c3"
  trail     | "a9"
  escape    | "f48fbbaa"
}

test "an argument means what the same bytes do in a scan file" with scenarios {
  raw = codec.from_hex(each(Piece.all).hex + each(Piece.all).hex) else panic("the pieces are hex")
  typed = system.decode_file_name(raw)
  with_september(() => {
    scan = concat(["page ", raw, "\nline 1\npath 10 0 ", raw, " 1"])
    is_text = run_command("add s -", input: scan).exit_code == 0
    expect is_text == (raw.utf8() is not none)

    text = raw.utf8_lossy()
    for (command, answer) in [
      ("show s {typed}", "page {text}\nline 1\npath 10 0 {text} 1\n"),
      ("correct s {typed} 1 1 fair 2", ""),
      ("erase s {typed} 1 1 2", ""),
      ("correct s sep-1 1 0 {typed} 4", ""),
      ("search s {typed}", "100\tsep-1\tline 1\n10\t{text}\tline 1\n"),
    ] {
      outcome = run_command(command)
      expect outcome.exit_code == if is_text { 0 } else { 2 }
      expect outcome.stdout == if is_text { answer } else { "" }
    }
  })
}

test "a store's path may be spelled in any of the usual ways" with scenarios {
  path = each("t/", "./t", "t/.", "t/./", "t//")
  with_september(() => {
    expect output("init {path}") == ""
    expect output("add {path} oct") == "added 1 page\n"
    expect output("correct {path} oct-1 2 8 home 13") == ""
    expect output("merge {path}") == ""
    expect output("search {path} harvest home") == "170\toct-1\tline 2\n"
    expect output("check t") == "sound: 1 page, 2 guesses, 1 segment, 0 unmerged corrections\n"
  })
}

test "other mistakes have their messages and exit codes" with scenarios {
  with_september(() => {
    expect run_command("init s") == refused("\"s\" isn't empty")
    expect run_command("add t oct") == refused("\"t\" isn't a store; make one with init")
    expect run_command("search s ' '") == refused("the phrase has no words")
    expect run_command("search s").exit_code == 2
    expect run_command("add s -", input: "# A note\nline 1")
      == refused("row 2: a line has to come after a page")
    expect run_command("correct s sep-1 1 x fair 5")
      == refused("expected a position, which is a whole number, but found x")
    expect run_command("add s nov")
      == CommandResult { exit_code: 3, stderr: "gazette: \"nov\": no such file or folder\n" }
    expect output("--help").contains("usage")
  })
}

test "a reader that goes away ends the tool with 141" with scenarios {
  with_september(() => {
    process = start_command("search s fair")
    process.close_output()
    expect process.wait_for_exit(1m) == 141
  })
}
