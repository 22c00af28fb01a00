// Runs the real main on corrections and erasures.
import server/scenarios { run_command }
import ./helpers { output, refused, with_september }

test "a correction replaces every guess that it overlaps, and joins its neighbors" with scenarios {
  with_september(() => {
    expect output("correct s sep-1 1 4 Village 10 May 12") == ""
    expect output("search s the village may fair") == "380\tsep-1\tline 1\n"
    expect output("search s harvest") == "30\tsep-2\tline 3\n"
    expect output("search s {each("harv", "est")}") == ""
  })
}

test "an erasure leaves a gap, which a later correction can fill" with scenarios {
  with_september(() => {
    expect output("erase s sep-2 3 9 10") == ""
    expect output("search s {each("fair again", "harvest again")}") == ""
    expect output("correct s sep-2 3 '8 home 13'") == ""
    expect output("search s harvest home again") == "160\tsep-2\tline 3\n"
  })
}

test "a correction that makes no sense is refused" with scenarios {
  with_september(() => {
    expect run_command("correct s sep-9 1 0 a 1") == refused("there's no page sep-9")
    expect run_command("correct s sep-2 5 0 a 1") == refused("page sep-2 ends at line 3")
    expect run_command("correct s sep-2 3 0 a b 1").exit_code == 1
    expect run_command("erase s sep-2 3 5 5")
      == refused("positions have to rise, but 5 is followed by 5")
    expect run_command("erase s sep-2 {each("0 0 5", "3 -1 5")}").exit_code == 2
    expect output("search s harvest fair again") == "90\tsep-2\tline 3\n"
  })
}

test "missed lines are added one at a time, and never by an erasure" with scenarios {
  (page, last) = each(("blank", 0), ("sep-2", 3))
  merges_often = each(false, true)
  with_september(() => {
    expect run_command("add s -", input: "page blank").exit_code == 0
    for line in last + 1..=last + 2 {
      too_far = refused("page {page} ends at line {line - 1}")
      expect run_command("erase s {page} {line} 0 5") == too_far
      expect run_command("correct s {page} {line + 1} 0 Dear 5") == too_far
      expect output("correct s {page} {line} 0 Dear 5 friend{line} 14") == ""
      if merges_often { _ = output("merge s") }
      expect output("search s dear friend{line}") == "200\t{page}\tline {line}\n"
      expect output("show s {page}")
        .ends_with("line {line}\npath 100 0 dear 5\npath 100 5 friend{line} 14\n")
    }

    expect run_command("correct s sep-1 3 0 a 1") == refused("page sep-1 ends at line 1")
  })
}

test "an added line still counts once its words are erased" with scenarios {
  is_merged = each(false, true)
  with_september(() => {
    _ = output("correct s sep-2 4 0 faint 6")
    _ = output("erase s sep-2 4 0 6")
    _ = output("correct s sep-2 1 0 notices 8")
    if is_merged { _ = output("merge s") }
    expect output("search s faint") == ""
    expect run_command("correct s sep-2 6 0 a 1") == refused("page sep-2 ends at line 4")
    expect output("correct s sep-2 5 0 a 1") == ""
  })
}

test "the highest line number can be added, and then corrected" with scenarios {
  highest = Int.max_value()
  with_september(() => {
    expect run_command("add s -", input: "page long\nline {highest - 1}").exit_code == 0
    for word in ["foot", "end"] {
      expect output("correct s long {highest} 0 {word} 1") == ""
      expect output("search s {word}") == "100\tlong\tline {highest}\n"
    }
  })
}
