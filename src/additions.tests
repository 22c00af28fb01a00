// Runs the real main on scan files that add refuses, and on the names of pages.
import server/scenarios { CommandResult, run_command }
import ./helpers { october, output, refused, with_september }

test "a scan file with a mistake or a known page adds nothing" with scenarios {
  with_september(() => {
    expect run_command("add s -", input: "{october}\npath 5 3 x 2")
      == refused("row 4: positions have to rise, but 3 is followed by 2")
    expect run_command("add s -", input: "{october}\npage sep-2")
      == refused("page sep-2 is already in the store")
    expect output("add s -") == "added 0 pages\n"
    expect not output("search s fair").contains("oct-1")
  })
}

test "a known page is refused wherever it is, in the scan file or in the store" with scenarios {
  with_september(() => {
    _ = output("add s oct")
    before = output("check s")
    for known in ["sep-1", "sep-2", "oct-1"] {
      for at in [0, 1, 2, 3, 50, 99] {
        names = List.filled_by(100, i => if i == at { "{known}" } else { "new-{i}" })
        expect run_command("add s -", input: names.map(name => "page {name}\n").join(""))
          == refused("page {known} is already in the store")
      }
    }

    expect output("check s") == before
  })
}

test "a page's name has to be given exactly" with scenarios {
  with_september(() => {
    name = each("SEP-1", "sep", "sep-10")
    expect run_command("show s {name}") == refused("there's no page {name}")
    expect run_command("add s -", input: "page {name}")
      == CommandResult { stdout: "added 1 page\n" }
    expect output("show s {name}") == "page {name}\n"
  })
}
