// Changes a store and its copy that was made of hard links, as by `cp -al`, on a simulated machine.
import file_details
import io
import server/scenarios { main_host, run_command, write_file }
import ./main

fn output(arguments: Str) -> Text {
  outcome = run_command(arguments)
  expect outcome.exit_code == 0 and outcome.stderr == ""
  outcome.stdout
}

// Runs a scene where the store s has a page and an unmerged correction.
fn with_store(scene: fn()) {
  scenarios.run(main.main, autostart: false, () => {
    for page in ["p1", "p2", "p3"] {
      write_file(page, "page {page}\nline 1\npath 90 0 harvist 8 pair 13\n")
    }

    for command in ["init s", "add s p1", "correct s p1 1 0 harvest 8"] { _ = output(command) }
    scene()
  })
}

fn link_copy(from: Str, to: Str) {
  main_host().run_function(() => {
    {
      io.make_folders("./{to}")
      for name in io.list_names("./{from}") {
        file_details.make_hard_link("./{from}/{name}", "./{to}/{name}")
      }
    } catch e {
      panic("{e}")
    }
  })
}

test "a store and its linked copy each keep their own corrections" with scenarios {
  with_store(() => {
    link_copy("s", "c")
    _ = output("correct s p1 1 8 fair 13")
    _ = output("correct c p1 1 8 home 13")
    expect output("show s p1") == "page p1\nline 1\npath 100 0 harvest 8\npath 100 8 fair 13\n"
    expect output("show c p1") == "page p1\nline 1\npath 100 0 harvest 8\npath 100 8 home 13\n"
  })
}
