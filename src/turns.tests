// Who goes first, when commands have to wait for a store. This runs on a simulated machine.
import io
import server/scenarios { HostProcess, main_host, run_command, start_command, wait }
import ./main

fn with_store(scene: fn()) {
  scenarios.run(main.main, autostart: false, () => {
    expect run_command("init s").exit_code == 0
    scan = "page p1\nline 1\npath 90 0 harvest 8 pair 13"
    expect run_command("add s -", input: scan).exit_code == 0
    scene()
  })
}

// Stands for a merge that's under way, or with `shared` for a slow search.
fn hold_store(shared: Bool = false) -> io.Lock {
  main_host().run_function(() => io.lock("s/", shared: shared) catch e { panic("{e}") })
}

// Starts a command, and gives it time to begin waiting.
fn arrive(command: Str) -> HostProcess {
  process = start_command(command)
  wait(100ms)
  process
}

fn answer(process: HostProcess) -> Text {
  expect process.wait_for_exit(1m) == 0
  process.stdout()
}

test "a search waits for a correction, though another search was waiting first" with scenarios {
  with_store(() => {
    // Some change has had to wait before.
    earlier = hold_store()
    merge = arrive("merge s")
    _ = take earlier
    expect answer(merge) == ""

    held = hold_store()
    first = arrive("search s harvest")
    correction = arrive("correct s p1 1 8 fair 13")
    last = arrive("search s harvest pair")
    _ = take held
    expect [first, correction, last].map(answer) == ["90\tp1\tline 1\n", "", ""]
  })
}
