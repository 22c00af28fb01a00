// Who goes first, when commands have to wait for a store. This runs on a simulated machine.
import sim
import server/scenarios { HostProcess, main_host, run_command, start_command, wait }
import ./helpers { hold_store, with_scan }

// Each of the blank pages can take a correction of its own.
const pages = "page p1\nline 1\npath 90 0 harvest 8 pair 13\npage q0\npage q1\npage q2\npage q3"

// Starts a command, and gives it time to begin waiting.
fn arrive(command: Str) -> HostProcess {
  process = start_command(command)
  wait(100ms)
  process
}

fn answer(process: HostProcess) -> Text {
  expect process.wait_for_exit(1m) == 0
  process.stdout()
}

// Leaves whatever files a change makes when it has to wait.
fn make_a_change_wait() {
  held = hold_store()
  merge = arrive("merge s")
  _ = take held
  expect answer(merge) == ""
}

test "a search waits for a correction, though another search was waiting first" with scenarios {
  with_scan(pages, () => {
    make_a_change_wait()
    held = hold_store()
    first = arrive("search s harvest")
    correction = arrive("correct s p1 1 8 fair 13")
    last = arrive("search s harvest pair")
    _ = take held
    expect [first, correction, last].map(answer) == ["90\tp1\tline 1\n", "", ""]
  })
}

type Arrival = search | correction

test "a search answers after every change that was waiting, whoever else is, and however slow"
    with scenarios {
  set_time_limit(120s)
  arrivals = List.filled_by(4, _ => each(Arrival.all))
  (is_shared, has_waited_before, slow) = (each(false, true), each(false, true), each(0..4))
  with_scan(pages, () => {
    if has_waited_before { make_a_change_wait() }
    held = hold_store(shared: is_shared)
    waiting = List.filled_by(4, at => {
      process = arrive(match arrivals[at] {
        :search => "search s fair"
        :correction => "correct s q{at} 1 0 fair 5"
      })

      if at == slow { process.signal(:stop) }
      process
    })

    _ = take held
    wait(1s)
    waiting[slow].signal(:cont)
    for at, process in waiting {
      found = answer(process)
      if arrivals[at] is :correction { continue }

      for earlier in 0..at {
        if arrivals[earlier] is :correction { expect found.contains("100\tq{earlier}\tline 1\n") }
      }
    }
  })
}

test "a search holds up no other search, wherever it's paused" with scenarios {
  operation = each(1..=60)
  with_scan(pages, () => {
    make_a_change_wait()
    (_, other) = sim.pause_at_file_operation(
      operation,
      1m,
      () => run_command("search s pair"),
      _ => start_command("search s pair").wait_for_exit(1s),
    )
    if other is some(exit_code) { expect exit_code == 0 and operation < 60 }
  })
}

test "a change that's killed while it waits holds nobody up" with scenarios {
  with_scan(pages, () => {
    _held = hold_store(shared: true)
    correction = arrive("correct s p1 1 8 fair 13")
    search = arrive("search s pair")
    expect search.exit_code() is none
    correction.signal(:kill)
    expect answer(search) == "90\tp1\tline 1\n"
  })
}
