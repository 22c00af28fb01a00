// Commands that use a store at once, and who goes first. This runs on a simulated machine.
import sim
import tasks
import server/scenarios { HostProcess, check_concurrent, run_command, start_command, wait }
import ./helpers {
  Command, fair_page, hold_store, reads, with_no_store, with_scan, with_two_segments,
}

// Each of the blank pages can take a correction of its own.
const pages = "page p1\nline 1\npath 90 0 harvest 8 pair 13\npage q0\npage q1\npage q2\npage q3"

// Starts a command, and gives it time to begin waiting.
fn arrive(command: Str) -> HostProcess {
  process = start_command(command)
  wait(100ms)
  process
}

fn answer(process: HostProcess) -> Text {
  expect process.wait_for_exit(1m) == 0
  process.stdout()
}

// Leaves whatever files a change makes when it has to wait.
fn make_a_change_wait() {
  held = hold_store()
  merge = arrive("merge s")
  _ = take held
  expect answer(merge) == ""
}

test "a search waits for a correction, though another search was waiting first" with scenarios {
  with_scan(pages, () => {
    make_a_change_wait()
    held = hold_store()
    first = arrive("search s harvest")
    correction = arrive("correct s p1 1 8 fair 13")
    last = arrive("search s harvest pair")
    _ = take held
    expect [first, correction, last].map(answer) == ["90\tp1\tline 1\n", "", ""]
  })
}

type Arrival = search | correction

test "a search answers after every change that was waiting, whoever else is, and however slow"
    with scenarios {
  set_time_limit(120s)
  arrivals = List.filled_by(4, _ => each(Arrival.all))
  (is_shared, has_waited_before, slow) = (each(false, true), each(false, true), each(0..4))
  with_scan(pages, () => {
    if has_waited_before { make_a_change_wait() }
    held = hold_store(shared: is_shared)
    waiting = List.filled_by(4, at => {
      process = arrive(match arrivals[at] {
        :search => "search s fair"
        :correction => "correct s q{at} 1 0 fair 5"
      })

      if at == slow { process.signal(:stop) }
      process
    })

    _ = take held
    wait(1s)
    waiting[slow].signal(:cont)
    for at, process in waiting {
      found = answer(process)
      if arrivals[at] is :correction { continue }

      for earlier in 0..at {
        if arrivals[earlier] is :correction { expect found.contains("100\tq{earlier}\tline 1\n") }
      }
    }
  })
}

test "a search holds up no other search, wherever it's paused" with scenarios {
  operation = each(1..=60)
  with_scan(pages, () => {
    make_a_change_wait()
    (_, other) = sim.pause_at_file_operation(
      operation,
      1m,
      () => run_command("search s pair"),
      _ => start_command("search s pair").wait_for_exit(1s),
    )
    if other is some(exit_code) { expect exit_code == 0 and operation < 60 }
  })
}

test "a change that's killed while it waits holds nobody up" with scenarios {
  with_scan(pages, () => {
    _held = hold_store(shared: true)
    correction = arrive("correct s p1 1 8 fair 13")
    search = arrive("search s pair")
    expect search.exit_code() is none
    correction.signal(:kill)
    expect answer(search) == "90\tp1\tline 1\n"
  })
}

test "two commands at once act as if one ran after the other" with scenarios {
  set_time_limit(120s)
  (first, second) = (each(Command.all), each(Command.all))
  with_two_segments(() => check_concurrent(first.arguments, second.arguments, reads: reads))
}

test "a line is added before or after another command, and never during it" with scenarios {
  other = each("correct s p1 3 0 fair 5", "erase s p1 2 0 5", "merge s")
  with_two_segments(() => check_concurrent("correct s p1 2 0 fair 5", other, reads: reads))
}

test "a merge removes no file from under show or check" with scenarios {
  reader = each("show s p2", "check s")
  (first, second) = each((reader, "merge s"), ("merge s", reader))
  with_two_segments(() => check_concurrent(first, second, reads: reads))
}

// Keeps six readers busy, out of step with each other, until a change has had its turn.
fn expect_turn(change: Str, reader: Str) {
  var readers = List.filled_by(6, _ => {
    wait(3ms)
    start_command(reader)
  })

  volunteer = start_command(change)
  for _ in 0..500 {
    if volunteer.exit_code() is not none { break }
    wait(1ms)
    for edit process in readers {
      if process.exit_code() is some(code) {
        expect code == 0
        process = start_command(reader)
      }
    }
  }

  expect volunteer.exit_code() == 0
  for process in readers { expect process.wait_for_exit(1s) == 0 }
}

test "every change gets its turn, whatever others keep reading" with scenarios {
  reader = each("search s fair", "show s p1", "check s")
  with_two_segments(() => {
    for change in [Command.correct, Command.merge, Command.add, Command.erase] {
      expect_turn(change.arguments, reader)
    }
  })
}

test "volunteers who queue behind one another all finish, and lose nothing" with scenarios {
  set_time_limit(120s)
  with_two_segments(() => {
    _ = simulate(only: [], () => tasks.map_index(3, i => {
      expect run_command("correct s p1 1 {13 + i} w{i} {14 + i}").exit_code == 0
      expect run_command("search s w{i}").stdout == "100\tp1\tline 1\n"
      expect run_command("merge s").exit_code == 0
    }))

    expect run_command("search s fair w0 w1 w2").stdout == "380\tp1\tline 1\n"
  })
}

test "of two inits at once, just one succeeds" with scenarios {
  with_no_store(() => { check_concurrent("init s", "init s", reads: ["check s"]) })
}

// An init that's held up mustn't save its empty manifest over the others' work.
test "three volunteers who each start the same store lose no page" with scenarios {
  set_time_limit(120s)
  with_no_store(() => {
    init_codes = simulate(only: [], () => tasks.map_index(3, i => {
      code = run_command("init s").exit_code
      expect run_command("add s -", input: fair_page("p{i}")).exit_code == 0
      code
    }))

    expect init_codes.sorted() == [0, 1, 1]
    expect run_command("search s pair").stdout == "30\tp0\tline 1\n30\tp1\tline 1\n30\tp2\tline 1\n"
  })
}
