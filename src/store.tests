// Crashes, failing disks, other volunteers and damage, on a simulated machine.
import server/scenarios {
  CommandResult, check_all_or_nothing, check_concurrent, power_loss, read_file_bytes, remove_file,
  run_command, start_command, wait, write_file,
}
import tasks
import ./helpers { output, refused, with_no_store, with_scan }

fn fair_page(page: Str) -> Text {
  "page {page}\nline 1\npath 80 0 harvest 8 fair 13\npath 30 8 pair 13\n"
}

// Runs a scene where the store has two segments and one correction. The scan file three is ready to
// be added.
fn with_two_segments(scene: fn()) {
  with_scan(fair_page("p1"), () => {
    _ = output("add s -", fair_page("p2"))
    _ = output("correct s p2 1 0 village 8")
    write_file("three", fair_page("p3"))
    scene()
  })
}

const reads: List<Text> = ["check s", "search s fair", "show s p1", "show s p2"]

table Command | arguments: Str {
  add         | "add s three"
  correct     | "correct s p1 1 8 home 13"
  erase       | "erase s p1 1 7 9"
  merge       | "merge s"
  search      | "search s harvest fair"
}

test "whatever fails, a change is whole or absent" with scenarios {
  set_time_limit(120s)
  command = each(Command.add, Command.correct, Command.erase, Command.merge)
  with_two_segments(() => check_all_or_nothing(command.arguments, reads: reads))
}

test "a correction that's retried after a failed sync survives a power loss" with scenarios {
  failing = each(1..=5)  // These are the folder's sync, and two each for the log and the manifest.
  faults =
    "error(Disk.sync_yielding, {failing}, failed(other)), late_power_loss(after_failed_sync, 1)"
  with_two_segments(
    () => check_all_or_nothing(Command.erase.arguments, reads: reads, replay: faults)
  )
}

// The first run may stop with its manifest visible but not yet durable. The second one's refusal
// tells the volunteer that the page is stored, and so it has to be.
test "a page that's refused as already stored survives a power loss" with scenarios {
  set_time_limit(120s)
  with_two_segments(() => {
    _ = simulate(() => run_command("add s three"))
    again = run_command("add s three")
    expect again == CommandResult { stdout: "added 1 page\n" }
      or again == refused("page p3 is already in the store")

    power_loss()
    expect run_command("search s harvest fair").stdout == "160\tp1\tline 1\n160\tp3\tline 1\n"
  })
}

test "whatever fails, the correction that makes the log is whole or absent" with scenarios {
  set_time_limit(120s)
  with_two_segments(() => {
    expect run_command("merge s").exit_code == 0
    check_all_or_nothing(Command.correct.arguments, reads: reads)
  })
}

test "whatever fails, init makes a whole store or can be run again" with scenarios {
  with_no_store(() => check_all_or_nothing("init s", reads: ["check s"]))
}

test "two commands at once act as if one ran after the other" with scenarios {
  set_time_limit(120s)
  (first, second) = (each(Command.all), each(Command.all))
  with_two_segments(() => check_concurrent(first.arguments, second.arguments, reads: reads))
}

test "a line is added before or after another command, and never during it" with scenarios {
  other = each("correct s p1 3 0 fair 5", "erase s p1 2 0 5", "merge s")
  with_two_segments(() => check_concurrent("correct s p1 2 0 fair 5", other, reads: reads))
}

test "a merge removes no file from under show or check" with scenarios {
  reader = each("show s p2", "check s")
  (first, second) = each((reader, "merge s"), ("merge s", reader))
  with_two_segments(() => check_concurrent(first, second, reads: reads))
}

// Keeps six readers busy, out of step with each other, until a change has had its turn.
fn expect_turn(change: Str, reader: Str) {
  var readers = List.filled_by(6, _ => {
    wait(3ms)
    start_command(reader)
  })

  volunteer = start_command(change)
  for _ in 0..500 {
    if volunteer.exit_code() is not none { break }
    wait(1ms)
    for edit process in readers {
      if process.exit_code() is some(code) {
        expect code == 0
        process = start_command(reader)
      }
    }
  }

  expect volunteer.exit_code() == 0
  for process in readers { expect process.wait_for_exit(1s) == 0 }
}

test "every change gets its turn, whatever others keep reading" with scenarios {
  reader = each("search s fair", "show s p1", "check s")
  with_two_segments(() => {
    for change in [Command.correct, Command.merge, Command.add, Command.erase] {
      expect_turn(change.arguments, reader)
    }
  })
}

test "volunteers who queue behind one another all finish, and lose nothing" with scenarios {
  set_time_limit(120s)
  with_two_segments(() => {
    _ = simulate(only: [], () => tasks.map_index(3, i => {
      expect run_command("correct s p1 1 {13 + i} w{i} {14 + i}").exit_code == 0
      expect run_command("search s w{i}").stdout == "100\tp1\tline 1\n"
      expect run_command("merge s").exit_code == 0
    }))

    expect run_command("search s fair w0 w1 w2").stdout == "380\tp1\tline 1\n"
  })
}

test "of two inits at once, just one succeeds" with scenarios {
  with_no_store(() => { check_concurrent("init s", "init s", reads: ["check s"]) })
}

// An init that's held up mustn't save its empty manifest over the others' work.
test "three volunteers who each start the same store lose no page" with scenarios {
  set_time_limit(120s)
  with_no_store(() => {
    init_codes = simulate(only: [], () => tasks.map_index(3, i => {
      code = run_command("init s").exit_code
      expect run_command("add s -", input: fair_page("p{i}")).exit_code == 0
      code
    }))

    expect init_codes.sorted() == [0, 1, 1]
    expect run_command("search s pair").stdout == "30\tp0\tline 1\n30\tp1\tline 1\n30\tp2\tline 1\n"
  })
}

// A merge starts the log again, so the next correction overwrites what the old manifest refers to.
test "no saved correction is lost around a merge that fails" with scenarios {
  set_time_limit(120s)
  with_two_segments(() => {
    is_saved = simulate(() => {
      _ = run_command("merge s")
      run_command("correct s p1 1 8 home 13").exit_code == 0
    })

    power_loss()
    expect run_command("search s village fair") == CommandResult { stdout: "180\tp2\tline 1\n" }
    if is_saved {
      expect run_command("search s harvest home").stdout == "180\tp1\tline 1\n"
    }
  })
}

test "a file that's changed or cut anywhere is reported, and isn't merged" with scenarios {
  set_time_limit(120s)
  path = "s/{each("manifest", "overlays", "segment-1")}"
  with_two_segments(() => {
    sound = read_file_bytes(path) else panic("the store has this file")
    answer = run_command("search s harvest fair")
    report = CommandResult {
      exit_code: 3,
      stderr: "gazette: \"{path}\" is damaged; restore the store from a backup\n",
    }

    for at in 0..sound.size {
      var changed = copy sound
      changed[at] ^= 1
      for contents in [changed[..], sound[..at]] {
        write_file(path, contents)
        for command in ["check s", "merge s", "search s harvest fair"] {
          expect run_command(command) == report
        }
      }
    }

    write_file(path, sound)
    expect run_command("search s harvest fair") == answer
  })
}

test "a file that's missing or swapped isn't taken for an empty or a sound one" with scenarios {
  with_two_segments(() => {
    match each("overlays", "segment-1", "swap") {
      "swap" => write_file("s/segment-1", read_file_bytes("s/segment-2") else panic("it was added"))
      name => remove_file("s/{name}")
    }

    expect run_command("search s fair").exit_code == 3
    expect run_command("merge s").exit_code == 3
  })
}
