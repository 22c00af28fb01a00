// Kills, power cuts and failing disks, on a simulated machine.
import server/scenarios { CommandResult, check_all_or_nothing, power_loss, run_command }
import ./helpers { Command, reads, refused, with_no_store, with_two_segments }

test "whatever fails, a change is whole or absent" with scenarios {
  set_time_limit(120s)
  command = each(Command.add, Command.correct, Command.erase, Command.merge)
  with_two_segments(() => check_all_or_nothing(command.arguments, reads: reads))
}

test "a correction that's retried after a failed sync survives a power loss" with scenarios {
  failing = each(1..=5)  // These are the folder's sync, and two each for the log and the manifest.
  faults =
    "error(Disk.sync_yielding, {failing}, failed(other)), late_power_loss(after_failed_sync, 1)"
  with_two_segments(
    () => check_all_or_nothing(Command.erase.arguments, reads: reads, replay: faults)
  )
}

// The first run may stop with its manifest visible but not yet durable. The second one's refusal
// tells the volunteer that the page is stored, and so it has to be.
test "a page that's refused as already stored survives a power loss" with scenarios {
  set_time_limit(120s)
  with_two_segments(() => {
    _ = simulate(() => run_command("add s three"))
    again = run_command("add s three")
    expect again == CommandResult { stdout: "added 1 page\n" }
      or again == refused("page p3 is already in the store")

    power_loss()
    expect run_command("search s harvest fair").stdout == "160\tp1\tline 1\n160\tp3\tline 1\n"
  })
}

test "whatever fails, the correction that makes the log is whole or absent" with scenarios {
  set_time_limit(120s)
  with_two_segments(() => {
    expect run_command("merge s").exit_code == 0
    check_all_or_nothing(Command.correct.arguments, reads: reads)
  })
}

test "whatever fails, init makes a whole store or can be run again" with scenarios {
  with_no_store(() => check_all_or_nothing("init s", reads: ["check s"]))
}

// A merge starts the log again, so the next correction overwrites what the old manifest refers to.
test "no saved correction is lost around a merge that fails" with scenarios {
  set_time_limit(120s)
  with_two_segments(() => {
    is_saved = simulate(() => {
      _ = run_command("merge s")
      run_command("correct s p1 1 8 home 13").exit_code == 0
    })

    power_loss()
    expect run_command("search s village fair") == CommandResult { stdout: "180\tp2\tline 1\n" }
    if is_saved {
      expect run_command("search s harvest home").stdout == "180\tp1\tline 1\n"
    }
  })
}
