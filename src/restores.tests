// Replaces a store's folder while commands are using it, on a simulated machine.
import io
import server/scenarios {
  CommandResult, main_host, read_file_bytes, run_command, start_command, wait, write_file,
}
import sim
import ./helpers { hold_store, output, with_corrected_page }

fn files_in(folder: Str) -> Map<Text, List<u8>> {
  paths = main_host().edit_disk(disk => disk.files.keys())
  Map.of_pairs(paths.filter_map(path => {
    name = try path.strip_prefix("{folder}/")
    (copy name, try read_file_bytes(path))
  }))
}

fn copy_store(from: Str, to: Str) {
  for name, contents in files_in(from) { write_file("{to}/{name}", contents) }
}

fn with_backup(scene: fn()) {
  with_corrected_page(() => {
    copy_store("s", "backup")
    scene()
  })
}

fn restore() {
  main_host().run_function(() => {
    io.rename("s", "old") catch e { panic("{e}") }
    io.rename("backup", "s") catch e { panic("{e}") }
  })
}

// Waits until a merge has saved its segment, in either folder, but hasn't yet committed it.
fn wait_for_segment() {
  while ["s", "old"].all(folder => read_file_bytes("{folder}/segment-2") is none) { wait(1ms) }
}

test "a store that's restored during a merge is sound, with all that the backup had"
    with scenarios {
  with_backup(() => {
    merge = start_command("merge s")
    wait_for_segment()
    restore()
    expect merge.wait_for_exit(1m) == 0
    expect output("check s") == "sound: 1 page, 2 guesses, 1 segment, 1 unmerged correction\n"
    expect output("search s harvest") == "100\tp1\tline 1\n"
  })
}

test "a correction after a restore outlasts a merge that was waiting before it" with scenarios {
  with_backup(() => {
    reader = hold_store(shared: true)
    merge = start_command("merge s")
    wait(1s)
    restore()
    _ = take reader
    wait_for_segment()
    merge.signal(:stop)
    _ = output("correct s p1 1 8 fair 13")
    expect output("search s harvest fair") == "200\tp1\tline 1\n"
    merge.signal(:cont)
    expect merge.wait_for_exit(1m) == 0
    expect output("search s harvest fair") == "200\tp1\tline 1\n"
  })
}

// What a command prints and leaves in a copy of a folder, with nobody else about.
data Effect { outcome: CommandResult, files: Map<Text, List<u8>> }

fn effect_on_copy(folder: Str, command: Str, rest: Str) -> Effect {
  copy_store(folder, "{folder}-copy")
  outcome = run_command("{command} {folder}-copy {rest}")
  Effect { outcome, files: files_in("{folder}-copy") }
}

// No command takes this many file operations.
const last_operation = 90

test "wherever a restore comes, a command works wholly on one folder and leaves the other alone"
    with scenarios {
  set_time_limit(120s)
  (command, rest) = each(
    ("add", "p3"),
    ("correct", "p1 1 8 fair 13"),
    ("erase", "p1 1 8 13"),
    ("merge", ""),
    ("search", "pair"),
    ("show", "p1"),
    ("check", ""),
  )
  operation = each(1..=last_operation)
  with_backup(() => {
    // The two have files of the same names, with other contents.
    for change in ["merge s", "add s p2", "correct s p1 1 0 village 8", "add backup p2"] {
      _ = output(change)
    }

    (had, backed_up) = (files_in("s"), files_in("backup"))
    (on_old, on_new) = (effect_on_copy("s", command, rest), effect_on_copy("backup", command, rest))
    expect on_old.outcome.exit_code == 0 and on_new.outcome.exit_code == 0

    (outcome, restored) = sim.pause_at_file_operation(
      operation,
      1m,
      () => run_command("{command} s {rest}"),
      _ => restore(),
    )
    if restored is none { return }

    expect operation < last_operation
    (in_old, in_new) = (files_in("old"), files_in("s"))
    expect (Effect { outcome, files: in_old } == on_old and in_new == backed_up)
      or (Effect { outcome, files: in_new } == on_new and in_old == had)
  })
}
