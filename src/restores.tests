// Replaces a store's folder while commands are using it, on a simulated machine.
import io
import server/scenarios {
  CommandResult, main_host, read_file_bytes, run_command, start_command, wait, write_file,
}
import ./main

fn output(arguments: Str) -> Text {
  outcome = run_command(arguments)
  expect outcome.exit_code == 0 and outcome.stderr == ""
  outcome.stdout
}

fn files_in(folder: Str) -> Map<Text, List<u8>> {
  paths = main_host().edit_disk(disk => disk.files.keys())
  Map.of_pairs(paths.filter_map(path => {
    name = try path.strip_prefix("{folder}/")
    (copy name, try read_file_bytes(path))
  }))
}

fn copy_store(from: Str, to: Str) {
  for name, contents in files_in(from) { write_file("{to}/{name}", contents) }
}

// Runs a scene where the store s has a page and a correction, and so does its backup.
fn with_backup(scene: fn()) {
  scenarios.run(main.main, autostart: false, () => {
    for page in ["p1", "p2", "p3"] {
      write_file(page, "page {page}\nline 1\npath 90 0 harvist 8 pair 13\n")
    }

    for command in ["init s", "add s p1", "correct s p1 1 0 harvest 8"] { _ = output(command) }
    copy_store("s", "backup")
    scene()
  })
}

fn restore() {
  main_host().run_function(() => {
    io.rename("s", "old") catch e { panic("{e}") }
    io.rename("backup", "s") catch e { panic("{e}") }
  })
}

// Waits until a merge has saved its segment, in either folder, but hasn't yet committed it.
fn wait_for_segment() {
  while ["s", "old"].all(folder => read_file_bytes("{folder}/segment-2") is none) { wait(1ms) }
}

test "a store that's restored during a merge is sound, with all that the backup had"
    with scenarios {
  with_backup(() => {
    merge = start_command("merge s")
    wait_for_segment()
    restore()
    expect merge.wait_for_exit(1m) == 0
    expect output("check s") == "sound: 1 page, 2 guesses, 1 segment, 1 unmerged correction\n"
    expect output("search s harvest") == "100\tp1\tline 1\n"
  })
}

test "a correction after a restore outlasts a merge that was waiting before it" with scenarios {
  with_backup(() => {
    reader = main_host().run_function(() => io.lock("s/", shared: true) catch e { panic("{e}") })
    merge = start_command("merge s")
    wait(1s)
    restore()
    _ = take reader
    wait_for_segment()
    merge.signal(:stop)
    _ = output("correct s p1 1 8 fair 13")
    expect output("search s harvest fair") == "200\tp1\tline 1\n"
    merge.signal(:cont)
    expect merge.wait_for_exit(1m) == 0
    expect output("search s harvest fair") == "200\tp1\tline 1\n"
  })
}
