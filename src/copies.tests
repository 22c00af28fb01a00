// Changes a store and its copy that was made of hard links, as by `cp -al`, on a simulated machine.
import file_details
import io
import tasks
import server/scenarios { main_host, read_file_bytes, run_command, start_command, wait, write_file }
import ./helpers { hold_store, output, with_corrected_page }

fn link_copy(from: Str, to: Str) {
  main_host().run_function(() => {
    {
      io.make_folders("./{to}")
      for name in io.list_names("./{from}") {
        file_details.make_hard_link("./{from}/{name}", "./{to}/{name}")
      }
    } catch e {
      panic("{e}")
    }
  })
}

test "a store and its linked copy each keep their own corrections" with scenarios {
  with_corrected_page(() => {
    link_copy("s", "c")
    _ = output("correct s p1 1 8 fair 13")
    _ = output("correct c p1 1 8 home 13")
    expect output("show s p1") == "page p1\nline 1\npath 100 0 harvest 8\npath 100 8 fair 13\n"
    expect output("show c p1") == "page p1\nline 1\npath 100 0 harvest 8\npath 100 8 home 13\n"
  })
}

// A change to a store, which differs with `page`.
fn some_change(page: Str) -> (Text, Text) {
  each(("add", "{page}"), ("correct", "p1 1 8 {page} 13"), ("erase", "p1 1 0 8"), ("merge", ""))
}

fn contents(store: Str) -> List<Text> {
  ["check {store}", "show {store} p1", "search {store} pair"].map(command => output(command))
}

test "a store and its linked copy end up as unlinked ones do, even if they're changed at once"
    with scenarios {
  set_time_limit(120s)
  (in_store, in_copy) = (some_change("p2"), some_change("p3"))
  with_corrected_page(() => {
    expected = [("x", in_store), ("y", in_copy)].map(((apart, (command, rest))) => {
      for name in ["manifest", "overlays", "segment-1"] {
        write_file("{apart}/{name}", read_file_bytes("s/{name}") else panic("the store has this"))
      }

      _ = output("{command} {apart} {rest}")
      contents(apart)
    })

    link_copy("s", "c")
    changes = ["{in_store.0} s {in_store.1}", "{in_copy.0} c {in_copy.1}"]
    _ = simulate(only: [], () => tasks.map(changes, change => output(change)))
    expect [contents("s"), contents("c")] == expected
  })
}

test "a change that's waiting for a store holds up no search of its linked copy" with scenarios {
  with_corrected_page(() => {
    _held = hold_store()
    _ = start_command("correct s p1 1 8 fair 13")
    wait(1s)
    link_copy("s", "c")
    expect start_command("search c pair").wait_for_exit(1s) == 0
  })
}
