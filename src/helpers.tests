// What the tests that run the real main on a simulated machine share. Their store is always s.
import io
import server/scenarios { CommandResult, main_host, run_command }
import ./main

// Runs a command that has to succeed, and returns what it printed.
pub fn output(arguments: Str, input: [u8] = []) -> Text {
  outcome = run_command(arguments, input: input)
  expect outcome.exit_code == 0 and outcome.stderr == ""
  outcome.stdout
}

pub fn refused(message: Str) -> CommandResult {
  CommandResult { exit_code: 1, stderr: "gazette: {message}\n" }
}

pub fn with_no_store(scene: fn()) { scenarios.run(main.main, autostart: false, scene) }

// Runs a scene where the store was made by adding one scan file.
pub fn with_scan(scan: Str, scene: fn()) {
  page_count = scan.lines().count(row => row.starts_with("page "))
  with_no_store(() => {
    expect output("init s") == ""
    expect output("add s -", scan) == "added {page_count.with_noun("page", "pages")}\n"
    scene()
  })
}

// Stands for a merge that's under way, or with `shared` for a slow search.
pub fn hold_store(shared: Bool = false) -> io.Lock {
  main_host().run_function(() => io.lock("s/", shared: shared) catch e { panic("{e}") })
}

// Runs a scene where the store has a page and an unmerged correction. The scan files p2 and p3 are
// ready to be added.
pub fn with_corrected_page(scene: fn()) {
  with_scan(misread_page("p1"), () => {
    for page in ["p2", "p3"] { scenarios.write_file(page, misread_page(page)) }
    _ = output("correct s p1 1 0 harvest 8")
    scene()
  })
}

fn misread_page(name: Str) -> Text { "page {name}\nline 1\npath 90 0 harvist 8 pair 13\n" }

pub fn fair_page(page: Str) -> Text {
  "page {page}\nline 1\npath 80 0 harvest 8 fair 13\npath 30 8 pair 13\n"
}

// Runs a scene where the store has two segments and one correction. The scan file three is ready to
// be added.
pub fn with_two_segments(scene: fn()) {
  with_scan(fair_page("p1"), () => {
    _ = output("add s -", fair_page("p2"))
    _ = output("correct s p2 1 0 village 8")
    scenarios.write_file("three", fair_page("p3"))
    scene()
  })
}

// What to compare, to tell whether two such stores are the same.
pub const reads: List<Text> = ["check s", "search s fair", "show s p1", "show s p2"]

// One of each kind of change to that store, and a search.
pub table Command | arguments: Str {
  add             | "add s three"
  correct         | "correct s p1 1 8 home 13"
  erase           | "erase s p1 1 7 9"
  merge           | "merge s"
  search          | "search s harvest fair"
}

const september = """
  page sep-1
  line 1
  path 90 0 The 4 harvest 12 fair 17
  path 40 4 harv 8 est 12
  path 55 12 pair 17
  page sep-2
  line 3
  path 30 0 harvest 8 fair, 13 again 19
  """

pub const october = """
  page oct-1
  line 2
  path 70 0 harvest 8 fair 13
  """

// Runs a scene where the store has September's pages, and the scan file oct is ready to be added.
pub fn with_september(scene: fn()) {
  with_scan(september, () => {
    scenarios.write_file("oct", october)
    scene()
  })
}
