// The command that drives a store. README.md describes it.
import cli
import io
import system
import unicode
import ./arguments { Argument }
import ./extents { Extent }
import ./locks
import ./manifests { Manifest }
import ./overlay_log
import ./phrases { Hit }
import ./postings { LineNumber }
import ./scans
import ./searches { Query }
import ./segments
import ./spellings
import ./store { has_met_no_damage }
import ./word_paths { BadPath }
import ./words { Position }

// Searches scanned pages through every reading of their words.
type Command =
  | init(store: cli.File)  // make an empty store
  | add(store: cli.File, scans: cli.FileOrDash)  // add the pages in a scan file
  | search(store: cli.File, phrase: Words, Search)  // list the pages that have a phrase, best first
  | show(store: cli.File, page: Argument)  // list the guesses on a page, with their positions
  // replace part of a line, or add the next, with a path such as: 4 harvest 12 fair 17
  | correct(store: cli.File, page: Argument, line: LineNumber, path: Words)
  // hide the guesses in part of a line
  | erase(store: cli.File, page: Argument, line: LineNumber, start: Position, end: Position)
  | merge(store: cli.File)  // fold the segments and corrections into one segment
  | check(store: cli.File)  // look for damage, and count what the store holds

type Words = List<Argument> where it.size > 0

data Search {
  same_line: Bool,  // cross no line's end, as for tables and lists
}

Command is cli.Cli
Search is cli.Cli

const exit_refused = 1
const exit_storage_failed = 3

// These are the only calls that reach a file, so the rules below cover any command that's added.
// None takes a path below a store's folder. None changes a file in place either, since a copy of
// the store may share it by a hard link.
claim never uses files except [
  read_scans,
  io.Folder.open_to_read,
  io.Folder.open_to_edit,
  io.Folder.open_or_create,
  io.Folder.exists,
  io.Folder.list,
  io.Folder.lock,
  io.Folder.open,
  io.Folder.open_to_write,
  io.Folder.read,
  io.Folder.remove,
  io.Folder.save,
  io.Folder.save_with,
  io.Folder.stat,
  io.Folder.sync,
  io.File.lock,
  io.File.read_exact,
]

// Only three functions save a file, and the only other files that are made are the queue's.
claim never uses io.Folder.save except [Manifest.save, overlay_log.append]
claim never uses io.Folder.save_with except [segments.write]
claim never uses io.Folder.open_to_write except [locks.to_change]

// A store's bytes are only read through the two functions that test their checksums.
claim never uses io.Folder.read except [manifests.load]
claim never uses io.File.read_exact except [Extent.read]

// Only two functions take locks.
claim never uses io.Folder.lock except [locks.to_read, locks.to_change]
claim never uses io.File.lock except [locks.to_read, locks.to_change]

// A file is opened or asked about only to read it, to see that it's there, or to queue.
claim never uses io.Folder.open except [Extent.read, locks.to_read]
claim never uses io.Folder.stat except [io.Folder.exists, locks.to_read, locks.to_change]

// A command opens just one folder, and names no other path but a scan file's. So its lock and all
// its files are in the same folder, whatever takes that one's place meanwhile.
spec fn has_opened_no_folder() -> Bool {
  io.Folder.open_to_read never called
    and io.Folder.open_to_edit never called
    and io.Folder.open_or_create never called
}

claim before io.Folder.open_to_read(_) { has_opened_no_folder() }
claim before io.Folder.open_to_edit(_) { has_opened_no_folder() }
claim before io.Folder.open_or_create(_) { has_opened_no_folder() }

spec fn has_locked_alone() -> Bool { locks.to_change returned _ and locks.to_read never called }

// Whether the manifest was read under that lock, and then made durable.
spec fn is_ready_to_change() -> Bool {
  has_locked_alone() and manifests.load returned _ and after manifests.load(_) returned _ {
    any io.Folder.sync(_, below) returned _ { below == "" }
  }
}

claim before manifests.load(_) { locks.to_read returned _ or locks.to_change returned _ }

claim before segments.write(_, _, _, _) { is_ready_to_change() }
claim before overlay_log.append(_, _, _) { is_ready_to_change() }
claim before io.Folder.remove(_, _, _) { is_ready_to_change() }

// A command commits once, and not if any of its writes failed.
claim before Manifest.save(_, _) {
  has_locked_alone()
    and Manifest.save never called
    and segments.write never failed
    and overlay_log.append never failed
}

// Nothing is removed while a new segment is still waiting to be committed.
claim before io.Folder.remove(_, _, _) { segments.write never called or Manifest.save returned _ }

// Once a checksum has failed, nothing is committed or removed.
claim before Manifest.save(_, _) { has_met_no_damage() }
claim before io.Folder.remove(_, _, _) { has_met_no_damage() }

// A mistake in a scan file.
type BadRow { number: Int, message: Text }

fn read_scans(source: Path?) -> scans.Batch {
  claim never uses files except [files.read]

  var parser = scans.Parser(), number = 0
  io.reader_or_stdin(source).each_line(row => {
    number += 1
    parser.feed(row) catch e { fail BadRow { number, message: "{e}" } }
  })

  parser.finish()
}

fn add(store_path: Path, source: Path?) -> Text {
  batch = read_scans(source)
  page_count = batch.pages.size
  store.add(store_path, batch)
  "added {page_count.with_noun("page", "pages")}\n"
}

fn describe_lines(hit: Hit) -> Text {
  if hit.first_line == hit.last_line { return "line {hit.first_line}" }
  "lines {hit.first_line}-{hit.last_line}"
}

fn search(store_path: Path, typed: Str, same_line: Bool) -> Text {
  pages = store.search(store_path, Query { spellings: spellings.of_phrase(typed), same_line })
  pages.map(found => "{found.hit.score}\t{found.page}\t{describe_lines(found.hit)}\n").join("")
}

// The output is in the form of a scan file, with a path for each guess.
fn show(store_path: Path, page: Str) -> Text {
  var text = "page {page}\n"
  for line in store.page_lines(store_path, page) {
    span = line.span
    text.add("line {span.line}\n")
    has_both_ends = line.guesses.any(guess => guess.posting.start == span.start)
      and line.guesses.any(guess => guess.posting.end == span.end)
    if not has_both_ends { text.add("# from {span.start} to {span.end}\n") }
    for guess in line.guesses {
      posting = guess.posting
      text.add("path {posting.score} {posting.start} {guess.term} {posting.end}\n")
    }
  }

  text
}

fn check(store_path: Path) -> Text {
  summary = store.check(store_path)
  counts = [
    summary.pages.with_noun("page", "pages"),
    summary.guesses.with_noun("guess", "guesses"),
    summary.segments.with_noun("segment", "segments"),
    summary.corrections.with_noun("unmerged correction", "unmerged corrections"),
  ]
  "sound: {counts.join(", ")}\n"
}

fn correct(store_path: Path, page: Str, line: LineNumber, path_text: Str) {
  // It hides nothing beyond its own words.
  claim before store.correct(_, on_page, on_line, start, end, new_words) {
    on_page == page
      and on_line == line
      and (any word in new_words { word.start == start })
      and (any word in new_words { word.end == end })
  }

  path = word_paths.parse_path(unicode.words(path_text))
  store.correct(store_path, page, line, path[0].start, path[path.size - 1].end, path)
}

fn erase(store_path: Path, page: Str, line: LineNumber, start: Position, end: Position) {
  claim before store.correct(_, on_page, on_line, from, to, new_words) {
    on_page == page and (on_line, from, to) == (line, start, end) and new_words.is_empty()
  }

  if end <= start { fail BadPath.not_rising(start, end) }
  store.correct(store_path, page, line, start, end, [])
}

// Returns what to print. That's left until the store is unlocked, so that a pager holds nobody up.
fn run(command: Command) -> Text {
  claim if succeeds { has_met_no_damage() }

  // A request that's refused writes no file.
  claim if fails store.Refusal | BadRow | BadPath {
    Manifest.save never called
      and segments.write never called
      and overlay_log.append never called
      and io.Folder.remove never called
  }

  match command {
    :init(store_path) => store.create(store_path.path())
    :add(store_path, source) => return add(store_path.path(), source.path())
    :search(store_path, phrase, options) =>
      return search(store_path.path(), arguments.join(phrase), options.same_line)
    :show(store_path, page) => return show(store_path.path(), page.typed)
    :correct(store_path, page, line, path) =>
      correct(store_path.path(), page.typed, line, arguments.join(path))
    :erase(store_path, page, line, start, end) =>
      erase(store_path.path(), page.typed, line, start, end)
    :merge(store_path) => store.merge(store_path.path())
    :check(store_path) => return check(store_path.path())
  }

  ""
}

fn main() -> u8 {
  command = cli.read<Command>("gazette") catch e { return cli.report(e) }
  {
    output = run(command)
    io.with_stdout(print => print(output))
  } catch e {
    return match e {
      BadRow(row) =>
        io.report(exit_refused, "gazette: row {row.number}: {system.unquoted_line(row.message)}")
      BadPath(mistake) => io.report(exit_refused, "gazette: {mistake}")
      store.Refusal(refusal) => io.report(exit_refused, "gazette: {refusal}")
      extents.Damaged(damage) => io.report(exit_storage_failed, "gazette: {damage}")
      io.Error(failure) => io.report(exit_storage_failed, "gazette: {failure}")
    }
  }

  0
}
