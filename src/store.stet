// A store is a folder of segments, a log of corrections, and a manifest. Each public function here
// is one whole operation, which holds the folder's lock from start to end.
//
// An operation opens the folder once, and reaches every file through that. A restore may put
// another folder at the same path at any moment, and the lock wouldn't cover that one.
import file_trees
import io
import ./batches
import ./extents { Extent }
import ./lines
import ./locks
import ./manifests { Manifest, SegmentEntry }
import ./merges { Merge }
import ./overlay_log
import ./overlays { Correction }
import ./postings { LineNumber, PageId, Posting, Span }
import ./scans { Batch, Page }
import ./searches { Found, Query }
import ./segments { Files, Saved, Segment }
import ./snapshots { Snapshot }
import ./words { Position, Word }

// A request that was turned down, and changed nothing.
pub type Refusal =
  | not_empty(Text)
  | not_a_store(Text)
  | page_exists(Text)
  | no_such_page(Text)
  | no_such_line(Page)
  | empty_phrase

pub Refusal is Shown {
  fn text(self) -> LogLine {
    match self {
      :not_empty(path) => "{path} isn't empty"
      :not_a_store(path) => "{path} isn't a store; make one with init"
      :page_exists(name) => "page {name} is already in the store"
      :no_such_page(name) => "there's no page {name}"
      :no_such_line(page) => "page {page.name} ends at line {page.line_count}"
      :empty_phrase => "the phrase has no words"
    }
  }
}

type Store { lock: io.Lock, manifest: Manifest, snapshot: Snapshot }

pub spec fn has_met_no_damage() -> Bool { Extent.read never failed and manifests.load never failed }

// A store that has lost its manifest is still one, and opening it reports the loss.
fn is_store(folder: io.Folder) -> Bool {
  folder.exists(manifests.file_name)
    or folder.list().any(entry => entry.stat.kind is :file and manifests.is_data_name(entry.name))
}

fn find(path: Path, open_folder: fn(Path) -> io.Folder fails io.Error) -> io.Folder {
  folder = open_folder(path) catch io.Error { reason: :missing | :not_folder, .. } {
    fail Refusal.not_a_store("{path}")
  }

  if not is_store(folder) { fail Refusal.not_a_store("{path}") }
  folder
}

fn sealed_pages(sources: [Segment]) -> List<Page> {
  sources.flat_map(segment => copy segment.pages)
}

fn open(folder: io.Folder, take_lock: fn(io.Folder) -> io.Lock fails io.Error) -> Store {
  claim if succeeds {
    snapshot = result.snapshot
    lines.are_extended(snapshot.pages, sealed_pages(snapshot.segments), snapshot.corrections)
  }

  lock = take_lock(folder)
  manifest = manifests.load(folder)
  opened = manifest.segments.map(
    entry => segments.open(folder, manifests.segment_name(entry.number), entry.directory)
  )
  corrections = overlay_log.read(folder, manifest.log)
  pages = lines.extended(sealed_pages(opened), corrections)
  Store { lock, manifest, snapshot: Snapshot { segments: opened, pages, corrections } }
}

fn open_to_read(folder: io.Folder) -> Store { open(folder, locks.to_read) }

fn open_to_change(folder: io.Folder) -> Store {
  store = open(folder, locks.to_change)

  // A run that was killed may have left a manifest that's visible but not yet durable. Nothing may
  // be refused or removed on its word until it is.
  folder.sync()
  store
}

// Where to write a new segment, which isn't part of the store until a manifest lists it.
fn Store.next_segment_name(self) -> Text { manifests.segment_name(@manifest.next_segment_number()) }

// Whether `entry` lists the segment that was saved as `name`, under a number that wasn't in use.
spec fn Store.is_new_entry(self, entry: SegmentEntry, name: Str, saved: Saved) -> Bool {
  entry.directory == saved.directory
    and name == manifests.segment_name(entry.number)
    and every listed in @manifest.segments { listed.number != entry.number }
}

fn Store.next_entry(self, saved: Saved) -> SegmentEntry {
  SegmentEntry { number: @manifest.next_segment_number(), directory: saved.directory }
}

fn Store.page_id(self, name: Str) -> PageId {
  @snapshot.pages.find_where(page => page.name == name) else fail Refusal.no_such_page(name)
}

pub fn create(path: Path) {
  claim before io.Folder.open_or_create(opened) { opened == path }

  // An empty manifest would lose a whole store, so the folder is looked at once it's locked.
  claim before Manifest.save(_, _) {
    locks.to_change returned _ and after locks.to_change(_) returned _ {
      any io.Folder.list(_, below) returned entries {
        below == "" and every entry in entries { file_trees.is_unfinished(entry.name) }
      }
    }
  }

  folder = io.Folder.open_or_create(path)
  _lock = locks.to_change(folder)
  if not folder.list().all(entry => file_trees.is_unfinished(entry.name)) {
    fail Refusal.not_empty("{path}")
  }

  Manifest {}.save(folder)
}

// Seals a batch of new pages into a segment.
pub fn add(path: Path, take batch: Batch) {
  claim before io.Folder.open_to_edit(opened) { opened == path }

  // The new manifest keeps all that the old one had, and gains a segment of just the batch, whose
  // pages are all new and are numbered after the store's.
  claim before Manifest.save(manifest, _) {
    any open_to_change(_) returned store {
      any batches.write(_, name, _, _) returned saved {
        manifest.log == store.manifest.log
          and manifest.segments.size == store.manifest.segments.size + 1
          and store.manifest.segments.is_prefix_of(manifest.segments)
          and store.is_new_entry(manifest.segments[manifest.segments.size - 1], name, saved)
          and saved.pages == batch.pages
          and batches.is_sealed_in(saved.contents.lists, batch.lists, store.snapshot.pages.size)
          and saved.contents.lines is some(sealed)
          and batches.are_renumbered(sealed, batch.lines, store.snapshot.pages.size)
          and every page in batch.pages, known in store.snapshot.pages { page.name != known.name }
      }
    }
  }

  claim if succeeds { batch.pages.is_empty() or Manifest.save returned _ }

  folder = find(path, io.Folder.open_to_edit)
  var store = open_to_change(folder)
  known = Set.of(store.snapshot.pages.map(page => page.name))
  if batch.pages.first_where(page => known.has(page.name)) is some(page) {
    fail Refusal.page_exists(page.name)
  }

  if batch.pages.is_empty() { return }

  saved = batches.write(folder, store.next_segment_name(), batch, store.snapshot.pages.size)
  store.manifest.segments.push(store.next_entry(saved))
  store.manifest.save(folder)
}

// Replaces whatever overlaps `start` up to `end` of a line with `new_words`, which lie within that.
pub fn correct(
  path: Path,
  page_name: Str,
  line: LineNumber,
  start: Position,
  end: Position,
  new_words: [Word],
) {
  require start < end

  claim before io.Folder.open_to_edit(opened) { opened == path }

  // The new manifest has the same segments, and a log that has gained just this correction.
  claim before Manifest.save(manifest, _) {
    any open_to_change(_) returned store {
      any overlay_log.append(_, committed, correction) returned log {
        span = correction.span
        manifest == Manifest { segments: store.manifest.segments, log }
          and committed == store.manifest.log
          and store.snapshot.pages.get(span.page)?.name == page_name
          and (span.line, span.start, span.end) == (line, start, end)
          and correction.words == new_words
      }
    }
  }

  claim if succeeds { Manifest.save returned _ }
  claim if succeeds { has_met_no_damage() }

  // A page never gains more than one line, and gains none by an erasure.
  claim before overlay_log.append(_, _, correction) {
    any open_to_change(_) returned store {
      store.snapshot.pages.get(correction.span.page) is some(page)
        and correction.span.line <= page.line_count + min(correction.words.size, 1)
    }
  }

  // No other line is refused, and a refusal gives the page as it stands.
  claim if fails Refusal.no_such_line(page) {
    page.name == page_name
      and line > page.line_count + min(new_words.size, 1)
      and any open_to_change(_) returned store { store.snapshot.pages.has(page) }
  }

  folder = find(path, io.Folder.open_to_edit)
  var store = open_to_change(folder)
  page = store.page_id(page_name)
  if not lines.may_correct(store.snapshot.pages[page], line, new_words) {
    fail Refusal.no_such_line(store.snapshot.pages[page])
  }

  correction = Correction { span: Span { page, line, start, end }, words: new_words }
  store.manifest.log = overlay_log.append(folder, store.manifest.log, correction)
  store.manifest.save(folder)
}

// Returns the pages that have these words in a row, best first. Ties are in the order of their
// names.
pub fn search(path: Path, query: Query) -> List<Found> {
  claim before io.Folder.open_to_read(opened) { opened == path }
  claim never uses files except [files.read, locks.to_read]
  claim if succeeds { has_met_no_damage() }
  claim if succeeds {
    any open_to_read(_) returned store {
      every files: Files {
        if store.snapshot.is_read_from(files) {
          searches.is_answer(result, store.snapshot, files, query)
        }
      }
    }
  }

  if query.spellings.any(phrase => phrase.is_empty()) { fail Refusal.empty_phrase }

  folder = find(path, io.Folder.open_to_read)
  store = open_to_read(folder)
  searches.search(store.snapshot, query)
}

pub data Guess { term: Text, posting: Posting }

// `guesses` are those that a search can match, in reading order, with rivals best first.
pub data Line { span: Span, guesses: List<Guess> = [] }

// Returns each of a page's lines that has ever had a guess, in order. Pages have no index of their
// own, so this reads all of the page's segment.
pub fn page_lines(path: Path, page_name: Str) -> List<Line> {
  claim never uses files except [files.read, locks.to_read]
  claim if succeeds { has_met_no_damage() }

  folder = find(path, io.Folder.open_to_read)
  var store = open_to_read(folder)
  page = store.page_id(page_name)
  store.snapshot.narrow_to(page)

  spans = lines.read_page_bounds(store.snapshot, page)
  var found = Map.of(spans, span => (span.line, Line { span })), lists = Merge(store.snapshot)
  while lists.next() is some(list) {
    for posting in list.postings {
      if posting.page != page { continue }
      edit line = found.get(posting.line) else panic("a line with a guess has a start and an end")
      line.guesses.push(Guess { term: list.term, posting })
    }
  }

  found.map((_, line) => Line {
    span: line.span,
    guesses: line.guesses.sorted_by(
      guess => (guess.posting.start, -guess.posting.score, guess.posting.end)
    ),
  })
}

pub data Summary { pages: Int, guesses: Int, segments: Int, corrections: Int }

// Reads everything in the store, so it fails if any of that is damaged.
pub fn check(path: Path) -> Summary {
  claim never uses files except [files.read, locks.to_read]
  claim if succeeds { has_met_no_damage() }

  folder = find(path, io.Folder.open_to_read)
  store = open_to_read(folder)
  var lists = Merge(store.snapshot), guess_count = 0
  while lists.next() is some(list) { guess_count += list.postings.size }
  for segment in store.snapshot.segments {
    _ = segment.read_lines()
    _ = segment.read_halves()
  }

  Summary {
    pages: store.snapshot.pages.size,
    guesses: guess_count,
    segments: store.snapshot.segments.size,
    corrections: store.snapshot.corrections.size,
  }
}

// Folds all the segments and corrections into one segment, which is up to date.
pub fn merge(path: Path) {
  claim before io.Folder.open_to_edit(opened) { opened == path }

  // The new manifest lists just a segment that has the store's pages, lines and visible postings.
  claim before Manifest.save(manifest, _) {
    any open_to_change(_) returned store {
      any merges.write(_, name, _) returned saved {
        manifest.segments.size == 1
          and store.is_new_entry(manifest.segments[0], name, saved)
          and manifest.log.size == 0
          and saved.pages == store.snapshot.pages
          and every files: Files {
            if store.snapshot.is_read_from(files) {
              merges.is_merged(saved.contents.lists, store.snapshot, files)
                and merges.keeps_lines(saved.contents, store.snapshot, files)
            }
          }
      }
    }
  }

  // What's removed is half-saved, or is unused by the manifest that's in force by then.
  claim before io.Folder.remove(_, name, _) {
    (any Manifest.save(manifest, _) returned _ { is_left_over(name, manifest) })
      or (Manifest.save never called
        and any open_to_change(_) returned store { is_left_over(name, store.manifest) })
  }

  // It's skipped only if there's nothing to fold or bring up to date.
  claim if succeeds {
    Manifest.save returned _ or every open_to_change(_) returned store {
      store.snapshot.segments.size <= 1
        and store.snapshot.corrections.is_empty()
        and every segment in store.snapshot.segments { segment.is_up_to_date() }
    }
  }

  folder = find(path, io.Folder.open_to_edit)
  var store = open_to_change(folder)
  is_up_to_date = store.snapshot.segments.all(segment => segment.is_up_to_date())
  if store.snapshot.segments.size > 1
      or not store.snapshot.corrections.is_empty()
      or not is_up_to_date {
    saved = merges.write(folder, store.next_segment_name(), store.snapshot)
    store.manifest = Manifest { segments: [store.next_entry(saved)], log: extents.empty }
    store.manifest.save(folder)
  }

  // This is done even with nothing to merge, since an earlier merge may have stopped here.
  remove_unused_files(folder, store.manifest)
}

spec fn is_left_over(name: Str, manifest: Manifest) -> Bool {
  manifest.is_unused(name) or file_trees.is_unfinished(name)
}

fn remove_unused_files(folder: io.Folder, manifest: Manifest) {
  for entry in folder.list() {
    name = entry.name
    if entry.stat.kind is :file and (manifest.is_unused(name) or file_trees.is_unfinished(name)) {
      folder.remove(name, durable: false)
    }
  }

  folder.sync()
}
