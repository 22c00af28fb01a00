# Reviews

Bugs 1 to 3 below have since been fixed, and so have the gaps about hard links and other hyphens.

## 2027-01-08, at 9d9e3ee

I found two bugs, both when a store is restored from a backup while a command is running. README.md
says that several people may use a store at once, and to restore one by replacing its whole folder.
It doesn't say to stop them first. I found no bug in matching, scoring, accents or folding.

### Bugs

Each begins in an empty folder, with this. Each happened in five runs of five.

```sh
awk 'BEGIN { for (p = 1; p <= 9600; p++) { print "page p" p
  for (l = 1; l <= 50; l++) print "line " l "\npath 90 0 w" p "x" l " 8 pair 13" } }' > big.scan
gazette init s; gazette add s big.scan; gazette correct s p1 1 0 harvest 8
cp -r s backup
until_saving() { until ls -A s | grep -q saving; do :; done; }
```

**1. A correction made after a restore is silently lost, if a merge was waiting its turn before it.**

```sh
flock -s s sleep 1 & sleep 0.2      # stands for a slow reader; a suspended `check` does the same
gazette merge s & sleep 0.2         # waits its turn
mv s old; cp -r backup s            # the restore
until_saving
gazette correct s p1 1 8 fair 13    # exits with 0
gazette search s harvest fair       # 200  p1  line 1
wait $!                             # the merge exits with 0
gazette search s harvest fair
```

- Right: the last search prints "200 p1 line 1" again. A merge never changes a search (SPEC.md), and
  a correction that was saved is never lost (NOTES.md, rule 5).
- Seen: it prints nothing, and `check` says "sound". The correction is in neither `s` nor `old`.
  Without the restore, it's kept.

**2. An `add` or a `merge` that's under way ruins the restored store, and reports success.**

```sh
sed 's/^page p/page q/' big.scan | gazette add s - &
until_saving; mv s old; mv backup s; wait $!
gazette search s harvest
```

- Right: the search prints "100 p1 line 1". The `add` is either whole in one of the folders, or absent
  and reported as failed (rule 5).
- Seen: `add` prints "added 9,600 pages" and exits with 0, but neither store has them. `search` and
  `check` of `s` exit with 3: `"s/segment-2": no such file or folder`.
- A `merge` also deletes the restored data. It exits with 0, and leaves nothing in `s` but `manifest`,
  so a backup that was moved into place is gone. On a century, that came of 29 of 42 swaps, spread
  evenly over the merge's run.

### Gaps, for the owner to decide

I saw each of these, and count none as a bug. README.md or NOTES.md names all but the last.

- A scan file that begins with a comment, and whose rows end with CR alone, gives "added 0 pages" and
  exit code 0.
- A line that ends in "har" and a soft hyphen, "‐" or "¬" isn't joined to "vest". A text reader that
  writes one of those would have all its broken words missed.
- "fair on" misses "fair — on", "M'Donald" misses "M‘Donald", and "5%" finds "£5".
- A correction that starts one position too early hides the word before it, with no warning or undo.
- U+0345 is the one mark of 2,408 that isn't ignored on a to z, though the ticket says "any". And a word
  broken between "q" and its circumflex is no longer found. Neither is likely in a newsletter.
- Where an early build erased a line's last word and merged, a phrase now runs over that gap.
- `correct` succeeds beside a damaged block, so the restore that follows loses the correction.
- With just an older manifest put back, `check` says "sound", and `merge` deletes the newer work.
- A file of one's own in the store, named as the next segment will be, is written over by `add`.
- A copy made of hard links (`cp -al`) shares the store's log. After one more correction in each, the
  original's log is reported as damaged, and its last correction is lost.

### What else I tried, and found sound

- 57,600 random searches, against a model of my own, through additions, corrections, erasures and
  merges. They mixed accents, dashes, broken words, ties and `--same-line`. Half of the 300 stores
  were begun by the build before accents, and none lost a page or a score.
- 1,000 searches of stores from two still earlier builds, merged and not.
- Every mark of Unicode 14 inside a word, at its end and in both halves, and every letter and digit
  against a to z.
- Each file of a small store, cut short and changed at every byte.
- 1,500 commands, eight at a time, with merges killed among them.
- The highest line and position, a byte-order mark, the same scan twice, `show` piped into `add`, a
  store or a scan behind a link, and a store inside another.
- A century of word-like text in narrow columns, with 6 million guesses. `add` took 4.5 s, and a search
  0.1 to 0.4 s for up to 70 words, or 1.1 s for 3,000.

## 2027-01-08, a second look, at f6efc24

I looked where the review above didn't, and found one small bug, in how commands take turns. It loses
no data. The code hasn't changed since that review, so its two bugs are still open.

### Bug

**3. A new search overtakes a waiting correction, if another search was already waiting.** Begin in an
empty folder.

```sh
gazette init s
printf 'page p1\nline 1\npath 90 0 harvest 8 pair 13\n' | gazette add s -
flock s sleep 0.4 & sleep 0.2; gazette merge s     # some change has had to wait before
flock s sleep 1 & sleep 0.2                        # stands for a merge that's under way
gazette search s harvest > /dev/null & sleep 0.2   # waits
gazette correct s p1 1 8 fair 13 & sleep 0.2       # waits
gazette search s harvest pair
```

- Right: the last search prints nothing, since the correction hides "pair". README.md says "Changes
  take turns, and new searches queue behind one that's waiting."
- Seen: it goes first, and prints "180 p1 line 1". That happened in 20 runs of 20, and the like in 10
  of 10 behind a real merge of a century. Without the first search, it never did in 20.
- Turns are uneven under load too. With 12 people searching a century without pause, on four cores, a
  lone volunteer's correction waited 0.9 s at most. With four volunteers, one waited 19 s.

### Gaps, for the owner to decide

I saw each of these, and count none as a bug.

- A scan file that's cut short is often accepted, and then the whole file is refused, since its page
  is "already in the store". That came of 33 of 163 cuts of README.md's example. No command removes a
  page, so the rest of the cut page has to be typed in as corrections.
- A backup that's copied during a change can be unreadable, though `cp -r` exits with 0. The first
  correction after a merge, made during the copy of a century, left it without `overlays` in five runs
  of five. A merge did the like in 2 of 70. README.md says to check the store before a backup, but
  doesn't say to check the copy or to stop changes.
- A mistyped end, as in `0 church 80` for `0 church 8`, lengthens the line for good. Correcting it
  again with 8 leaves phrases stopped at that line's end. A stray "." that scores 5, just past the last
  word, stops them too.
- "Lieut.-Col." is found on one line, but not where it's printed as "Lieut.-" and "Col.". The same goes
  for "ladies'-maid" and "£5-£10".
- "1914-18" misses "1914–18", and the reverse. "fair" misses "fair…on" and "fair―on" (U+2015).
- A merge undoes a `chmod` of the store's data, so files at 600 became a segment at 644.
- With more rivals, a long phrase takes over a second in a merged century. About 70 words took 1.2 s
  with 14 million guesses, and 1.9 s with 22 million. Phrases of up to 7 words took under 0.6 s.

### What else I tried, and found sound

- About 7,000 runs of the built program's eight commands, each with one system call failed (EIO, ENOSPC,
  EINTR, ENOENT or EACCES) or met by Ctrl-C or a kill. Every change was whole or absent, none wrongly
  reported success, and each absent one could be made again.
- 20 odd paths for a store, such as one that isn't UTF-8 or has ".." after a link. Scans from pipes,
  closed or full standard streams, words that look like options, and a store's own files moved behind
  links, which is refused.
- 6,000 garbled scan files. None caused a panic, and a refused one added nothing.
- 2,500 odd words and page names, which gave the same answers scanned, corrected and merged.
- A century added a page at a time, in 9,600 segments (0.05 s for a late `add`, 0.8 s for a search and
  7 s for the merge), 12,000 unmerged corrections, a century of weekly issues, and a line with 300,000
  guesses.
