# Reviews

## 2027-01-08, at 9d9e3ee

I found two bugs, both when a store is restored from a backup while a command is running. README.md
says that several people may use a store at once, and to restore one by replacing its whole folder.
It doesn't say to stop them first. I found no bug in matching, scoring, accents or folding.

### Bugs

Each begins in an empty folder, with this. Each happened in five runs of five.

```sh
awk 'BEGIN { for (p = 1; p <= 9600; p++) { print "page p" p
  for (l = 1; l <= 50; l++) print "line " l "\npath 90 0 w" p "x" l " 8 pair 13" } }' > big.scan
gazette init s; gazette add s big.scan; gazette correct s p1 1 0 harvest 8
cp -r s backup
until_saving() { until ls -A s | grep -q saving; do :; done; }
```

**1. A correction made after a restore is silently lost, if a merge was waiting its turn before it.**

```sh
flock -s s sleep 1 & sleep 0.2      # stands for a slow reader; a suspended `check` does the same
gazette merge s & sleep 0.2         # waits its turn
mv s old; cp -r backup s            # the restore
until_saving
gazette correct s p1 1 8 fair 13    # exits with 0
gazette search s harvest fair       # 200  p1  line 1
wait $!                             # the merge exits with 0
gazette search s harvest fair
```

- Right: the last search prints "200 p1 line 1" again. A merge never changes a search (SPEC.md), and
  a correction that was saved is never lost (NOTES.md, rule 5).
- Seen: it prints nothing, and `check` says "sound". The correction is in neither `s` nor `old`.
  Without the restore, it's kept.

**2. An `add` or a `merge` that's under way ruins the restored store, and reports success.**

```sh
sed 's/^page p/page q/' big.scan | gazette add s - &
until_saving; mv s old; mv backup s; wait $!
gazette search s harvest
```

- Right: the search prints "100 p1 line 1". The `add` is either whole in one of the folders, or absent
  and reported as failed (rule 5).
- Seen: `add` prints "added 9,600 pages" and exits with 0, but neither store has them. `search` and
  `check` of `s` exit with 3: `"s/segment-2": no such file or folder`.
- A `merge` also deletes the restored data. It exits with 0, and leaves nothing in `s` but `manifest`,
  so a backup that was moved into place is gone. On a century, that came of 29 of 42 swaps, spread
  evenly over the merge's run.

### Gaps, for the owner to decide

I saw each of these, and count none as a bug. README.md or NOTES.md names all but the last.

- A scan file that begins with a comment, and whose rows end with CR alone, gives "added 0 pages" and
  exit code 0.
- A line that ends in "har" and a soft hyphen, "‐" or "¬" isn't joined to "vest". A text reader that
  writes one of those would have all its broken words missed.
- "fair on" misses "fair — on", "M'Donald" misses "M‘Donald", and "5%" finds "£5".
- A correction that starts one position too early hides the word before it, with no warning or undo.
- U+0345 is the one mark of 2,408 that isn't ignored on a to z, though the ticket says "any". And a word
  broken between "q" and its circumflex is no longer found. Neither is likely in a newsletter.
- Where an early build erased a line's last word and merged, a phrase now runs over that gap.
- `correct` succeeds beside a damaged block, so the restore that follows loses the correction.
- With just an older manifest put back, `check` says "sound", and `merge` deletes the newer work.
- A file of one's own in the store, named as the next segment will be, is written over by `add`.
- A copy made of hard links (`cp -al`) shares the store's log. After one more correction in each, the
  original's log is reported as damaged, and its last correction is lost.

### What else I tried, and found sound

- 57,600 random searches, against a model of my own, through additions, corrections, erasures and
  merges. They mixed accents, dashes, broken words, ties and `--same-line`. Half of the 300 stores
  were begun by the build before accents, and none lost a page or a score.
- 1,000 searches of stores from two still earlier builds, merged and not.
- Every mark of Unicode 14 inside a word, at its end and in both halves, and every letter and digit
  against a to z.
- Each file of a small store, cut short and changed at every byte.
- 1,500 commands, eight at a time, with merges killed among them.
- The highest line and position, a byte-order mark, the same scan twice, `show` piped into `add`, a
  store or a scan behind a link, and a store inside another.
- A century of word-like text in narrow columns, with 6 million guesses. `add` took 4.5 s, and a search
  0.1 to 0.4 s for up to 70 words, or 1.1 s for 3,000.
