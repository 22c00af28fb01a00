# gazette

Gazette searches scanned newsletters when the text reader wasn't sure what they say. It was written
for a village historical society, whose reader often offers several guesses for a word, or for where
one word ends and the next begins. Gazette keeps every guess, finds a phrase through any guesses that
follow one another, and ranks the pages by how sure the reader was. Volunteers can correct a word,
and their correction then takes the place of the guesses. All of this is kept in a folder, which is
called a *store*.

## Try it

Build the program with `stet build -o gazette`. Then write down what the reader made of two pages,
add them to a new store, and search for a phrase.

```sh
cat > september.scan <<'END'
page 1923-09-p1
line 1
path 90 0 The 4 harvest 12 pair 17
path 55 12 fair 17
path 40 4 harv 8 est 12
page 1923-09-p2
line 3
path 80 0 Harvest 8 Fair, 14 Saturday 22
END

./gazette init archive
./gazette add archive september.scan
./gazette search archive harvest fair
```

Each `path` is one way to read a line. It has a score out of 100, and then words with their positions
around them. The search prints each page's score and name, and the line that has the phrase.

```text
added 2 pages
160	1923-09-p2	line 3
145	1923-09-p1	line 1
```

The first page scores 90 for "harvest" and only 55 for "fair", since the reader thought that "pair"
was likelier. A volunteer who has seen the page can settle that.

```sh
./gazette correct archive 1923-09-p1 1 12 fair 17
./gazette search archive harvest fair
```

A corrected word scores 100, so that page now comes first, and "pair" no longer finds it.

```text
190	1923-09-p1	line 1
160	1923-09-p2	line 3
```

## How far you can trust it

The compiler proves the main rules. A search finds just the pages that have the phrase, each with its
best score, and never takes two rival guesses for neighbors. A correction hides just the guesses that
it overlaps. A merge, which tidies the store, changes no search's answer.

Reading a scan file, deciding which words count as the same, and printing the results are only
tested. So is all that depends on the disk, which includes surviving a crash, taking turns with other
people, and opening a store from an earlier build.
[What's proved, and what's tested](#whats-proved-and-whats-tested) has the details.

## Commands

| Command | What it does |
|-|-|
| `init STORE` | Makes a store in a new or empty folder. |
| `add STORE SCANS` | Adds the pages in a scan file. `-` reads standard input. |
| `search STORE [--same-line] PHRASE...` | Prints each page's score, name and best lines, with tabs between. |
| `show STORE PAGE` | Lists the guesses that can match on a page, with their positions. |
| `correct STORE PAGE LINE PATH...` | Hides every guess that the path overlaps, and adds its words, which score 100. |
| `erase STORE PAGE LINE START END` | Hides every guess that overlaps that span, and leaves a gap. |
| `merge STORE` | Folds all the additions and corrections into one file, and removes the old files. |
| `check STORE` | Reads the whole store to look for damage, and counts what it holds. |

Put `--` before a page's name or the words if one begins with a dash. They have to be UTF-8. The exit
code is 1 if a request is refused, 2 for a wrong command line, and 3 if a file is damaged, missing or
can't be read or written.

Each `add` writes a file of its own, which is called a *segment*. Searches slow down as those pile
up, so run `merge` now and then.

A store is for one machine, where several people may use it at once. Changes take turns. Searches run
side by side, but a new one queues behind every change that's waiting.

## Scan files

A scan file is UTF-8 text. Blank rows, and rows that begin with `#`, are skipped.

- `page NAME` begins a page. Its name is the rest of the row, and has to be new to the store.
- `line N` begins a line. A page's line numbers rise from 1, and may skip.
- `path SCORE POSITION WORD POSITION …` is one reading of all or part of the line. Its score is from
  0 to 100. Positions are rising whole numbers in any unit, such as columns or pixels.

**Make sure that a scan file is complete before you add it.** Nothing marks its end, so one that's
cut short may be accepted. Its last page can't then be added again, since no command removes a page.
You would have to type the rest of that page as corrections, and add the later pages from a file
that leaves out those already stored.

## How a phrase is found

Two guesses are connected if one ends at the very position where the other starts, on the same line,
whichever paths they came from. Each word has its path's score, a match scores the sum of its words'
scores, and a page gets the score of its best match. Pages are listed best first, and those that tie
are in the order of their names. A search that finds nothing prints nothing, and exits with 0.

### Case, punctuation, accents and dashes

Case is ignored, and so are the punctuation and signs around a word, so "£5" also finds "5%".

Accents are ignored too, so "fete", "fête" and "fète" each find all three, with the guess's own
score. An accent is any combining mark on one of the letters a to z, written with it or separately.
Other letters stay as they are, so "ø" isn't "o", and "й" isn't "и". `show` prints the accents that
were read, and "fête" and "fete" at one span are two guesses to it and to `check`.

A guess with dashes inside it, such as "FAIR.—On", holds several words. A dash is "—", "–" or two or
more hyphens, so "well-known" is one word. A phrase may begin or end at any of those words, and takes
them in order, each with the guess's score. Only the first connects to the guess before, and only
the last to the guess after. Phrases and corrections are divided in the same way, so "fair—on"
searches for "fair on". It's still one guess to `show` and `check`, and a correction hides it whole.

### Line ends and broken words

A line runs from the lowest to the highest position of all the guesses that it has ever had, hidden
or not. A guess that ends exactly at a line's end connects to each that starts exactly at the start
of the next-numbered line, and a match that runs over is printed as "lines 4-5". A skipped or empty
line stops a phrase, and so does the page's end. For tables and lists, `search --same-line` crosses
no line's end.

A guess is broken if the only punctuation after its last word is one "-". Where it connects to the
next line, that word and the next can also be read as one, with or without the hyphen. So "well-" and
"known" are found by "well-known" and "wellknown", with the lower of their scores, and still by "well
known". A word has two halves at most, and nothing is joined within a line.

In a scan, a correction or a phrase, a closing "¬", soft hyphen (U+00AD) or "‐" (U+2010) is read as
"-" wherever that would break the word. So `show` prints "har¬" as "har-", and the two are one guess
at one span. "har.¬" and "¬" aren't broken, and a soft hyphen inside a word still counts.

## Correcting a page

A correction hides the whole of each guess that it overlaps, however little, and there's no undo. For
it to connect with its neighbors, start and end it at their positions, which `show` lists. To drop a
stray word and join those around it, correct a neighbor so that it covers both.

**Check a correction's last position before you enter it.** A correction can lengthen a line, and
nothing shortens one. So a mistyped end, such as `0 church 80` for `0 church 8`, lengthens the line for
good. If you then correct it again with 8, no guess reaches the line's end, and phrases stop there.
Where a line's visible guesses don't reach both its start and its end, `show` gives those, as in
"# from 0 to 80". To close the gap, correct the line's last word so that it ends there.

To fill in a line that the reader missed, `correct` the one just after the page's last, which is line
1 on a blank page. That becomes its last line, so the next can then be added. A later line is refused
as a likely slip, and `erase` never adds one.

## Backups

Run `check` before you back a store up, since other commands can succeed beside damage that they
don't read. A copy may be made of hard links, as by `cp -al`, and either store can then be changed
without touching the other. One that's copied during a change may be incomplete, so `check` the copy
too.

To restore a store from a backup, replace its whole folder, as in `mv archive old; mv backup
archive`. A command that's running or waiting then works wholly on one of the two folders, and leaves
the other alone. So a change that began before the restore may end up in `old`. Copying files into a
folder that's in use isn't safe, so finish a copy under another name before you move it into place.

## What's proved, and what's tested

`stet prove` checks the proofs, and `stet test --scripts` runs the tests. Below, the *log* is the file
of corrections since the last merge, and the *manifest* is the file that lists it and the segments.

### Searches and merges

These are proved:

- A search returns each page that has a connected reading of the phrase, with the score and lines of
  its best one, and no other page. It looks in every segment, inside guesses with dashes, across
  line ends and through broken words. Pages come best first, and those that tie are in the order of
  their names.
- A phrase with a closing soft hyphen has [two spellings](#stores-from-earlier-builds), and a page
  gets its best reading of either. All that's said here of searches holds for such a phrase too.
- Two rival guesses for the same spot never count as neighbors.
- A match leaves a line only where a visible guess is at its very end, and another is at the very
  start of the next line of that page.
- With `--same-line`, no match leaves its line. Each page that's found with it is also found without
  it, with at least that score.
- For a search or a merge, a line runs from its stored start to its stored end, and further only
  where a correction's word does. If an old segment stored no ends, its guesses give them.
- A search can match exactly the stored guesses that no correction overlaps, and the corrections' own
  words that no later one overlaps.
- A merge keeps the pages, the lines' starts and ends, and exactly those guesses, in one segment with
  an empty log. So a search returns the same pages, scores and lines after it, in the same order.
- A merge is skipped only if there's nothing to fold or bring up to date. Telling whether a segment
  is up to date is only tested.
- `add` stores exactly the guesses and line ends that were parsed, never stores a page whose name the
  store already has, and keeps the other segments and the corrections.
- `correct` and `erase` add one correction, on the page and line that were named, and keep the
  segments. That of `correct` reaches no further than its words, and that of `erase` is just the span
  that was asked for.
- A page's last line is the highest that was stored or corrected. `erase` refuses just the lines after
  it, and `correct` just those after the next. A merge doesn't change which lines are refused.
- A manifest and each part of a segment decode to just what was encoded.

Those proofs leave out four things:

- They take as given how a phrase or a guess divides into words, that case and accents are ignored,
  which guesses are broken, and how a word with a closing soft hyphen may be spelled.
- They suppose that what a command means to store is what it writes, and what later commands
  read back. They suppose too that earlier builds wrote their segments properly. That a segment's
  terms are in order, as a search needs, is checked each time one is written, before it's saved.
- The order of the results, and a merge's leaving them as they were, suppose that no two pages share
  a name. Refusing a name that comes twice in one scan file is only tested.
- Apart from which lines are refused, they're about commands that succeed, so they don't
  show that a sound request is accepted.

### The steps of a change

These are proved of every command, and of every file but the queue's empty ones:

- It opens a folder at most once, and reaches its lock and all of a store's files through that, and
  never by their paths.
- It changes no file in place, but saves a new one, so it can't change a copy that shares the old.
- It locks the store's folder before it reads the manifest, and exclusively before it writes or
  removes a file. Except in `init`, it also syncs the folder between reading the manifest and any
  such change.
- `init` saves a manifest only if the folder, once locked, has nothing but what's half-saved.
- A new segment is saved under a number that the manifest didn't list, and is listed by that number.
- It saves the manifest at most once, and not if it failed to write a segment or the log. Each of
  those writes is synced before it counts as done, and a new log begins with the bytes that the
  manifest listed, going by their size and checksum.
- It removes nothing while a new segment is waiting to be committed. A merge removes only half-saved
  files, a log with no corrections left, and unlisted segments under names that the store could have
  given.
- A refused request writes and removes no file, and nor does `search`, `show` or `check`.
- Whatever it reads of a store has its checksum tested. Once a test has failed, it commits nothing,
  removes nothing and doesn't succeed.

Those are about the order of a command's steps, and not about what a disk then does. They don't say
that a lock is ever granted, or that it's held to the end, so taking turns is only tested. A
half-saved file is told by its name alone.

### Only tested

The whole program is compared with a slow model through random additions, corrections and merges, and
with another on a century of issues. Those and other tests are all that check the following:

- That scan files and phrases are parsed properly, and that results are printed properly. Parsing
  includes finding a scanned line's start and end, ignoring case and punctuation, dividing a guess at
  its dashes, and telling whether it's broken.
- That `show` and `check` list what the store holds.
- That accents don't count in a phrase or a guess, and that no letter is lost with them. Every Unicode
  character is tried after an accented letter, and both models' guesses and phrases have accents.
- That the other three hyphens are read as "-". Every Unicode character is tried at a word's end, and
  both models' scans have all four.
- That the log and each part of a file are written and found again, and that a store is opened from
  those parts.
- That a store from an earlier build still opens, and that what a search of it found is still found.
  Eight are kept in src/golden, one with about 400 letters, signs and punctuation marks.
- That a change is whole or absent, and lasts once it has succeeded. Kills, power cuts, failing
  disks and two or three commands at once are simulated.
- That a restore leaves both folders sound. One is made before each file operation of every command
  that opens a store.
- That a store and a copy made of hard links keep their own changes, even if they're made at once.
- That a change gets its turn among readers, and that a search answers after the changes that were
  waiting. Every order of four searches and corrections is tried.
- That a merge does remove the old files.
- That damage is reported. Each byte of a small manifest, log and segment is changed in turn, and
  every command that opens a store is run on a larger one with a damaged manifest, log, directory or
  block. A command notices only damage in what it reads, whereas `check` reads everything.

## Size and speed

A century of monthly issues (9,600 pages, 6 million guesses) takes about 85 MB. With a dash on every
fifth line and an accent on one guess in 20, adding it took about 4 s and merging it 0.8 s. A search
took under 0.1 s for a rare word, 0.3 s for the commonest pair, and 0.7 s or less for a phrase of 70
words. With a segment for each of the 1,200 issues those took up to twice as long, and with a dash on
every line as well, a phrase of common words took about a second.

## A store's files

You needn't know these to use a store. All their data is covered by checksums.

- `segment-N` has sealed term lists in blocks, and a directory of the blocks and pages. The
  directory also says which blocks have a word inside a guess that has dashes or accents or is
  broken. Each line's start and end are kept too, and so is a list of the broken words' first halves.
- `overlays` has the corrections since the last merge, in the order that they were appended.
- `manifest` lists the segments and the log's length. Replacing it commits a change.
- `queue-…` are empty files, one of which is locked by each change that's waiting for its turn. They
  may be deleted when no command is running, as may the `queue` that earlier builds made.

## Stores from earlier builds

A store that an earlier build wrote needs no rescan or merge before accents are ignored or phrases
cross its lines. But a guess that an earlier build stored isn't joined if it ended in "¬", a soft
hyphen or "‐". "har vest" finds it and "harvest" doesn't, even after a merge, until you correct it to
"har-".

Earlier builds took a closing soft hyphen for part of its word. So in any store, a phrase that has
one is searched for in both spellings, with "-" and as those builds read it, and each page gets its
best match of either.

Stores from before phrases crossed lines have two more limits:

- They didn't keep closing hyphens, so none of their guesses is broken, and "harvest" doesn't find
  what was printed as "har-" and "vest". A merge can't mend that. Correct "har" to "har-".
- Their lines' starts and ends come from whatever they still hold, hidden or not. If an earlier build
  merged away a line's erased last word, the line now ends at the word before.

A search reads all of an old segment, until `merge` brings the store up to date, which it does even
with nothing to fold. On that century a search took 0.4 to 0.6 s until then, and the merge took 0.8
s. For a store from before phrases crossed lines, those were 1 to 2 s and 2.5 s. Earlier builds
report this one's segments as damaged, and some don't find a correction's broken word, so don't go
back to one after a change.
