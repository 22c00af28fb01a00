# gazette

Searches scanned newsletters when the text reader wasn't sure what they say. It indexes every
reading that the reader offered, matches phrases along connected guesses, and lays volunteers'
corrections on top. A store is a folder of files.

Build it with `stet build -o gazette`.

## An example

```sh
cat > september.scan <<'END'
page 1923-09-p1
line 1
path 90 0 The 4 harvest 12 pair 17
path 55 12 fair 17
path 40 4 harv 8 est 12
page 1923-09-p2
line 3
path 80 0 Harvest 8 Fair, 14 Saturday 22
END

./gazette init archive
./gazette add archive september.scan
./gazette search archive harvest fair   # 160 for p2, then 145 for p1
./gazette search archive pair fair      # nothing: those are rivals for one spot

./gazette correct archive 1923-09-p1 1 12 fair 17
./gazette search archive harvest fair   # 190 for p1, then 160 for p2
./gazette search archive pair           # nothing: the correction hides it

./gazette merge archive
./gazette search archive harvest fair   # the same as before the merge
```

## Scan files

A scan file is UTF-8 text. Blank rows, and rows that begin with `#`, are skipped.

- `page NAME` begins a page. Its name is the rest of the row, and has to be new to the store.
- `line N` begins a line. A page's line numbers rise from 1, and may skip.
- `path SCORE POSITION WORD POSITION …` is one reading of all or part of the line. Its score is from
  0 to 100. Positions are rising whole numbers in any unit, such as columns or pixels.

Two guesses are connected if one ends at the very position where the other starts, on the same line,
whichever paths they came from. A match scores the sum of its words' scores, and a page gets the
score of its best match. Case, and the punctuation around a word, are ignored.

## Commands

| Command | What it does |
|-|-|
| `init STORE` | Makes a store in a new or empty folder. |
| `add STORE SCANS` | Seals a scan file's pages into a new segment. `-` reads standard input. |
| `search STORE PHRASE...` | Prints each page's score, name and best line, with tabs between, best first. |
| `show STORE PAGE` | Lists the guesses that can match on a page, with their positions. |
| `correct STORE PAGE LINE PATH...` | Hides every guess that the path overlaps, and adds its words, which score 100. |
| `erase STORE PAGE LINE START END` | Hides every guess that overlaps that span, and leaves a gap. |
| `merge STORE` | Folds the segments and corrections into one segment, and removes the old files. |
| `check STORE` | Reads the whole store to look for damage, and counts what it holds. |

For a correction to connect with its neighbors, start and end it at their positions, which `show`
lists. To drop a stray word and join those around it, correct a neighbor so that it covers both. Put
`--` before the words if one begins with a dash.

Several people may use a store at once, and changes take turns. The exit code is 1 if a request is
refused, 2 for a wrong command line, and 3 if a file is damaged or can't be read or written.

## The files

- `segment-N` has sealed term lists in blocks, and a directory of the blocks and pages.
- `overlays` has the corrections since the last merge, in the order that they were appended.
- `manifest` lists the segments and the log's length. Replacing it commits a change.

All of them are covered by checksums. A century of monthly issues (9,600 pages, 6 million guesses)
takes about 80 MB. Adding it took under 3 s, merging it 0.6 s, and a search at most 0.1 s.

## What's proved, and what's tested

These are proved, of term lists and corrections that are in memory:

- Each page that a search finds has a connected reading of the phrase with the score and line that
  are given. No page with a reading is missed, and none has a better reading. Two guesses that
  overlap never make a match for a pair of words.
- Once corrections are applied, a term has exactly its sealed guesses that no correction overlaps,
  and the corrections' own words that no later one overlaps.
- Folding the corrections into a term's list and then dropping them leaves the same guesses, and the
  order of a list changes no page, score or line.

The rest is only tested:

- Parsing, the order of the results, reading and writing the files, and a merge's gathering of every
  list. The whole program is compared with a slow model through random additions, corrections and
  merges, and with another on the century above.
- That a change is whole or absent, and lasts once it has succeeded. Kills, power cuts, failing
  disks and pairs of commands at once are simulated.
- That damage is reported. Checksums are checked on every read, so a search notices only damage in
  what it reads, whereas `check` reads everything.
