# Notes

## Open questions about the spec
There are none.

## Rules that must always hold
1. A phrase matches only along one connected reading, also inside guesses with dashes. The words of
   rival guesses for the same spot never count as neighbors. A phrase or a joined word passes between
   lines only from a visible guess at the very end of one to a visible guess at the very start of the
   next, on the same page. It never skips a word or a gap.
2. Every page that has such a reading is found, and is ranked by its best one.
3. A correction hides every guess that it overlaps, and no other. That includes the words of earlier
   corrections.
4. A merge changes no search's pages, scores or lines, and no correction from accepted to refused or
   back. It moves no line's start or end, and nothing shortens a line.
5. Once a scan or a correction is reported as saved, it's never lost. No other command loses it or
   damages its store, even one that began before a restore or that works on a copy. A crash, a full
   disk or another volunteer's command leaves each change whole or absent.
6. A damaged file is reported. It never gives a wrong answer, and is never merged into a new file.
7. A store that an earlier build wrote still opens, and every page that a search of it found is
   still found, with at least the score that it had. The one exception is a word that was joined
   across a mark that begins a guess, as below.
8. An accent is ignored, and its letter never is. So two phrases that differ only in their accents
   get the same pages, scores and lines, and "fête" finds neither "fate" nor "fte".
9. A search that begins while a change is waiting its turn answers after that change.

## Other rules

### Words
- A curly apostrophe equals a straight one. Apart from that, accents and dashes, whatever is inside
  a word counts, so "M'Donald" doesn't find "M‘Donald". `show` prints words as they're saved, in lower
  case and without the punctuation around them.
- A word that's all punctuation is kept whole and is never broken, so "&" finds neither "&," nor "&-".
  A dash by itself is such a word, so "fair on" and "fair — on" don't find each other. But between
  dashes such a piece is dropped, so "fair—&—on" is "fair on".
- Signs count as punctuation, so "20°-" isn't broken. The exceptions are 14 rare ones (U+2ADC and some
  musical notes) that Unicode normalizes to a sign and a mark, which aren't ignored beside a dash.
- "har" finds a guess that was printed as "har", a soft hyphen and a full stop, since that has the term
  that earlier builds saved for a closing soft hyphen. It isn't broken, so "harvest" doesn't find it.
- Case is ignored before accents are, so "İ" is "i", and the Greek iota subscript (U+0345) is the
  letter "ι". A mark counts if it's on a digit, a sign or a letter such as "ø", or if it begins a guess.
  So "q-" and a second half that begins with a circumflex are each found, but not by the whole word.

### Scans, searches and corrections
- A scan file's rows end with LF or CR LF. A CR by itself ends no row, not even a comment. A file with
  any mistake adds nothing, and the first mistake is reported with its row.
- A word that's on several paths at the same span counts once, with the best of their scores. "har-"
  and "har" are two guesses.
- A page's name has to be given exactly as it was in the scan file.
- Of a page's readings with the best score, the one given begins on the earliest line, and then ends
  on the earliest.
- An erasure never lengthens a line, however far it reaches. A line that has never had a guess has no
  start or end, and `show` leaves it out.
- `correct` and `erase` may name a line that the scan skipped. A line that `correct` added stays the
  page's own, even if its words are erased. A refusal gives the page's last line, or 0 if it has none.

### Turns and files
- A command that's killed or exits with 3 may still have made its whole change. It's safe to run it
  again, though `add` is then refused. Until then a power cut may undo it, even if `show` lists it.
- A command waits for its turn without limit. One that's suspended in its turn holds up every change,
  and a waiting change holds up every new `search`, `show` and `check`. Changes that are waiting
  together go in any order.
- `add` opens the store once it has read the scan file. If a command's folder is removed after it has
  opened it, it may exit with 3.
- A store's path may be a symbolic link, but none of its files may. That's reported with exit code 3.
- A folder that has a segment or a log, and no manifest, is reported as missing that file, with exit
  code 3. `init` won't write over it.
- In a store's folder, the names from `segment-1` up to the next segment's are the store's own. Those
  that the manifest doesn't list are taken for what a crash left, as are half-saved files. `check`
  doesn't report them, and a merge removes them unless they're folders. So if just an older manifest
  is put back, what was added since is removed or written over.
- `add`, `correct`, `erase` and a merge with nothing to fold or bring up to date read no term lists, so
  they succeed even if one is damaged.
- Files get the permissions of whoever makes them, so several accounts need a umask that lets them
  write each other's.
