# Notes

## Open questions about the spec
There are none.

## Rules that must always hold
1. A phrase matches only along one connected reading, also inside guesses with dashes. The words of
   rival guesses for the same spot never count as neighbors. A phrase or a joined word passes between
   lines only from a visible guess at the very end of one to a visible guess at the very start of the
   next, on the same page. It never skips a word or a gap.
2. Every page that has such a reading is found, and is ranked by its best one.
3. A correction hides every guess that it overlaps, and no other. That includes the words of earlier
   corrections.
4. A merge changes no search's pages, scores or lines, and no correction from accepted to refused or
   back. It moves no line's start or end, and nothing shortens a line.
5. Once I'm told that a scan or a correction is saved, it's never lost. No other command loses it or
   damages its store, even one that began before a restore or that works on a copy. A crash, a full
   disk or another volunteer's command leaves each change whole or absent.
6. A damaged file is reported. It never gives a wrong answer, and is never merged into a new file.
7. A store that an earlier build wrote still opens, and every page that a search of it found is
   still found, with at least the score that it had. The one exception is a word that was joined
   across a mark that begins a guess, as below.
8. Two phrases that differ only in their accents get the same pages, scores and lines.
9. Only the accent is ignored, and never its letter, so "fête" finds neither "fate" nor "fte".
10. A search that begins while a change is waiting its turn answers after that change.

## Other rules
- Pages with equal scores are listed in the order of their names. Of a page's readings with the best
  score, the one given begins on the earliest line, and then ends on the earliest. A search that finds
  nothing prints nothing, and exits with 0.
- A word that's on several paths at the same span counts once, with the best of their scores. "har-"
  and "har" are two guesses, and so are "fête" and "fete".
- An erasure never lengthens a line, however far it reaches. A line that has never had a guess has no
  start or end, and `show` leaves it out.
- Only README.md's four hyphens break a word, and not U+2011 or "=". Signs count as punctuation there
  too, so "20°-" isn't broken. Nor is a word that's all punctuation, such as "&-".
- A phrase with a word that ends in a soft hyphen is also read as earlier builds read it, with that
  hyphen as part of the word. Each page gets the better of the two (rule 7).
- "har" finds a guess that was printed as "har", a soft hyphen and a full stop, since that has the term
  that earlier builds saved for a closing soft hyphen. It isn't broken, so "harvest" doesn't find it.
- A guess that a correction overlaps only in part is hidden whole. It stays hidden even if that
  correction is itself corrected, and there's no undo.
- `correct` and `erase` may name any line up to the page's last, even one that the scan skipped.
  `correct` may also name the next, which then stays the page's own, even if its words are erased.
  Any other line is refused, with the page's present last line, which is 0 if it has none.
- An accent is any combining mark on one of a to z, once case is ignored. So "İ" is "i". Any other
  letter keeps its marks, so "ǿ" isn't "ø", and so do digits and signs.
- U+0345, the Greek iota subscript, is the letter "ι", and never an accent.
- A mark that begins a guess is on no letter, so it counts. "q-" and a second half that begins with a
  circumflex are each found, but not by the whole word.
- A curly apostrophe equals a straight one, and a word that's all punctuation, such as "&", is a
  word. `show` prints words in the form that they're saved in, which has their accents.
- Between dashes, a piece that's only punctuation is dropped, so "fair—&—on" is "fair on". A dash
  that's a whole guess is a word, so "fair on" doesn't find "fair — on", and nor does the reverse.
- It's a guess's saved term that's divided. Unicode normalizes 14 rare signs (U+2ADC and some
  musical notes) to a sign and a mark, so beside a dash those aren't ignored as other signs are.
- Apart from dashes, whatever is inside a word counts. So "harvest" doesn't find it with a soft
  hyphen, and "M'Donald" doesn't find "M‘Donald". Nor does "&" find "&,".
- A stored page can't be added again, since a new scan's positions wouldn't fit its corrections.
- A page's name has to be given exactly as it was in the scan file.
- A scan file with any mistake adds nothing, and the first mistake is reported with its row.
- A scan file's rows end with LF or CR LF. A CR by itself ends no row, not even a comment.
- A command that's killed or exits with 3 may still have made its whole change. It's safe to run it
  again, though `add` is then refused. Until then a power cut may undo it, even if `show` lists it.
- A command waits for its turn without limit. One that's suspended in its turn holds up every change,
  and a waiting change holds up every new `search`, `show` and `check`. Changes that are waiting
  together go in any order.
- A command stays with the folder that it first opened, even while it waits its turn. `add` opens it
  once it has read the scan file. If that folder is removed meanwhile, the command may exit with 3.
- A store's path may be a symbolic link, but none of its files may. That's reported with exit code 3.
- A folder that has a segment or a log, and no manifest, is reported as missing that file, with exit
  code 3. `init` won't write over it.
- In a store's folder, the names from `segment-1` up to the next segment's are the store's own. A
  merge removes the unused files among them, and half-saved ones. It removes no folder.
- A change doesn't check the whole store first. `add`, `correct`, `erase` and a merge with nothing
  to fold or bring up to date read no term lists, so they succeed even if one is damaged.
- `check` doesn't report files that the manifest doesn't list. They're taken for what a crash left,
  so if just an older manifest is put back, what was added since is removed or written over.
- Files get the permissions of whoever makes them, so several accounts need a umask that lets them
  write each other's.
