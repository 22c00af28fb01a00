# Notes

## Open questions about the spec
- **May a phrase change paths?** Here it may, wherever one word ends at the very position where the
  next starts. So the reader can offer two guesses for one word without repeating the whole line.
  The other reading of "one connected reading" would keep a phrase inside one given path.
- **May a phrase run on into the next line?** Here it may not, since the spec's paths go "through
  each line", and nothing says which line follows which in a page of columns. To search across line
  ends, give a whole paragraph as one line.
- **How is a reading scored?** Here a path's score, from 0 to 100, goes to each of its words, a
  corrected word scores 100, and a match scores the sum of its words.
- **May a page be scanned again?** Here a page that's already in the store is refused, since a new
  scan's positions wouldn't fit the corrections that were made to the old one. So if a scan file
  was cut short and still parses, its last page can never be completed.
- **May a volunteer add a line that the reader missed?** Here only up to the page's last scanned
  line, which catches mistyped numbers, but means that a page that was read as blank stays blank.
- **Which spellings are one word?** Here signs around a word go with its punctuation, so "£5" finds
  "5%". Whatever is inside a word stays, so "fair" doesn't find "fair—Saturday", "harvest" doesn't
  find it with a soft hyphen, and "M'Donald" doesn't find "M‘Donald". A word that's all punctuation
  is kept whole, so "&" doesn't find "&,". Terms are saved, so any other rule needs a way to keep
  rule 7.
- **Should a change check the whole store first?** Here `add`, `correct`, `erase` and a merge with
  nothing to fold read no term lists, so they succeed even if one is damaged, and restoring a backup
  then loses their work. Checking would take a correction from 0.01 s to 0.2 s on a century.
- **Should `check` report files that the manifest doesn't list?** Here they're taken for what a
  crash left. So if just an older manifest is put back, the store is called sound, and what was
  added since is removed or written over.
- **Will several machines or accounts share a store?** Here the lock is on the folder, which on a
  network drive may keep out only the same machine's commands. Files get the permissions of whoever
  makes them, so several accounts need a umask that lets them write each other's.

## Rules that must always hold
1. A phrase matches only along one connected reading. Two rival guesses for the same spot never
   count as neighbors.
2. Every page that has such a reading is found, and is ranked by its best one.
3. A correction hides every guess that it overlaps, and no other. That includes the words of earlier
   corrections.
4. Merging never changes a search's pages or their scores.
5. Once I'm told that a scan or a correction is saved, it's never lost. A crash, a full disk or
   another volunteer's command leaves each change whole or absent.
6. A damaged file is reported. It never gives a wrong answer, and is never merged into a new file.
7. A store that an earlier build wrote still opens, and its words are still found.

## Other rules
- Pages with equal scores are listed in the order of their names, and a page's best line is the first
  that has its best score. A search that finds nothing prints nothing, and exits with 0.
- A word that's on several paths at the same span counts once, with the best of their scores.
- A guess that a correction overlaps only in part is hidden whole. It stays hidden even if that
  correction is itself corrected, and there's no undo.
- A correction may name any line up to the page's last, even one that the scan skipped.
- Accents count, so "fête" isn't "fete". A curly apostrophe equals a straight one, and a word that's
  all punctuation, such as "&", is a word. `show` prints words in the form that they're indexed in.
- A page's name has to be given exactly as it was in the scan file.
- A scan file with any mistake adds nothing, and the first mistake is reported with its row.
- A scan file's rows end with LF or CR LF. A CR by itself ends no row, not even a comment.
- A command that's killed or exits with 3 may still have made its whole change. It's safe to run it
  again, though `add` is then refused. Until then a power cut may undo it, even if `show` lists it.
- A command waits for its turn without limit. One that's suspended holds up every change, and the
  searches that queue behind those.
- A folder that has a segment or a log, and no manifest, is reported as missing that file, with exit
  code 3. `init` won't write over it.
- In a store's folder, the names from `segment-1` up to the next segment's are the store's own. A
  merge removes the unused files among them, and half-saved ones. It removes no folder.
