# Notes

## Open questions about the spec
- **May a phrase change paths?** Here it may, wherever one word ends at the very position where the
  next starts. So the reader can offer two guesses for one word without repeating the whole line.
  The other reading of "one connected reading" would keep a phrase inside one given path.
- **May a phrase run on into the next line?** Here it may not, since the spec's paths go "through
  each line", and nothing says which line follows which in a page of columns. To search across line
  ends, give a whole paragraph as one line.
- **How is a reading scored?** Here a path's score, from 0 to 100, goes to each of its words, a
  corrected word scores 100, and a match scores the sum of its words.
- **May a page be scanned again?** Here a page that's already in the store is refused, since a new
  scan's positions wouldn't fit the corrections that were made to the old one.

## Rules that must always hold
1. A phrase matches only along one connected reading. Two rival guesses for the same spot never
   count as neighbors.
2. Every page that has such a reading is found, and is ranked by its best one.
3. A correction hides every guess that it overlaps, and no other. That includes the words of earlier
   corrections.
4. Merging never changes a search's pages or their scores.
5. Once I'm told that a scan or a correction is saved, it's never lost. A crash, a full disk or
   another volunteer's command leaves each change whole or absent.
6. A damaged file is reported. It never gives a wrong answer, and is never merged into a new file.
