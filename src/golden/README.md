`store-1` was written by the build of commit 6341778, and stands for the stores that people already
have. Never write it again to make a test pass. If the format gains something, add another store.

It was made by these commands:

```sh
gazette init store-1
gazette add store-1 - <<'END'
page 1923-09 p1
line 1
path 90 0 The 4 harvest 12 pair 17
path 40 4 harv 8 est 12
line 4
path 70 0 Tickets 8 £5 11 or 14 2/6 18 at 21 St. 25 Mary’s 32 Fête! 38
END
gazette correct store-1 '1923-09 p1' 1 12 fair 17
gazette merge store-1
gazette add store-1 type-case.scan
gazette add store-1 - <<'END'
page 1923-10 p1
line 2
path 80 0 Harvest 8 Fair, 14 Saturday 22 next 27
END
gazette correct store-1 '1923-10 p1' 2 14 Sunday 22
gazette erase store-1 '1923-09 p1' 1 0 4
```

`store-2` has guesses with dashes, and was written by the build of commit a245a78, which didn't
divide them. `store-3` has the same guesses, and was written by the first build whose directories
list the words that dashes join. The filler puts those words in another block than their guesses.

```sh
gazette init $STORE
{
  cat <<'END'
page p1
line 1
path 90 0 HARVEST 8 FAIR.—On 17 Saturday 26
path 60 8 PAIR.—In 17
line 2
path 70 0 Annual--whist–“drive” 20 tonight 28
line 3
path 50 0 Bazaar—postponed 17
page filler
line 1
END
  for i in $(seq 1025); do echo "path 1 $i m $((i + 1))"; done
} | gazette add $STORE -
gazette correct $STORE p1 3 7 Tea—Thursday 17
```

`store-4` has nothing to fold, and was written by the build of commit 38b420a, which kept no line
ends or closing hyphens. `store-5` was made in the same way, by the first build that kept them.

```sh
gazette init $STORE
gazette add $STORE columns.scan
gazette erase $STORE p1 3 9 15
gazette merge $STORE
```

`store-6` has accents and nothing to fold, and was written by the build of commit 13ab3cd, in which
accents counted. `store-7` was made in the same way, by the first build that ignored them. The filler
puts "fête" in another block than "fete".

```sh
gazette init $STORE
{
  cat accents.scan
  printf 'page filler\nline 1\n'
  for i in $(seq 1025); do echo "path 1 $i fetes $((i + 1))"; done
} | gazette add $STORE -
```

`store-8` has words that end in soft hyphens, and was written by the build of commit 32e3564, in which
only "-" broke a word. The filler puts "har" with its soft hyphen in another block than "har" would
be in.

```sh
gazette init store-8
{
  cat soft-hyphens.scan
  printf 'page filler\nline 1\n'
  for i in $(seq 1025); do echo "path 1 $i hard $((i + 1))"; done
} | gazette add store-8 -
gazette correct store-8 p1 7 0 "$(printf 'to\302\255')" 3
```
