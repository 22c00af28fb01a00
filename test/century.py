#!/usr/bin/env python3
"""Runs a century of monthly newsletters through the built program, $PROGRAM.

That's 9,600 pages and about 6 million guesses. The first 90 years are added at once, and the rest
an issue at a time. Each search is compared with an answer that's worked out here, before and after
a merge, and the time that each command takes is printed.
"""
import collections
import itertools
import os
import random
import resource
import subprocess
import time

ISSUES, ISSUES_AT_ONCE = 1200, 1080
PAGES_PER_ISSUE, LINES_PER_PAGE, WORDS_PER_LINE = 8, 50, 10
PHRASES = [["w0"], ["w0", "w1"], ["w1", "w0", "w2"], ["w900"], ["w0", "mended"], ["missing"]]
PHRASES[:0] = [["w0w1"], ["w2", "w1-w0"]]  # These are only ever printed in halves.
DASH, LINES_PER_ITEM, LINES_PER_BREAK = ".—", 5, 4
HYPHENS = "-¬\u00ad\u2010"
ACCENTED, GUESSES_PER_ACCENT = ["ŵ", "ẁ", "w\u0308"], 20
WATCHED = {word for phrase in PHRASES for word in phrase}

# As in real text, a few words are very common, and most are rare.
VOCABULARY = [f"w{rank}" for rank in range(300_000)]
WEIGHTS = list(itertools.accumulate(1 / (rank + 1) for rank in range(len(VOCABULARY))))

rng = random.Random(1923)

# For each (page, line), the (start, end, word, score, before, after) of each watched word. The span
# is its guess's. The last two are the joints that it connects by, which a dash shares with no other.
model = {}

# Every line starts at 0 and ends here, unless a correction has lengthened it.
line_ends = collections.defaultdict(lambda: 100 * WORDS_PER_LINE)


def run(*arguments, scan=None, label=None):
    began = time.monotonic()
    command = [os.environ["PROGRAM"], *map(str, arguments)]
    output = subprocess.check_output(command, input=scan or "", encoding="utf-8")
    if label:
        print(f"{time.monotonic() - began:7.3f} s  {label}")
    return output


def path(page, line, start, step, guesses):
    score = rng.randrange(101)
    fields = [f"path {score} {start}"]
    for guess in guesses:
        words, before, end = guess.split(DASH), start, start + step
        for count, word in enumerate(words, 1):
            after = end if count == len(words) else object()
            if word.rstrip("-") in WATCHED:
                model.setdefault((page, line), []).append((start, end, word, score, before, after))
            before = after
        start = end
        if rng.randrange(GUESSES_PER_ACCENT) == 0:
            guess = guess.replace("w", rng.choice(ACCENTED))
        if guess.endswith("-"):
            guess = guess[:-1] + rng.choice(HYPHENS)
        fields.append(f"{guess} {end}")
    return " ".join(fields)


def issue(number):
    """Each line has a whole path, a rival for one word, and another word read as two.

    An item's first line also has two words that a dash joins, and some lines end with a broken one.
    Some guesses are printed with accents or other hyphens, which the model never sees.
    """
    rows = []
    for page in (f"{number:04}-{n}" for n in range(PAGES_PER_ISSUE)):
        rows.append(f"page {page}")
        for line in range(1, LINES_PER_PAGE + 1):
            words = rng.choices(VOCABULARY, cum_weights=WEIGHTS, k=WORDS_PER_LINE + 3)
            if line % LINES_PER_ITEM == 1:
                words[4] += DASH + rng.choices(VOCABULARY, cum_weights=WEIGHTS)[0]
            if line % LINES_PER_BREAK == 0:
                words[-1] += "-"
            rows.append(f"line {line}")
            rows.append(path(page, line, 0, 100, words[3:]))
            rows.append(path(page, line, 100 * rng.randrange(WORDS_PER_LINE), 100, words[:1]))
            rows.append(path(page, line, 100 * rng.randrange(WORDS_PER_LINE), 50, words[1:3]))
    return "\n".join(rows) + "\n"


def following(page, line, guess):
    """Returns the line and guess of each watched word that can come next."""
    after = guess[5]
    if after == line_ends[page, line]:
        line, after = line + 1, 0
    return [(line, other) for other in model.get((page, line), []) if other[4] == after]


def readings(phrase, page, line, guess):
    """Yields the score and last line of each reading that begins with this word."""
    word, score = guess[2:4]
    ways = [(score, line, guess)] if word.rstrip("-") == phrase[0] else []
    if word.endswith("-"):
        ways += [
            (min(score, other[3]), later, other)
            for later, other in following(page, line, guess)
            if later > line and phrase[0] in (word + other[2], word[:-1] + other[2])
        ]
    for gained, last_line, last in ways:
        if len(phrase) == 1:
            yield gained, last_line
            continue
        for later, other in following(page, last_line, last):
            for total, final_line in readings(phrase[1:], page, later, other):
                yield gained + total, final_line


def expected(phrase):
    best = {}
    for (page, line), guesses in model.items():
        for guess in guesses:
            for total, last in readings(phrase, page, line, guess):
                best[page] = min(best.get(page, (1,)), (-total, page, line, last))
    return "".join(
        f"{-negated}\t{page}\t" + (f"line {first}\n" if first == last else f"lines {first}-{last}\n")
        for negated, page, first, last in sorted(best.values())
    )


def compare(answers):
    for phrase, answer in zip(PHRASES, answers):
        for typed in dict.fromkeys([" ".join(phrase), " ".join(phrase).replace("w", "ẃ")]):
            label = f"search {typed}"
            assert run("search", "store", typed, label=label) == answer, label


# There will be more segments than the program may have open files.
resource.setrlimit(resource.RLIMIT_NOFILE, (64, 64))

run("init", "store")
run("add", "store", "-", scan="".join(map(issue, range(ISSUES_AT_ONCE))), label="add 90 years")
for number in range(ISSUES_AT_ONCE, ISSUES):
    run("add", "store", "-", scan=issue(number), label=number == ISSUES - 1 and "add an issue")

for count, (page, line) in enumerate(rng.sample(list(model), 100)):
    start = 50 * rng.randrange(2 * WORDS_PER_LINE)
    end = start + 100
    run("correct", "store", page, line, start, "mended", end, label=count == 0 and "correct")
    kept = [guess for guess in model[page, line] if guess[1] <= start or guess[0] >= end]
    model[page, line] = kept + [(start, end, "mended", 100, start, end)]
    line_ends[page, line] = max(line_ends[page, line], end)

answers = [expected(phrase) for phrase in PHRASES]
assert all(answers[:-1])
compare(answers)
shown = run("show", "store", page, label="show")

run("merge", "store", label="merge")
compare(answers)
assert run("show", "store", page, label="show") == shown
print(run("check", "store", label="check"), end="")
assert len(os.listdir("store")) == 2
