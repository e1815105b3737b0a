# Reviews

## 2027-01-09, of eee85a8

One small bug, in saving. No wrong puzzle, first deduction or verdict was found.

### Bug: saving over a name can leave the old puzzle with another grid's key

    tmp/main --seed 1 --text | tmp/main --check --name may
    mv arrows-may.svg layout.svg; ln -s layout.svg arrows-may.svg
    tmp/main --seed 2 --text | tmp/main --check --name may

**Right:** whether or not the last command can save, `arrows-may.svg` has its own key afterwards.
NOTES.md says that "no puzzle is left without one", and that the key shows the arrows that fit (rule 7).

**Seen:** it exits with 1, and says only that `arrows-may.svg` was denied. That page still has the first
grid, but its key is gone: `arrows-may-key.svg` now has the second. Both are headed "6 × 6 · hard · may",
and the key's arrows give none of the puzzle's 15 numbers.

Two other ways left the same mismatch, with no link and no message, though each needs close timing:
- Interrupting a save over an earlier grid (SIGINT within the 3 ms that a run takes): 24 of 200 tries.
- Saving the two grids under one name at once: 30 of 200 tries, with both runs exiting 0.

### For the owner to decide
- **A name that's used twice loses the first grid's pages,** with exit 0 and no warning. NOTES.md says
  so, and it suits a corrected grid. But unlike a seeded puzzle, a typed one can't be made again from
  its name, and README.md doesn't mention it.
- **`--given` refuses some boxes that are on the border,** such as `--seed 3 --given top3`. This is the
  open question in NOTES.md. Every refusal that was tried follows the spec's rule for "hard": 44 of 960
  boxes at size 6, 93 of 320 at size 2 and 22 of 1,280 at size 8. So text that always points to `top3`
  won't suit every seed. The message doesn't say which boxes would do, and a new `--out` folder is left
  empty.

### What was tried
- **Puzzles and pages,** against a separate solver in Python: sizes 2 to 8, both grades, seeds 0 to 39,
  plain and with each box given (11,200 boxes). The one answer, the grade, the refusals, the printed
  direction, and the pages' numbers, arrows, heavy box, circles and crosses all agreed. Five pairs of
  pages, of sizes 2 to 30, were looked at in Chromium, with the longest seed and name.
- **Verdicts,** against the same solver: 6,000 random grids of 2 to 7, with their comparisons and spare
  numbers. Also 600 of our own puzzles of 9 to 30, with one number dropped, moved or off by one: none
  was `undecided`, and every answer shown fits.
- **Time,** on a busy machine: the slowest of 60 hard puzzles of 30 took 53 s to make. The slowest of
  2,000 grids of 24 and 30 took 18 s to check, and had 900 numbers. Altering a grid of 8 for four
  minutes to slow the search reached 1 s.
- **Input and files:** odd boxes, seeds and folder names, a grid cut short or typed twice, odd line
  endings, 200 MB of blank lines, the program piped into itself, a full standard output, a write cut
  short, and a link or a folder in a page's place.

## 2027-01-09, of e4ecd7b

The same code, tried where the review above didn't look. One new bug, of time. No wrong puzzle, caption
or verdict was found. The bug in saving, above, is still open.

### Bug: checking a grid of 8 with only eight numbers takes over nine minutes

    printf '%s\n' ........ ........ ...34... ..3..4.. ..3..3.. ...43... ........ ........ | tmp/main --check

**Right:** `no answer`, within seconds. README.md says of sizes up to 8 that "the slowest grid that we
could find takes under a second", and even a grid of 30 gets its verdict within a minute. This one can
be settled by hand. Every arrow that meets the ring passes through one of the 1st, 3rd, 5th and 7th
numbers around it, and one of the other four. So those two sets need the same total, but have 13 and 14.

**Seen:** it printed nothing for 9 min 27 s, with one core busy, and then `no answer`. The same ring takes
0.3 s in the middle of a grid of 6. With its top 4 changed to a 3, the grid of 8 takes 2 ms.

A setter who starts a design with a ring in the middle could meet this after one slip. Of 30 such rings,
each with a real answer's counts and one number off by one, 24 took over a second, and 16 were stopped
at 15 s. With four more numbers elsewhere the slowest of 30 took 11 s, and with eight more, 0.3 s.

### For the owner to decide
- **Listing the spare numbers has no limit,** as README.md says, and can take longer than its 8 seconds.
  A hard grid of 30 with all 900 numbers, from arrows that repeat every two boxes, took 41 s on a busy
  machine. Nothing is printed meanwhile, though the verdict is already known.
- **`--given top3 --given left1` draws only `left1`,** with exit 0. The last of any repeated option wins.
  The printed line and the names show it, but somebody who wanted two examples gets no warning.

### What was tried
- **Grids built to be slow:** about 3,000 sparse grids of 8 whose numbers depend on each other, which
  found the bug, and 24 of 30, which took up to 25 s. Also 4,800 grids of 8 with 12 to 28 numbers and one
  slip: scattered ones took under 0.1 s, and symmetrical ones up to 9 s. Also 450 grids of 30 from
  repeating arrows, full or in a pattern, none of which was said to have no answer.
- **Earlier versions,** built from the history: for 880 puzzles of sizes 2 to 12, the pages, the text and
  the reports on edited copies are byte for byte those of ed7a47e, before `--given`. The hard pages are
  also those of 775f3f8, before the grades were separated.
- **The key's caption,** against the board's geometry: 7,700 keys of sizes 2 to 11, most with a given
  arrow. Each one's numbers, line, difference and "only so many boxes can point at it" were true.
- **Seeds:** about 15,600 puzzles of sizes 2 to 30 were all made, in at most 10 s (hard ones up to size 21).
  300 puzzles with `--given` and a random seed came out the same from their printed seed. Easy and hard
  answers of sizes 4, 8 and 10 are no more alike for equal or adjacent seeds than for distant ones.
- **Options:** repeated, shortened, empty and joined with `=`, and folders named with `*`, `[a]`, `~`,
  `$HOME` or bytes that aren't text.
