# Reviews

## 2027-01-09, of eee85a8

One small bug, in saving. No wrong puzzle, first deduction or verdict was found.

### Bug: saving over a name can leave the old puzzle with another grid's key

    tmp/main --seed 1 --text | tmp/main --check --name may
    mv arrows-may.svg layout.svg; ln -s layout.svg arrows-may.svg
    tmp/main --seed 2 --text | tmp/main --check --name may

**Right:** whether or not the last command can save, `arrows-may.svg` has its own key afterwards.
NOTES.md says that "no puzzle is left without one", and that the key shows the arrows that fit (rule 7).

**Seen:** it exits with 1, and says only that `arrows-may.svg` was denied. That page still has the first
grid, but its key is gone: `arrows-may-key.svg` now has the second. Both are headed "6 × 6 · hard · may",
and the key's arrows give none of the puzzle's 15 numbers.

Two other ways left the same mismatch, with no link and no message, though each needs close timing:
- Interrupting a save over an earlier grid (SIGINT within the 3 ms that a run takes): 24 of 200 tries.
- Saving the two grids under one name at once: 30 of 200 tries, with both runs exiting 0.

### For the owner to decide
- **A name that's used twice loses the first grid's pages,** with exit 0 and no warning. NOTES.md says
  so, and it suits a corrected grid. But unlike a seeded puzzle, a typed one can't be made again from
  its name, and README.md doesn't mention it.
- **`--given` refuses some boxes that are on the border,** such as `--seed 3 --given top3`. This is the
  open question in NOTES.md. Every refusal that was tried follows the spec's rule for "hard": 44 of 960
  boxes at size 6, 93 of 320 at size 2 and 22 of 1,280 at size 8. So text that always points to `top3`
  won't suit every seed. The message doesn't say which boxes would do, and a new `--out` folder is left
  empty.

### What was tried
- **Puzzles and pages,** against a separate solver in Python: sizes 2 to 8, both grades, seeds 0 to 39,
  plain and with each box given (11,200 boxes). The one answer, the grade, the refusals, the printed
  direction, and the pages' numbers, arrows, heavy box, circles and crosses all agreed. Five pairs of
  pages, of sizes 2 to 30, were looked at in Chromium, with the longest seed and name.
- **Verdicts,** against the same solver: 6,000 random grids of 2 to 7, with their comparisons and spare
  numbers. Also 600 of our own puzzles of 9 to 30, with one number dropped, moved or off by one: none
  was `undecided`, and every answer shown fits.
- **Time,** on a busy machine: the slowest of 60 hard puzzles of 30 took 53 s to make. The slowest of
  2,000 grids of 24 and 30 took 18 s to check, and had 900 numbers. Altering a grid of 8 for four
  minutes to slow the search reached 1 s.
- **Input and files:** odd boxes, seeds and folder names, a grid cut short or typed twice, odd line
  endings, 200 MB of blank lines, the program piped into itself, a full standard output, a write cut
  short, and a link or a folder in a page's place.
