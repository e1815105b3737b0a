# Arrows Around the Edge

Makes puzzles whose answers all go in the margin. Every box around a grid takes an arrow, aimed
straight or diagonally inward, and each number tells how many arrows point through its square.

The program chooses the arrows, computes the counts, and erases every number that its solver can
spare. It saves two SVG pages: the puzzle, and a key. The key shows the arrows, circles the numbers
that give the first deduction, and marks the directions that they rule out.

## Running it

    stet build                # writes tmp/main
    tmp/main --out tmp/may    # a hard 6 × 6 puzzle with a random seed
    tmp/main --size 8 --grade easy --seed 42 --out tmp/may

The last one saves `arrows-8-easy-42.svg` and `arrows-8-easy-42-key.svg`, and prints those names.

| Option | Default | Meaning |
|-|-|-|
| `--size N` | 6 | Squares along each side, from 2 up |
| `--grade easy` or `hard` | hard | An easy grid can be solved one number at a time. A hard one can't, and needs two numbers on the same row, column or diagonal to be compared. Neither needs a guess |
| `--seed N` | random | The same size, grade and seed give the same puzzle. All three are printed on the page |
| `-o`, `--out FOLDER` | `.` | Where to save. It's made if it's missing |

It exits with 2 for a wrong option, and with 1 if it can't save. A hard grid of 12 takes about half a
second, one of 20 a few seconds, and one of 30 up to two minutes.

## How far it can be trusted

**Proved,** for every puzzle that the maker returns:
- Every border box has one arrow, which points through at least one square.
- Every number is exactly the count of arrows through its square, including zeros.
- No other set of arrows fits those numbers.
- The first deduction never rules out an arrow of the answer.

**Checked on every run:** a grid is graded hard only if the solver gets stuck on it, one number at a
time. It's proved that this check can't be skipped.

**Only tested,** on generated grids of 2 to 5:
- That solver misses nothing that a single number can show, and it finishes every easy grid. Both are
  compared with a separate, plain model.
- The solver can't spare any printed number.
- The pages show the numbers and arrows that were made. The tests read them back from the SVG and
  follow each arrow, on grids of 20 too.
- The circled numbers are enough for the deduction that the key shows.
- The maker's search ends.

## The code

In src/, `board` has the geometry and `clues` says what fits. `solver` makes deductions, `maker` uses
it to build a puzzle, `svg` draws the pages, and `main` is the command.
