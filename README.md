# Arrows Around the Edge

Makes puzzles whose answers all go in the margin. Every box around a grid takes an arrow, aimed
straight or diagonally inward, and each number tells how many arrows point through its square.

The program chooses the arrows, computes the counts, and erases every number that its solver can
spare. It saves two SVG pages: the puzzle, and a key. The key shows the arrows, circles the numbers
that give the first deduction, and marks the directions that they rule out.

## Running it

    stet build                # writes tmp/main
    tmp/main --out tmp/may    # a hard 6 × 6 puzzle with a random seed
    tmp/main --size 8 --grade easy --seed 42 --out tmp/may

The last one saves `arrows-8-easy-42.svg` and `arrows-8-easy-42-key.svg`, and prints those names.

| Option | Default | Meaning |
|-|-|-|
| `--size N` | 6 | Squares along each side, from 2 to 30 |
| `--grade easy` or `hard` | hard | An easy grid can be solved one number at a time. A hard one can't, and needs two numbers on the same row, column or diagonal to be compared. Neither needs a guess |
| `--seed N` | random | The same size, grade and seed give the same puzzle. All three are printed on the page |
| `-o`, `--out FOLDER` | `.` | Where to save. It's made if it's missing, and may be a link |

An easy and a hard puzzle have unrelated answers, whatever their seeds. The smallest grids have so few
answers that two may still coincide by chance.

It exits with 2 for a wrong option, and with 1 if it can't save. If it saves the pages but can't print
their names, it exits with 101, or with 141 for a closed pipe. A hard grid of 12 takes about half a
second, one of 20 a few seconds, and one of 30 up to two minutes.

## How far it can be trusted

**Proved,** for every puzzle that the maker returns, of any size from 2 to 30:
- Every border box has one arrow, which points through at least one square.
- Every number is exactly the count of arrows through its square, including zeros. No square has two.
- No other set of arrows fits those numbers.
- One number at a time finishes an easy grid.
- One number at a time can't finish a hard grid. It comes to a border with a box still undecided,
  where each number, taken alone, can get its count with any arrow that's left. Comparing two numbers
  on a line does finish it.
- No number can be spared: without any one of them, the grade's way of solving gets stuck.
- There's a first deduction, and it rules out at least one arrow and none of the answer's. What it
  rules out is just what its one or two printed numbers show on an empty border. It comes from the
  first number that shows anything alone, and from two on a line only if there's none.

The maker gets there by checking each grid with its solver, on every run, and drawing again if it has
to. It's proved that those checks can't be skipped, and that the solver neither gives up early nor uses
more than the grade allows. src/reasoning.stet says what "stuck" means, without the solver's code.

It's also proved that the command never panics, whatever its options are.

**Where the proofs stop:**
- They end at the puzzle and its first deduction, and don't cover what's on the pages or in the files.
- They don't say that the maker's search ends, or that there's enough memory for it.
- A comparison only asks whether the difference is too high or too low to reach. A cleverer solver
  might spare more numbers, and so might erasing in another order.
- They don't say which pair gives the first deduction, if several could.
- They take the eight directions from a table, which is only tested.

**Only tested:**
- On generated grids of 2 to 7, a separate, plain model agrees about the one answer, the grade, the
  numbers that can't be spared and the arrows that the solver leaves.
- On those grids, the pages show the numbers, arrows, circles and crosses that were made, and the
  caption names the circled numbers. The tests read them back from the SVG, and take each arrow's
  direction from its outline. On grids of 20, a script follows the arrows by their rotation.
- The board fits its page, on grids of 2 to 9 and of 20.
- A script draws one default puzzle and its key in Chromium. Every shape has to show in black and
  white, every mark has to stay in its square or box, and the text has to fit the page. It's skipped if
  there's no Chromium, and it only tries the fonts that the machine has.
- Easy and hard answers of size 6 are no more alike than chance makes them, with seeds that are equal,
  adjacent or far apart. For generated seeds, no hard puzzle starts from the easy one's random numbers.
- A seed repeats its puzzle. A script holds the pages of a sample of easy and hard puzzles, of sizes 2
  to 30, to what they were byte for byte.
- The command's options, files and exit codes. A script checks that the pages land where the folder's
  name leads, through links too.
- The maker's search ends.

## The code

In src/, `board` has the geometry and `clues` says what fits. `solver` makes deductions, `maker` uses
it to build a puzzle, `svg` draws the pages, and `main` is the command. `reasoning` defines what the
numbers can show, and `proofs/solver` has the lemmas that tie the solver to that.
