# Arrows Around the Edge

Makes puzzles whose answers all go in the margin. Every box around a grid takes an arrow, aimed
straight or diagonally inward, and each number tells how many arrows point through its square.

The program chooses the arrows, computes the counts, and erases every number that its solver can
spare. It saves two SVG pages: the puzzle, and a key. The key shows the arrows, circles the numbers
that give the first deduction, and marks the directions that they rule out. It can also check a grid
that somebody typed, and draw the same pages for that.

## Running it

    stet build                # writes tmp/main
    tmp/main --out tmp/may    # a hard 6 × 6 puzzle with a random seed
    tmp/main --size 8 --grade easy --seed 42 --out tmp/may

The last one saves `arrows-8-easy-42.svg` and `arrows-8-easy-42-key.svg`, and prints those names.

| Option | Default | Meaning |
|-|-|-|
| `--size N` | 6 | Squares along each side, from 2 to 30 |
| `--grade easy` or `hard` | hard | An easy grid can be solved one number at a time. A hard one can't, and needs two numbers on the same row, column or diagonal to be compared. Neither needs a guess |
| `--seed N` | random | The same size, grade and seed give the same puzzle. All three are printed on the page |
| `-o`, `--out FOLDER` | `.` | Where to save. It's made if it's missing, and may be a link |
| `--given BOX` | | Draw one box's arrow as an example, such as `top3`. It can't go with `--text` or `--check` |
| `--text` | | Print the puzzle as text instead of saving it, under a line such as `# 6 hard 3` |
| `--check` | | Check a grid from standard input. It can't go with `--size`, `--grade`, `--seed` or `--text` |
| `--name NAME` | | With `--check`, also save an easy or hard grid's pages |

An easy and a hard puzzle have unrelated answers, whatever their seeds. The smallest grids have so few
answers that two may still coincide by chance.

It exits with 2 for a wrong option, or for one that takes a value and is given twice, and with 1 if it
can't save. If it saves the pages but can't print their names, it exits with 101, or with 141 for a
closed pipe. A hard grid of 12 takes about half a second, one of 20 a few seconds, and one of 30 up to
two minutes.

## Saving over earlier pages

Using a name or a seed again replaces both pages, with no warning. That's how to correct a grid.

A puzzle's page always has its own key beside it. With a link or a folder in either page's place, the
program exits with 1, names that page, and leaves both as they were. If a save fails in another way or
is killed, it may leave a key with no puzzle, and a killed one may also leave hidden files such as
`.arrows-may.lock`. Just save again, which clears them away.

## Giving an arrow

    tmp/main --seed 2 --given top3

This prints `top3: SE`, and then saves the usual puzzle as `arrows-6-hard-2-top3.svg` and
`arrows-6-hard-2-top3-key.svg`, with that arrow drawn in and a heavier outline on its box. A box is
`top`, `bottom`, `left` or `right`, and then its place from 1 to the size, counted from left to right
or from top to bottom. The key's first deduction starts from the given arrow, so it may differ from the
plain key's.

**Some boxes of a hard puzzle can't be given,** because one number at a time would then finish it, and it
would no longer be hard. That's about 1 box in 20 at size 6, and more in smaller grids. Such a box is
refused with exit code 2, so choose another box or seed. Without `--seed`, the program draws seeds until
one can take the box.

## Checking a grid

    tmp/main --seed 2 --text > tmp/grid.txt
    tmp/main --check --name may --out tmp/may < tmp/grid.txt

A grid has one line for each row, and a digit or a `.` for each square. It's square, of size 2 to 30.
Spaces, tabs, carriage returns, blank lines and lines that begin with `#` are ignored. So is one
byte-order mark at the very start.

| The first line | Meaning | What follows | Exit code |
|-|-|-|-|
| `easy` or `hard` | As for our own puzzles | The answer, `comparisons:` and `spare:` | 0 |
| `needs guessing` | Just one answer fits, but comparing can't finish it | The answer | 3 |
| `several answers` | More than one fits | Two of them, the one whose text sorts earlier first | 3 |
| `no answer` | None fits | Nothing | 3 |
| `undecided` | Comparing can't finish it, and the search gave up | Nothing | 3 |

- An answer is four lines, `top:`, `bottom:`, `left:` and `right:`. Each gives its arrows from left to
  right or from top to bottom, as N, NE, E and so on. N is up the page.
- `comparisons:` counts the steps that use a pair, when each is chosen as the first deduction is.
- `spare:` lists each number that could go by itself, with the grade's way of solving still finishing
  the grid, or says `none`. `r1c3` is row 1, column 3.

**The search's limit.** Up to size 8 there's none, and the slowest grid that we could find takes about
1.2 seconds and 200 MB. Above that, the search gives up after 10 million looks at a number, which takes
about 10 seconds on a grid of 30. It counts work and not time, so the same grid gets the same report on
any machine. Listing the spare numbers has no limit, and can take most of a minute for a full grid of 30.

`--name may` saves an easy or hard grid as `arrows-may.svg` and `arrows-may-key.svg`, with every typed
number, and prints those names after the report. A name has at most 30 small letters a to z, digits and
hyphens, begins with a letter, and doesn't end in `-key`. Without a name, or with any other verdict, no
file or folder is made. Input that isn't a grid exits with 2, and the message names the first line that
has a wrong character or length.

## How far it can be trusted

**Proved,** for every puzzle that the maker returns, of any size from 2 to 30:
- Every border box has one arrow, which points through at least one square.
- Every number is exactly the count of arrows through its square, including zeros. No square has two.
- No other set of arrows fits those numbers.
- One number at a time finishes an easy grid.
- One number at a time gets stuck on a hard grid: a box is still undecided, and no number by itself
  rules out any arrow that's left. Comparing two numbers on a line does finish it.
- No number can be spared: without any one of them, the grade's way of solving gets stuck.
- There's a first deduction. It uses the first number, in reading order, that rules out an arrow by
  itself. If no number does, it uses two on a line.
- That deduction lists exactly the arrows that its numbers rule out before any is drawn. There's at
  least one, and none is in the answer.

On every run, the maker checks its grid with the solver, and starts again if it has to. It's proved
that those checks can't be skipped, and that the solver neither gives up early nor uses more than the
grade allows. src/reasoning.stet says what "stuck" means, without the solver's code.

**Proved,** for a puzzle with a given arrow:
- Its numbers and its answer are those of the plain puzzle, and the given arrow is the answer's in the
  box that was asked for.
- A hard grid stays hard: one number at a time gets stuck, even with that arrow drawn.
- A box that would make a hard grid easy is refused, and no page is saved. That the command accepts
  every other box is only tested.
- The first deduction follows the same rules as above, with that arrow already drawn.

**Proved,** for the verdict on any grid, once it has been read:
- With `easy`, one number at a time finishes the grid. With `hard`, that gets stuck and comparing
  finishes it. Either way, the answer is the only one that fits.
- The spare numbers are exactly those that could each go alone, with the grade's way of solving still
  finishing the grid. They're in reading order.
- With `needs guessing`, the answer is the only one that fits, and comparing gets stuck.
- With `several answers`, the two differ, and both fit.
- With `no answer`, no set of arrows fits.
- `undecided` is only given above size 8, and only if comparing gets stuck.
- Every puzzle that the maker returns checks as its own grade, with its own arrows and no spare number.
- Pages are only saved for a grid with exactly one answer. `--check` only saves or makes a folder if it
  has a name and the verdict is `easy` or `hard`, and `--text` never does.

It's also proved that the command never panics, whatever its options and its input are.

**Where the proofs stop:**
- They cover the puzzle, its first deduction and the verdict, but not what goes in or comes out:
  reading the options, a box's name or a typed grid, printing text, and drawing or saving the pages.
- They don't say that making or checking a grid ever finishes, or that there's enough memory for it.
- Comparing two numbers only asks whether their difference is too high or too low to reach. A cleverer
  solver might spare more numbers, and so might erasing in another order.
- They don't say which pair gives the first deduction, if several could, or cover `comparisons:`.
- They take the eight directions from a table, which is only tested.

**Only tested:**
- On generated grids of 2 to 7, a separate, plain model agrees about the one answer, the grade, the
  numbers that can't be spared and the arrows that the solver leaves.
- On those grids, the pages show the numbers, arrows, circles and crosses that were made, and the
  caption names the circled numbers. The tests read them back from the SVG, and take each arrow's
  direction from its outline. On grids of 20, a script follows the arrows by their rotation.
- On those grids, a given arrow is the only one on the puzzle's page and matches the key's, only its box
  is heavier, and the model agrees about which boxes are refused. A script gives one on a grid of 30.
- The board fits its page, on grids of 2 to 9 and of 20.
- A script draws two default puzzles and their keys in Chromium, one with a given arrow. Every shape has
  to show in black and white, every mark has to stay in its square or box, and the text has to fit the
  page. It's skipped if there's no Chromium, and it only tries the fonts that the machine has.
- Easy and hard answers of size 6 are no more alike than chance makes them, with seeds that are equal,
  adjacent or far apart. For generated seeds, no hard puzzle starts from the easy one's random numbers.
- A seed repeats its puzzle. A script holds the pages of a sample of easy and hard puzzles, of sizes 2
  to 30, to what they were byte for byte.
- The command's options, files and exit codes. A script checks that the pages land where the folder's
  name leads, through links too.
- A saved puzzle has its own key. A simulation tries kills, power cuts, a failing disk and up to three
  saves at once. A script blocks, kills and races the built program.
- The maker's search ends, and so does the search for a seed that can take a given box.
- On generated grids of 2 to 5, the model takes the same steps, and agrees about the verdict, the
  comparisons and the spare numbers. It also takes the same first step from a given arrow.
- A grid of any size reads back as it was written, and a wrong line is named.
- A typed grid's pages show all of its numbers. Those of a retyped puzzle of 5 differ from its own only
  in the name.
- A ring of numbers with one slip has no answer, wherever it lies in a grid of 8.
- A script gives the checker rings, symmetrical patterns and other awkward grids. It allows ten seconds
  for a grid of 8 and a minute for one of 30, and follows the arrows of every answer that's printed.

## The code

In src/, `board` has the geometry and `clues` says what fits. `solver` makes deductions, `maker` uses
it to build a puzzle, `svg` draws the pages, and `main` is the command. `reasoning` defines what the
numbers can show, and `proofs/solver` has the lemmas that tie the solver to that. `typed` reads and
writes a grid as text, `checker` gives it a verdict, with `search` for trial and error, and `report`
words that. If a small grid's search runs long, `balance` tests all the numbers at once before each
guess. `place` reads a box's name, and `saving` puts the two pages on the disk together.
