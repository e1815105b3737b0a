# Arrows Around the Edge

This program makes puzzles for a magazine. The reader gets a grid with some numbers in it, and draws
an arrow in every box around its edge, aimed straight or diagonally inward. Each number tells how many
arrows point through its square, and only one set of arrows fits. Here is a puzzle, with its answer:

      □ □ □ □ □              ↓ ↓ ↓ ↓ ↙
    □ 3 . 2 . . □          ↘ 3 . 2 . . ←
    □ . 2 . . 0 □          ↘ . 2 . . 0 ↙
    □ . . 3 3 . □          → . . 3 3 . ←
    □ 4 . . 2 . □          ↘ 4 . . 2 . ↙
    □ . . 6 . . □          → . . 6 . . ←
      □ □ □ □ □              ↑ ↑ ↖ ↖ ↖

The program chooses the arrows, computes the counts, and erases every number that its solver can
spare. It saves two SVG pages: the puzzle, and a key. The key shows the arrows, circles the numbers
that give the first deduction, and marks the directions that they rule out. The program can also check
a grid that somebody typed, and draw the same pages for that.

## Making a puzzle

Run `stet build`, which writes the program to `tmp/main`. This command then saves the puzzle above and
its key in the folder `tmp/may`, and prints their names:

    $ tmp/main --size 5 --grade hard --seed 1 --out tmp/may
    arrows-5-hard-1.svg
    arrows-5-hard-1-key.svg

With `--text`, it prints the puzzle instead:

    $ tmp/main --size 5 --grade hard --seed 1 --text
    # 5 hard 1
    3 . 2 . .
    . 2 . . 0
    . . 3 3 .
    4 . . 2 .
    . . 6 . .

| Option | Default | Meaning |
|-|-|-|
| `--size N` | 6 | Squares along each side, from 2 to 30 |
| `--grade easy` or `hard` | hard | An easy grid can be solved one number at a time. A hard one can't, and needs two numbers on the same row, column or diagonal to be compared. Neither needs a guess |
| `--seed N` | random | The same size, grade and seed give the same puzzle. All three are printed on the page |
| `-o`, `--out FOLDER` | `.` | Where to save. It's made if it's missing, and may be a link |
| `--given BOX` | | Draw one box's arrow as an example, such as `top3`. It can't go with `--text` or `--check` |
| `--text` | | Print the puzzle as text instead of saving it |
| `--check` | | Check a grid from standard input. It can't go with `--size`, `--grade`, `--seed` or `--text` |
| `--name NAME` | | With `--check`, also save an easy or hard grid's pages |

An easy and a hard puzzle have unrelated answers, whatever their seeds. The smallest grids have so few
answers that two may still coincide by chance.

The program exits with 2 for a wrong option, or for one that takes a value and is given twice, and with
1 if it can't save. If it saves the pages but can't print their names, it exits with 101, or with 141
for a closed pipe. A hard grid of 12 takes about half a second, one of 20 a few seconds, and one of 30
up to two minutes.

## Saving over earlier pages

Using a name or a seed again replaces both pages, with no warning. That's how to correct a grid.

A puzzle's page always has its own key beside it. With a link or a folder in either page's place, the
program exits with 1, names that page, and leaves both as they were. If a save fails in another way or
is killed, it may leave a key with no puzzle, and a killed one may also leave hidden files such as
`.arrows-may.lock`. Just save again, which clears them away.

## Giving an arrow

    $ tmp/main --seed 2 --given top3 --out tmp/may
    top3: SE
    arrows-6-hard-2-top3.svg
    arrows-6-hard-2-top3-key.svg

This saves the usual puzzle with one arrow drawn in, and a heavier outline on its box. A box is `top`,
`bottom`, `left` or `right`, and then its place from 1 to the size, counted from left to right or from
top to bottom. The key's first deduction starts from the given arrow, so it may differ from the plain
key's.

**Some boxes of a hard puzzle can't be given,** because one number at a time would then finish it, and it
would no longer be hard. That's about 1 box in 20 at size 6, and more in smaller grids. Such a box is
refused with exit code 2, so choose another box or seed. Without `--seed`, the program draws seeds until
one can take the box.

## Checking a grid

Here is the first puzzle, typed with an extra 3 in its top row. The report says that it's still hard,
gives its answer, and names three numbers that it could now do without, one at a time.

    $ tmp/main --check <<END
    3.23.
    .2..0
    ..33.
    4..2.
    ..6..
    END
    hard
    top: S S S S SW
    bottom: N N NW NW NW
    left: SE SE E SE E
    right: W SW W SW W
    comparisons: 3
    spare: r1c1 r1c4 r3c4

A grid has one line for each row, and a digit or a `.` for each square. It's square, of size 2 to 30.
Spaces, tabs, carriage returns, blank lines and lines that begin with `#` are ignored. So is one
byte-order mark at the very start.

| The first line | Meaning | What follows | Exit code |
|-|-|-|-|
| `easy` or `hard` | As for our own puzzles | The answer, `comparisons:` and `spare:` | 0 |
| `needs guessing` | Just one answer fits, but comparing can't finish it | The answer | 3 |
| `several answers` | More than one fits | Two of them, the one whose text sorts earlier first | 3 |
| `no answer` | None fits | Nothing | 3 |
| `undecided` | Comparing can't finish it, and the search gave up | Nothing | 3 |

- An answer is four lines, `top:`, `bottom:`, `left:` and `right:`. Each gives its arrows from left to
  right or from top to bottom, as N, NE, E and so on. N is up the page.
- `comparisons:` counts the steps that use a pair, when each is chosen as the first deduction is.
- `spare:` lists each number that could go by itself, with the grade's way of solving still finishing
  the grid, or says `none`. `r1c3` is row 1, column 3.

**The search's limit.** Up to size 8 there's none, and the slowest grid that we could find takes about
1.2 seconds and 200 MB. Above that, the search gives up after 10 million looks at a number, which takes
about 10 seconds on a grid of 30. It counts work and not time, so the same grid gets the same report on
any machine. Listing the spare numbers has no limit, and can take most of a minute for a full grid of 30.

`--name may` saves an easy or hard grid as `arrows-may.svg` and `arrows-may-key.svg`, with every typed
number, and prints those names after the report. A name has at most 30 small letters a to z, digits and
hyphens, begins with a letter, and doesn't end in `-key`. Without a name, or with any other verdict, no
file or folder is made. Input that isn't a grid exits with 2, and the message names the first line that
has a wrong character or length.

## What is proved, and what is only tested

The compiler **proves** these rules for every size from 2 to 30. A way of solving is "stuck" if a box
is still undecided and it can't rule out another arrow. src/reasoning.stet defines that without the
solver's code.

- **A puzzle has just one answer.** Every box has an arrow that points through a square, and every
  number is exact. Pages are only saved for such a puzzle, whether it was made or typed.
- **Its grade is right.** One number at a time finishes an easy grid. On a hard grid that gets stuck,
  even with a given arrow, and comparing finishes it.
- **A puzzle that we make has no spare number,** and checks as its own grade with its own arrows.
- **A given arrow is the answer's** in the box that was asked for, and changes no number.
- **There is a first deduction, and it's right.** It comes from the first number that shows anything,
  or else from two on a line, and lists exactly the arrows that they rule out.
- **A verdict is never wrong** about the grid that was read. Its answers fit, and its list of spare
  numbers is exact. `undecided` is only given above size 8, where comparing gets stuck.
- **The command never panics.** It makes no file or folder for `--text`, nor for `--check` unless the
  grid has a name and is easy or hard.

The maker checks each grid with the proved solver, and starts again if it has to. Nothing proves that
making or checking ever finishes, or that there's enough memory. "Spare" is judged by our way of
comparing, so a cleverer solver might spare more.

The rest is **only tested:**

- **Input and output.** Tests cover the options, exit codes, names of boxes, typed grids and reports,
  and that `--given` accepts every box that it should.
- **The pages.** Tests read the numbers, arrows, circles, crosses and captions back from the SVG, and
  follow the arrows. That also checks the table of eight directions, which the proofs trust. If the
  machine has Chromium, a script checks that every shape shows in black and white and stays in place.
- **The order of steps.** On grids of up to 5, a separate, plain model agrees about which pair comes
  first and about `comparisons:`. It also checks those verdicts, and our puzzles of up to 7.
- **Seeds.** A sample of pages is held byte for byte, and easy and hard answers of size 6 are no more
  alike than chance makes them.
- **Saving.** A puzzle keeps its own key through simulated kills, power cuts, disk errors and races,
  and when the built program is blocked, killed or raced on a real disk.
- **Time.** Scripts allow ten seconds to check each awkward grid of 8, and a minute for one of 30.

To run the proofs and the tests, use `stet prove` and `stet test --scripts`.

## The code

Each module in src/ uses only those in its own row or above.

| Modules | What they do |
|-|-|
| `board`, `clues`, `place`, `typed` | They define the geometry, what fits, a box's name, and a grid as text. |
| `reasoning` | It defines what the numbers can show. The claims judge the solver by its terms. |
| `narrowing`, `solver` | One rules out arrows by a number or a pair, and the other repeats that to solve a grid. |
| `given_arrow`, `explainer` | One starts from a given arrow, and the other finds the first deduction and the later steps. |
| `search`, `balance` | One uses trial and error where the solver is stuck. If that runs long on a small grid, the other tests all the numbers before each guess. |
| `puzzles` | It holds `Puzzle` and `Grade`, with the rules that every puzzle keeps. |
| `maker`, `checker` | One makes a puzzle, and the other gives a typed grid its verdict. |
| `svg`, `report`, `saving` | They draw the pages, word what's printed, and name and save the files. |
| `main` | It reads the options and runs the command. |

The lemmas are in src/proofs/. A module's tests are in the .tests file of its name, and those of the
whole command are in `main.tests`, `main_check.tests` and `saving.tests`. They share `model.tests`, the
plain model, `sketch.tests`, which gives them grids, and `reading.tests`, which reads a page back. The
scripts in test/ run the built program, and share `grids.py` and `pages.py`.
