# Notes

## Open questions
None.

## Rules that must always hold
1. Every border box takes one arrow, and every arrow points through at least one square.
2. Every printed number is exactly the count of arrows that point through it, including zeros.
3. Only one set of arrows fits a puzzle that we make, or any grid whose pages are saved.
4. One number at a time finishes an easy grid. On a hard grid that gets stuck, even with the help of a
   given arrow, and comparing finishes it.
5. Every puzzle that we make checks as its own grade, with its key's arrows, and has no number that its
   grade's way of solving could spare. A given arrow's help doesn't count toward that.
6. A typed grid's pages show every typed number, even the spare ones.
7. The key shows the arrows that fit, and highlights the numbers that give the first deduction.
   That starts from what's on the puzzle page, including a given arrow.
8. A given arrow is the only one on the puzzle page, is the one that the key shows in that box, and
   changes neither the numbers nor the answer.
9. The key of one grade's puzzle is no help with a puzzle of the other grade, whatever their seeds.
10. A printed seed, with its size and grade, always gives the same pages, byte for byte, in every later
    version too.
11. A verdict is never wrong, every answer shown fits every number, and the same grid always gets the
    same report.
12. A grid up to size 8 is decided within a few seconds. A larger one may only be `undecided` if
    comparing can't finish it.
13. A saved puzzle page always has its own key beside it, however a save fails, is killed or meets
    another. A key alone may be left, and the next save needs no clearing up.

## Other rules

### Making and solving
- The four corners of the border aren't boxes, so a box next to one has two directions and not three.
- Comparing means subtracting two numbers on a row, a column or a diagonal, and ruling out an arrow
  that would leave their difference too high or too low. It makes no use of odd and even.
- The first deduction comes from the first number, in reading order, that shows anything alone. Only
  if there's none does it come from a pair: the first by its earlier number in that order, and then by
  its later one. So a hard puzzle may still open with a single number.
- A step that `comparisons:` counts rules out all that its pair shows at that moment, and no more.
- Numbers are erased in just one order, though another might leave fewer. Zeros are tried first, so
  that fewer puzzles open with one.
- Two sizes of the same grade and seed may have slightly similar top rows.

### Options
- A wrong or repeated option is refused at once: nothing goes to standard output, and no file or folder
  is made. The message for a `--size` outside 2 to 30 gives that range, however long the number is.
  `--text` and `--check` take no value, so they may be repeated.
- That a box can't be given is only known once the puzzle is made, so the `--out` folder has been made
  by then.
- A box's name is in small letters. Its direction is only printed once both pages are saved, and the
  key never has a cross in that box.

### Typed grids
- A line is a comment even if spaces or tabs come before its `#`, and a comment may be in any encoding.
  A `#` later in a row is a wrong character, as is any byte-order mark but one at the very start.
- A 9, or any other digit that's too high for its square, is still a grid. It has `no answer`.
- A row with a wrong character or length is named even if the grid is also too large, or isn't square.
- Standard input that can't be read exits with 2, like input that isn't a grid.

### Saving
- A page that's read-only, or a pipe in its place, is refused as a link is. If both pages are blocked,
  just one is named. A page that's replaced keeps its permissions.
- Saves under one name wait for each other, and the last one's pages stay. On a disk that has no locks,
  a save exits with 1.
- If a typed grid's pages can't be saved, its report is still printed, without the files' names.
