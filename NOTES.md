# Notes

## Open questions
None.

## Rules that must always hold
1. Every border box takes one arrow, and every arrow points through at least one square.
2. Every printed number is exactly the count of arrows that point through it, including zeros.
3. Only one set of arrows fits a puzzle that we make, and pages are only saved for a grid with exactly
   one answer.
4. A grid is graded hard only if the solver gets stuck when it considers one number at a time,
   even with the help of a given arrow.
5. The solver finishes every puzzle: an easy one by single numbers, and a hard one with comparisons.
6. A puzzle that we make has no number that the solver could spare, by the method of its grade, unless
   it's helped by a given arrow. A typed grid's pages show every typed number, even the spare ones.
7. The key shows the arrows that fit, and highlights the numbers that give the first deduction.
   That starts from what's on the puzzle page, including a given arrow.
8. The key of one grade's puzzle is no help with a puzzle of the other grade, whatever their seeds.
9. The same size, grade and seed always give the same puzzle, in every later version too. A hard
   puzzle's two pages stay the same byte for byte.
10. A verdict is never wrong, and every answer shown fits every number.
11. Only a grid above size 8 that comparing can't finish may be `undecided`. The same grid always gets
    the same report. A grid up to size 8 gets it within a few seconds.
12. Every puzzle that we make checks as its own grade, with its key's arrows and no spare number.
13. A given arrow is the only one on the puzzle page, and is the one that the key shows in that box.
14. Giving an arrow changes neither the numbers nor the answer. Without `--given`, no page or report
    shows any sign of it.
15. A saved puzzle page always has its own key beside it, however a save fails, is killed or meets
    another. A key alone may be left, and the next save needs no clearing up.

## Other rules
- Easy and hard are the only grades.
- "As many as its solver can spare" means that no printed number can go without the solver getting
  stuck. One order of erasing is enough, though another might leave fewer numbers.
- Comparing means subtracting two numbers on a row, a column or a diagonal, and ruling out an arrow
  that would leave their difference too high or too low. It makes no use of odd and even.
- The four corners of the border aren't boxes, so a box next to one has two directions and not three.
- The first deduction comes from the first number, in reading order, that shows anything alone. Only
  if there's none does it come from a pair: the first by its earlier number in that order, and then by
  its later one. So a hard puzzle may still open with a single number.
- A step that `comparisons:` counts rules out all that its pair shows at that moment, and no more.
- Zeros are tried for erasing before the other numbers, so that fewer puzzles open with one.
- Two sizes of the same grade and seed may have slightly similar top rows.
- Any whole number outside 2 to 30, however long, is refused as a `--size` at once, with a message that
  gives that range. Nothing goes to standard output, and no file or folder is made.
- A repeated option is refused before anything is made or printed. `--text` and `--check` take no
  value, so they may be repeated.
- In a typed grid, a line is a comment even if spaces or tabs come before its `#`, and a comment may be
  in any encoding. A `#` later in a row is a wrong character. So is a byte-order mark, apart from one
  at the very start of the input.
- A 9, or any other digit that's too high for its square, is still a grid. It has `no answer`.
- A row with a wrong character or length is named even if the grid is also too large, or isn't square.
- Standard input that can't be read exits with 2, like input that isn't a grid.
- A page that's read-only, or a pipe in its place, is refused as a link is. If both pages are blocked,
  just one is named. A page that's replaced keeps its permissions.
- Saves under one name wait for each other, and the last one's pages stay. On a disk that has no locks,
  a save exits with 1.
- If a typed grid's pages can't be saved, its report is still printed, without the files' names.
- A box whose arrow would make a hard puzzle easy can't be given. That's only known once the puzzle is
  made, so the `--out` folder has been made by then. Without `--seed`, another seed is drawn instead.
- With a given arrow, the key may circle other numbers than the plain key does, and never has a cross
  in the given box.
- A box's name is in small letters. Its direction is only printed once both pages are saved.
