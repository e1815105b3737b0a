# Notes

## Open questions
- Does it matter that two sizes of the same grade and seed have slightly similar top rows? In hard grids
  of 6 and 8, about 3.5 of the first 6 arrows agree, and in easy ones 2.8, against 2.2 by chance. Mixing
  in the size would stop that, but would break rule 9, so it's left.

## Rules that must always hold
1. Every border box takes one arrow, and every arrow points through at least one square.
2. Every printed number is exactly the count of arrows that point through it, including zeros.
3. Only one set of arrows fits.
4. A grid is graded hard only if the solver gets stuck when it considers one number at a time.
5. The solver finishes every puzzle: an easy one by single numbers, and a hard one with comparisons.
6. No number is printed that the solver could spare, by the method of the puzzle's grade.
7. The key shows the arrows that fit, and highlights the numbers that give the first deduction.
8. The key of one grade's puzzle is no help with a puzzle of the other grade, whatever their seeds.
9. The same size, grade and seed always give the same puzzle, in every later version too. A hard
   puzzle's two pages stay the same byte for byte.

## Other rules
- Easy and hard are the only grades.
- "As many as its solver can spare" means that no printed number can go without the solver getting
  stuck. One order of erasing is enough, though another might leave fewer numbers.
- Comparing means subtracting two numbers on a row, a column or a diagonal, and ruling out an arrow
  that would leave their difference too high or too low. It makes no use of odd and even.
- The four corners of the border aren't boxes, so a box next to one has two directions and not three.
- The first deduction comes from the first number, in reading order, that shows anything alone. Only
  if there's none does it come from a pair, the first in that order. So a hard puzzle may still open
  with a single number.
- Zeros are tried for erasing before the other numbers, so that fewer puzzles open with one.
- Any whole number outside 2 to 30, however long, is refused as a `--size` at once, with a message that
  gives that range. Nothing goes to standard output, and no file or folder is made.
- Saving replaces files of the same name. The key is saved first, so no puzzle is left without one.
