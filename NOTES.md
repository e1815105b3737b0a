# Notes

## Open questions
- Should an easy and a hard puzzle of the same size and seed have unrelated answers? Both start from
  the same random arrows, and at size 6 over a third of seeds end with the very same answer, as seed 2
  does. So one's key can give the other away. Mixing the grade into the seed would stop that, but would
  change the puzzles of one grade for seeds that may already be in print.
- What's the largest grid that the magazine needs? The spec gives none, so `--size` takes sizes that
  would never finish. A limit would refuse those at once.

## Rules that must always hold
1. Every border box takes one arrow, and every arrow points through at least one square.
2. Every printed number is exactly the count of arrows that point through it, including zeros.
3. Only one set of arrows fits.
4. A grid is graded hard only if the solver gets stuck when it considers one number at a time.
5. The solver finishes every puzzle: an easy one by single numbers, and a hard one with comparisons.
6. No number is printed that the solver could spare, by the method of the puzzle's grade.
7. The key shows the arrows that fit, and highlights the numbers that give the first deduction.

## Other rules
- Easy and hard are the only grades.
- "As many as its solver can spare" means that no printed number can go without the solver getting
  stuck. One order of erasing is enough, though another might leave fewer numbers.
- Comparing means subtracting two numbers on a row, a column or a diagonal, and ruling out an arrow
  that would leave their difference too high or too low. It makes no use of odd and even.
- The four corners of the border aren't boxes, so a box next to one has two directions and not three.
- The first deduction comes from the first number, in reading order, that shows anything alone. Only
  if there's none does it come from a pair, the first in that order. So a hard puzzle may still open
  with a single number.
- Zeros are tried for erasing before the other numbers, so that fewer puzzles open with one.
- `--size` is limited only by what a list can hold. Time runs out long before that, and a huge size
  runs out of memory, which exits with 102.
- Saving replaces files of the same name. The key is saved first, so no puzzle is left without one.
