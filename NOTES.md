# Notes

## Open questions
There are none.

## Rules that must always hold
1. The weights that I get meet every accepted equation and bound exactly, and there's always a solution. Nothing is rounded, and no number is too large.
2. An equation, a bound or a fixed weight is refused exactly when no solution meets it, so one that only repeats what I've said is accepted. I'm told how far off it is and which bounds are in the way. No refusal changes anything, including a refusal to take back a weight.
3. The machine never guesses. If I multiply two unknowns or branch on one, it tells me, whatever their ranges.
4. An amount that my equations and bounds settle is given as a weight, and the amounts that I can still choose are named. One that depends on those is neither.
5. A range is exact: I can fix that amount at any weight in it, ends included, and at none outside it. So a settled amount's range has its weight at both ends.
6. An equation, whether I gave it or the bounds force it, eliminates at most one unknown, and touches only the values that mention it.
7. If I use an amount, a variable, a row, a table or a subroutine in a recipe that it doesn't belong to, I'm told, and don't get a weight for something else.
8. If I take back a weight and then fix the same weight again, every weight, formula and range is as it was.
9. If I take back a weight while the run is stopped at a refused equation or bound, resuming tries that statement again.
10. A printed report accounts for every place that has a label or a counter, and for every bound in the way, however many have the same name.

## Other rules
- Two unknown values can be compared if their difference is known, since that takes no guess.
- Dividing by an unknown is reported even for `x / x`, since x may turn out to be 0.
- A fixed weight counts as one of my equations when the bounds in the way are worked out. So does a least or a greatest, and an equation that only repeats what the bounds had forced.
- A divisor, a position, a count or a condition that only bounds settle counts as its plain number, as a factor does, and those bounds aren't named for that. If only bounds settle both factors of a product, the right one counts as the number. Multiplying by a figure hides no bound.
- An equation that comes later in the recipe can't stand in for a weight that the run has relied on. Only my other fixed weights can, whether I fixed them earlier or later.
- `weight` and `range` return none for a name that no amount has. Names are compared exactly.
- A loop's count is worked out once. It has to be a whole number from 0 to 2^63 - 1.
- A run that's out of steps at the end of a pass is reported at the loop itself for `repeat`, without that loop's counter, and under the body's last label for `repeat_while`.
- A fresh unknown counts as newer than every declared one, and its number skips names that are taken.
- If the closure for a branch, a loop or a subroutine fails, all of that construct is left out of the recipe.
- A body may go back to a copy of the recipe that it made itself. If it puts in any other recipe, the construct fails as `out_of_scope`, or with the body's own failure, and that recipe stays in place.
- Figures are written like `12`, `-0.25`, `.5` or `3/8`. Spaces, commas and exponents are refused.
- `to_fixed` rounds a tie to the even digit unless told otherwise, so rounded weights needn't add up to the batch.
