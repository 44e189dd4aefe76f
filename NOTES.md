# Notes

## Open questions
- **Should a negative weight be refused?** Some proportions can only be met by taking a powder away. The spec doesn't say that amounts are positive, and an unknown may be a difference, so the exact negative answer is returned.
- **Does a refused equation end the run?** The spec only says that it changes nothing. Here the run stops, so that nobody can miss the refusal, and the caller may resume it after that equation.
- **Should two recipes that start with the very same calls be told apart?** Here each takes what the other made during those calls, as a copy would, and reads it as its own twin. Telling them apart needs a random identity, for which every importing program would have to grant the Random port.

## Rules that must always hold
1. The weights that I get satisfy every equation that was accepted, exactly. Nothing is rounded, and no number is too large.
2. An equation that only repeats what I've already said is accepted.
3. An equation that contradicts the earlier ones is refused, I'm told how far off it is, and nothing changes.
4. The machine never guesses. If I multiply two unknowns or branch on one, it tells me.
5. An amount that my equations settle is given as a weight, and the amounts that I can still choose are named.
6. An equation eliminates at most one unknown, and touches only the values that mention it.
7. If I use an amount, a variable, a row, a table or a subroutine in a recipe that it doesn't belong to, I'm told, and don't get a weight for something else.

## Other rules
- Two unknown values can be compared if their difference is known, since that takes no guess.
- Dividing by an unknown is reported even for `x / x`, since x may turn out to be 0.
- An amount that depends on a free one has no weight, and isn't named as free.
- `weight` returns none for a name that no amount has. Names are compared exactly.
- A loop's count is worked out once. It has to be a whole number from 0 to 2^63 - 1.
- A fresh unknown counts as newer than every declared one, and its number skips names that are taken.
- If the closure for a branch, a loop or a subroutine fails, all of that construct is left out of the recipe.
- A body may go back to a copy of the recipe that it made itself. If it puts in any other recipe, the construct fails as `out_of_scope`, or with the body's own failure, and that recipe stays in place.
- Figures are written like `12`, `-0.25`, `.5` or `3/8`. Spaces, commas and exponents are refused.
- `to_fixed` rounds a tie to the even digit unless told otherwise, so rounded weights needn't add up to the batch.
- A run that's out of steps at the end of a pass is reported at the loop itself for `repeat`, without that loop's counter, and under the body's last label for `repeat_while`.
