# Notes

## Open questions
- **Should a negative weight be refused?** Some proportions can only be met by taking a powder away. The spec doesn't say that amounts are positive, and an unknown may be a difference, so the exact negative answer is returned.
- **Does a refused equation end the run?** The spec only says that it changes nothing. Here the run stops, so that nobody can miss the refusal, and the caller may resume it after that equation.

## Rules that must always hold
1. The weights that I get satisfy every equation that was accepted, exactly. Nothing is rounded, and no number is too large.
2. An equation that only repeats what I've already said is accepted.
3. An equation that contradicts the earlier ones is refused, I'm told how far off it is, and nothing changes.
4. The machine never guesses. If I multiply two unknowns or branch on one, it tells me.
5. An amount that my equations settle is given as a weight, and the amounts that I can still choose are named.
6. An equation eliminates at most one unknown, and touches only the values that mention it.
