# Reviews

## 2027-01-08
I read the code against the spec, and called the package from a separate program, through `stet add`. I compared 30,000 pairs of fractions, in every rounding mode, and 111,000 short texts for `Fraction.parse` with Python's fractions, and they all agreed. I timed recipes in several shapes and orders, ran the generated tests for three minutes, and planted slips to see what the claims permit. I found no wrong weight.

### Bugs, both fixed
1. **Reusing an amount took exponential time and memory.** 24 steps of `a = a.plus(a.times(share))` took 8 s and 7 GB, and each step doubled that. It should take no longer than the same steps on a variable. `total = term.plus(total)` was quadratic, at 15 s for 100,000 terms.
2. **A body that put back a saved copy of the recipe panicked,** or gave a run that `max_steps` couldn't stop. README.md promises a `Mistake` for a call that makes no sense.

### For the owner to decide
I tried each of these, and left it as it is. The owner has since decided that they all stay, and a bound can now rule out a negative weight.
- **A weight can be negative, with no warning.** Two powders that add up to 100 g, one of them 120 g, give -20 g. The alternative is a kind of unknown that can't be negative.
- **Recipes that start alike can still be mixed up.** If two copies each call `variable(0)`, one for silica and one for alumina, then adding to "silica" in the second recipe silently adds to its alumina. Refusing that needs the Random port in every importer.
- **`weight` gives none for a misspelled name,** just as for an amount that isn't settled. It could fail, as `fix` does, but every caller would have to change.
- **`solve` or `start` on an unfinished body panics.** It could fail with a `Mistake`, which every caller would then have to handle.
- **`max_steps` doesn't limit time.** Squaring 3/2 takes 2 ms for 16 passes and 0.4 s for 20. Running strangers' recipes would need a limit on digits.
- **Very long recipes can be quadratic.** A chain of 20,000 amounts tied from the newest back takes 5 s. A chain of 30,000 takes 1.6 s if its total is equated first, and 0.01 s if last. Choosing cheaper unknowns to eliminate would change which ones stay free. It doesn't matter at a glaze's size.
