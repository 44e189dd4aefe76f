# Reviews

## 2027-01-08
I read the code against the spec, and called the package from a separate program, through `stet add`. I compared 30,000 pairs of fractions, in every rounding mode, and 111,000 short texts for `Fraction.parse` with Python's fractions, and they all agreed. I timed recipes in several shapes and orders, ran the generated tests for three minutes, and planted slips to see what the claims permit. I found no wrong weight.

### Bugs, both fixed
1. **Reusing an amount took exponential time and memory.** 24 steps of `a = a.plus(a.times(share))` took 8 s and 7 GB, and each step doubled that. It should take no longer than the same steps on a variable. `total = term.plus(total)` was quadratic, at 15 s for 100,000 terms.
2. **A body that put back a saved copy of the recipe panicked,** or gave a run that `max_steps` couldn't stop. README.md promises a `Mistake` for a call that makes no sense.

### For the owner to decide
I tried each of these, and left it as it is. The owner has since decided that they all stay, and a bound can now rule out a negative weight.
- **A weight can be negative, with no warning.** Two powders that add up to 100 g, one of them 120 g, give -20 g. The alternative is a kind of unknown that can't be negative.
- **Recipes that start alike can still be mixed up.** If two copies each call `variable(0)`, one for silica and one for alumina, then adding to "silica" in the second recipe silently adds to its alumina. Refusing that needs the Random port in every importer.
- **`weight` gives none for a misspelled name,** just as for an amount that isn't settled. It could fail, as `fix` does, but every caller would have to change.
- **`solve` or `start` on an unfinished body panics.** It could fail with a `Mistake`, which every caller would then have to handle.
- **`max_steps` doesn't limit time.** Squaring 3/2 takes 2 ms for 16 passes and 0.4 s for 20. Running strangers' recipes would need a limit on digits.
- **Very long recipes can be quadratic.** A chain of 20,000 amounts tied from the newest back takes 5 s. A chain of 30,000 takes 1.6 s if its total is equated first, and 0.01 s if last. Choosing cheaper unknowns to eliminate would change which ones stay free. It doesn't matter at a glaze's size.

## 2027-01-08, after bounds and taking back
I read the code, and called the package from a separate program. I compared 15,000 random sessions of running, fixing and taking back with an interpreter of my own in Python. They had recursion, fresh unknowns, tied bounds, long fractions and limits on steps, and about 60,000 weights were taken back. Every weight, formula, range, mismatch and kind of refusal agreed. So did the ranges of 30 to 300 powders, against a second simplex. I also tried README.md's examples, Beale's example that makes a simplex cycle, a bound at each of 3,000,000 nested calls, and the same fixes in different orders. I found no wrong answer and no panic.

### Bugs, both of speed
1. **`solution()` takes minutes for a few hundred bounded powders.** Take `cheapest` from bench/main.stet without its `minimize`, run it, and call `solution()`. The run takes under 0.5 s, but `solution()` takes 0.85 s for 30 powders, 17 s for 100, 83 s for 200 and 184 s for 300. README.md says 0.02 s for 30 powders and 12 oxides, and a short simplex in plain Python gets the same exact ranges in 0.12 s, 2.7 s, 12 s and 33 s. She waits again after each choice, since there's no other way to read a weight or see what's free.
2. **One `take_back` can take 100 times as long as starting again.** Declare 200,000 amounts, equate their sum with 200,000, and run. Fix all but the last at 1, going from the last but one back to the first, and then take back the first. README.md says that this takes about as long as doing the other fixes again, and they took 0.1 s, after a run of 0.2 s. It took 35 s, and 172 s for 400,000. With 2,000 amounts from 0 to 2,005, each at least the one before, fixing them at 2,000 down to 1 took 1.1 s, and taking back the eighth took 32 s. It doesn't matter at a glaze's size.

### For the owner to decide
NOTES.md gives both of these as rules. I tried them, and either could hurt her.
- **A limit that a weight clashed with is lost, even if she takes the weight back at once.** Clay and ash are at least 0 and add up to 100, and the recipe's last line holds ash to at most 20. She fixes clay at 70, and the run stops at that line, off by 10. She takes back clay and resumes. The run ends with no further word, ash ranges from 0 to 100, and fixing clay at 50 gives ash = 50. The ticket says that a refused *weight* isn't tried again, and doesn't say that of a bound or an equation. The run could try it again, or tell her that it's still left out.
- **She can't always go from 1,000 g to 250 g,** which is the ticket's own example. Clay and ash are at least 0 and add up to the batch, ash is at most a fifth of it, and 3 × clay + ash is made least. If batch is fixed at 1000 before the run, taking it back is refused as `changes_extreme`, though the cheapest proportions are the same for any batch. It's also refused if she writes clay / batch = 3/5 for clay = 3/5 × batch. She's told why, but has to start again. This is the open question in NOTES.md.

## 2027-01-08, where the last review didn't look
I called the package from a separate program, and looked at reports, printing, building and memory. In 12,000 random sessions with loops, recursion, fixing and taking back, I checked 92,000 refusals by linear algebra in Python. Each time, the bounds in the way were enough, each was needed, and their order, their places and the mismatch were right. The cheapest mix of 30, 100 and 300 powders, written as in the demo, agreed with a second simplex. I also tried stating a glaze in several orders, 1,000 glazes in one recipe, empty rows, odd names, figures of 200,000 digits, an amount nested 2,000,000 deep, 40,000 bodies that fail, and copies of a machine in several tasks. I found no wrong weight and no panic.

### Bugs
1. **A long recipe can take gigabytes where megabytes would do.** Declare 20,000 amounts, equate their sum with 20,000, and then equate each with 1, from the last back to the first. Only one amount has a long formula at any time, so this should take about the 20 MB that it does from first to last. The run takes 12 GB, and 0.8 GB for 5,000 amounts and 3 GB for 10,000. A subroutine that returns a fresh unknown plus the result of calling itself takes 5 GB at a depth of 10,000. README.md and the first review speak only of quadratic *time*. It doesn't matter at a glaze's size.
2. **A printed report can point at the wrong statement, when two loop counters happen to be equal.** Declare a, and label everything "tiles". A subroutine of t repeats twice, with counter o, and holds a to at most 50 - t - o. The top level repeats twice, holding a to at most 90 and then calling the subroutine with its counter. After the run, fixing a at 60 prints `the weight is off by -12, with tiles[1] in the way`. That's the name of the bound of 90, which isn't in the way. It should be `tiles[1]: tiles[1]`, as the value has it, since nothing recurses. A `Stop` does the same: it prints `tiles[1]: tiles[2]` for passes 1 and 2, but just `tiles[1]` for passes 1 and 1.

### For the owner to decide
- **A powder that's named by a number prints like a weight.** Frits often are. With amounts named "3134" and "silica" equated, the solution prints `3134 is free` and `silica = 3134`. The values are right. Such a name could be quoted.
- **The demo prints ends of ranges that she can't fix.** It says `whiting from 65.6 to 216.2 g` and `kaolin from 54.9 to 116.7 g`, and all four of those weights are refused, since the exact ends are just inside. It could round inward.
- **A call in a loop's condition is made just once.** With v at 0 and a subroutine that doubles, `repeat_while(recipe.call(twice, [v.value()]).is_below(10), …)` is still running after 1,000,000 steps, though the body adds 1 to v. The comment on `call` warns that its result is kept. README.md doesn't, and says that an Amount is worked out each time that it's used.
- **Repeating a bound isn't free.** README.md says that thousands of bounds can take quadratic time, and that includes the same two again and again. With a + b = 100, a loop that holds each to at least 0 takes 0.3 s for 2,000 passes, 33 s for 20,000 and 218 s for 50,000.
- **A few bounds can take exponential time,** if they're made to. The greatest over the Klee-Minty cube takes 2 s for 18 amounts and 41 s for 22. It would matter only for running strangers' recipes.
