# unknowns

This Stet package works out the weights in a recipe from what you know about them, such as the proportions of oxides that you want in a glaze. It gives exact weights as fractions, and names the amounts that you can still choose, with their ranges. It has no chemistry in it, so the figures are yours.

You build a recipe by calls, with equations, bounds, loops and subroutines, and a bytecode machine solves each equation as it reaches it. [What's proved, and what's tested](#whats-proved-and-whats-tested) says how far you can rely on each rule.

## Solving a first recipe
Make a program, and add the package to it.

```sh
stet new my_glaze tool empty
cd my_glaze
stet add PATH/TO/THIS/FOLDER glaze/unknowns
```
Put this in src/main.stet, and run it with `stet run src/main.stet`. It finds how much feldspar and flint make a batch that's four fifths silica, and prints the lines below it.

```stet
import glaze/unknowns { Fraction, Recipe }

fn main() {
  var recipe = Recipe.new()
  batch = recipe.unknown("batch")
  weights = recipe.unknowns(["feldspar", "flint"])
  silica_share = recipe.figures([Fraction.parse("0.685"), Fraction(1)])

  // Add up the silica that the powders supply, though their weights aren't known.
  silica = recipe.variable(0)
  recipe.repeat(weights.size, (edit pass, powder) => {
    pass.increase(silica, weights.at(powder).times(silica_share.at(powder)))
  })

  recipe.equate(silica, batch.times(Fraction(4, 5)))
  recipe.equate(weights.sum(), batch)
  Console.print("{recipe.solve()}")

  recipe.equate(batch, 100)
  if recipe.solve().weight("flint") is some(grams) {
    Console.print("Weigh out {grams.to_fixed(1)} g of flint, or exactly {grams}")
  }

  recipe.label("use up the bag")
  recipe.equate(weights.at(0), 60)
  _ = recipe.solve() catch stop { Console.print("{stop}") }
}
```
```text
batch is free
feldspar = 40/63 * batch
flint = 23/63 * batch
Weigh out 36.5 g of flint, or exactly 2300/63
use up the bag: the equation is off by 220/63
```
[demo/main.stet](demo/main.stet) works out a whole stoneware glaze from its oxides, and then its ranges and its cheapest mix. Run it from this folder with `stet run demo/main.stet`. It rounds ranges to the nearest tenth of a gram, so an end that it prints may be refused. Round yours inward, as [Bounds and ranges](#bounds-and-ranges) says.

## Building a recipe
An `Amount` is an expression, made with `plus`, `minus`, `times` and `over`. Its arithmetic is done each time that the machine reaches a statement that uses it, and a part that it uses twice is worked out just once. An Int, a Fraction or a Variable can be passed for one, and `Amount.of(100)` converts it. `is_below`, `is_at_most`, `is_exactly`, `differs_from`, `is_at_least` and `is_above` make a condition.

| Call on a `Recipe` | What it adds |
|-|-|
| `unknown(name)`, `unknowns(names)` | One amount to solve for, or a row of them. Top level only. |
| `fresh_unknown(stem)` | A new unknown each time that it runs, named `stem#1`, `stem#2` and so on. |
| `figures(list)`, `table(rows)` | Known figures, read with `at(position)` and `at(row, column)`, from 0. |
| `equate(left, right)` | An equation. |
| `at_least(left, right)`, `at_most(left, right)` | A bound. Like an equation, it takes its sides' values when it's reached, and holds from then on. |
| `minimize(amount)`, `maximize(amount)` | An equation between the amount and the least or greatest that it can be so far. Ties stay open. |
| `variable(initial)`, `set(variable, value)`, `increase(variable, extra)` | A variable, and changes to it. It lasts until the end of its block. |
| `when(condition, body)`, `when_else(condition, body, otherwise)` | A branch. |
| `repeat(count, body)`, `repeat_while(condition, body)` | A loop. |
| `subroutine(parameters, body)` | A subroutine, whose body returns an Amount. Top level only. |
| `call(subroutine, arguments)`, `recurse(arguments)` | A call, which is made where it's written. It returns an Amount for the result. |
| `label(text)` | A name for the statements that follow, for reports. |

Using a call's result doesn't make the call again. So a `repeat_while` with a `call` in its condition tests the same result on every pass, and may never end. Put the result in a variable instead, and set that from a new call at the end of the body.

```stet
import glaze/unknowns { Recipe }

fn main() {
  var recipe = Recipe.new()
  (a, v) = (recipe.unknown("a"), recipe.variable(0))
  twice = recipe.subroutine(1, (edit _, given) => given[0].times(2))

  doubled = recipe.variable(recipe.call(twice, [v.value()]))
  recipe.repeat_while(doubled.value().is_below(10), (edit pass) => {
    pass.increase(v, 1)
    pass.set(doubled, pass.call(twice, [v.value()]))
  })

  recipe.equate(a, v)
  Console.print("{recipe.solve()}")
}
```
```text
a = 5
```
A call that makes no sense, such as a second unknown with the same name, fails with a `Mistake`. An Amount, a Variable, a Row, a Table or a Subroutine works with the recipe that made it, or a later copy, and any other recipe refuses it as `out_of_scope`. A recipe that was built by the very same calls up to that point counts as a copy.

Two mistakes panic instead. One is dividing by zero with `Fraction` itself, outside a recipe. The other is calling `solve` or `start` on a body that's still being built, or on a copy of one.

## Running it
`recipe.solve()` returns a `Solution`. Its `weight(name)` is a settled amount, `free` names those that you can still choose, and `amounts` gives every amount as a formula in the free ones. Where there's a choice, the unknowns that were declared first stay free.

In a printed solution or formula, a name that begins with a digit, a point, a plus or a minus is in double quotes, as in `silica = "3134"`. Calls and values use the plain name.

A redundant equation or bound is accepted. Otherwise, a statement that can't be carried out changes nothing, and the run fails with a `Stop`. That says where it was, by labels and loop counters, and has one of these problems:

| Problem | When |
|-|-|
| `contradiction(mismatch)` | An equation disagrees with the earlier ones. The mismatch is its left side minus its right. |
| `out_of_bounds(conflict)` | An equation agrees with the earlier ones, but bounds rule it out. |
| `impossible_bound(conflict)` | No solution meets a bound. |
| `no_least`, `no_greatest` | An amount has no limit that way. The problem holds its formula. |
| `product_of_unknowns`, `division_by_unknown`, `branch_on_unknown`, `unknown_count`, `unknown_position` | A value had to be known by then. The problem holds its formula. |
| `division_by_zero`, `bad_count`, `bad_position` | A known value can't be used there. |
| `out_of_steps` | The run needs more calls and loop passes than the `max_steps` that you gave. There's no limit by default. |

`max_steps` stops a recipe that would never end, but it doesn't limit time. Numbers can grow with each step, and a few contrived bounds can take exponential time.

A printed stop or refusal gives each place that has a label or a counter, outermost first, as in `tiles[1]: tiles[1]`. Four or more in a row that print alike are given once, as in `layers (4 times)`.

To carry on from a stop, keep the machine: `var machine = recipe.start()`, and then `machine.run()`. At a stop or at the end, `machine.solution()` says what's known, and `machine.fix(name, weight)` chooses an amount. Another `run()` tries the statement again. But it leaves out a refused equation or bound for good, unless you've taken back a weight since the stop.

## Bounds and ranges
A *solution* is a weight for every amount that meets all the equations and bounds accepted so far. A weight may be negative unless you bound it.

```stet
import glaze/unknowns { Fraction, Recipe }

fn main() {
  var recipe = Recipe.new()
  (feldspar, flint) = (recipe.unknown("feldspar"), recipe.unknown("flint"))
  recipe.at_least(feldspar, 0)
  recipe.at_least(flint, 0)
  recipe.equate(feldspar.plus(flint), 100)
  silica = feldspar.times(Fraction.parse("0.685")).plus(flint)
  recipe.label("low")
  recipe.at_least(silica, 78)
  recipe.label("high")
  recipe.at_most(silica, 80)

  var machine = recipe.start()
  machine.run()
  Console.print("{machine.solution()}")
  machine.fix("feldspar", Fraction(60)) catch refusal { Console.print("{refusal}") }

  recipe.minimize(feldspar.times(3).plus(flint.times(2)))
  Console.print("{recipe.solve()}")
}
```
```text
feldspar is free, from 4000/63 to 4400/63
flint = 100 - feldspar, from 1900/63 to 2300/63
the weight is off by 220/63, with high in the way
feldspar = 4000/63
flint = 2300/63
```
- `solution.range(name)` gives a `Range`, whose `lowest` or `highest` is none where there's no limit. Fix free amounts one at a time, since each choice may narrow the rest.
- Round a range's ends inward, with `lowest.to_fixed(1, :ceiling)` and `highest.to_fixed(1, :floor)`. To the nearest tenth, a range from 1/3 to 2/3 has the ends 0.3 and 0.7, and both are refused. Rounded inward they're 0.4 and 0.6, and either is accepted. If the rounded ends cross, you need more places.
- `solve()` and `solution()` work out every range. To read weights without waiting for those, use `machine.formulas()`. It returns `Formulas`, which has the same `weight(name)`, `free` and `amounts`, and prints without ranges.
- Where bounds leave an amount or a combination just one value, it's known from then on. A branch on a value that can still vary is reported, whatever its range.
- A `Conflict` has the `mismatch`, which is left minus right, as near to 0 as any solution brings it. Its `in_the_way` lists bounds that rule the statement out, along with your equations, and wouldn't if any one were dropped. They're in the order accepted, each with the places that a `Stop` there would have. `fix` fails with `out_of_bounds(conflict)` too.
- If only bounds settle a factor of a product of two amounts, it counts as its plain number, and those bounds aren't named for that. So if bounds hold a at 0, then a × c = 1 is refused with no bound in the way.

## Taking back a weight
`machine.take_back(name)` undoes every `fix` of that amount. Your other fixed weights stay, even one that only repeated what was settled, and the run resumes from where it was. A weight that was refused isn't tried again.

If the run has stopped at a refused equation or bound, and you take back any weight before resuming, the next `run()` tries that statement again, as if it had just reached it. It may be accepted, or stop the run again. Taking back doesn't itself impose the statement, and a refused `take_back` doesn't count. If you resume with nothing taken back since the stop, the statement is left out for good, whatever you take back later.

```stet
import glaze/unknowns { Fraction, Recipe }

fn main() {
  var recipe = Recipe.new()
  (batch, feldspar) = (recipe.unknown("batch"), recipe.unknown("feldspar"))
  recipe.equate(feldspar, batch.times(Fraction(3, 5)))

  var machine = recipe.start()
  machine.fix("batch", Fraction(1000))
  machine.run()
  machine.take_back("batch")
  Console.print("{machine.solution()}")
  machine.fix("batch", Fraction(250))
  Console.print("{machine.solution()}")
  machine.take_back("feldspar") catch refusal { Console.print("{refusal}") }
}
```
```text
batch is free
feldspar = 3/5 * batch
batch = 250
feldspar = 150
no weight is fixed for "feldspar"
```
If it fails, nothing changes, and a `TakeBackRefusal` says why:

| Refusal | When |
|-|-|
| `no_such_amount(name)`, `not_fixed(name)` | No amount has that name, or you have no weight fixed for it. |
| `needed_by_run(stop)` | With just your other weights, the run would have stopped at a statement that it has passed. So once x = 2 has taken it through x × y = 6, x can't be taken back, unless you fix y first. |
| `changes_extreme(places)` | With just your other weights, a least or a greatest that the run has passed would have been different. |

So unlike the batch above, one that a cheapest mix was worked out from can't be taken back. If you fix the batch at 1,000 and the run then makes the cost least, that least is the cost of 1,000 g, and taking back the batch fails with `changes_extreme`. To try several weights for an amount that the run relies on, keep a `copy machine` from before you fix it.

## Time and memory
These are rough times to solve, from [bench/main.stet](bench/main.stet), on one core.

| Recipe | Time |
|-|-|
| 12, 40 and 100 powders, each in every equation | 0.7 ms, 60 ms and 2.3 s, mostly in long fractions |
| A chain of 200,000 amounts, each tied to the one before | 0.2 s |
| A chain of 3,000, tied from the newest back, which takes quadratic time | 0.15 s |
| The cheapest mix of 100 powders, with limits on 12 oxides | 0.5 s |
| All the ranges of 30, 100 and 300 powders, with limits on 12 oxides | 0.1 s, 1 s and 6 s |
| `formulas()` for the same, after the run | Under 1 ms |
| 10,000,000 passes of a loop that calls a subroutine | 0.5 s |

Those limits are on shares of four decimal places, with no pattern. Each `solution()` works out every range again. That can take 30 times as long where floats can't guess: if figures differ only after about nine digits, or one recipe has dozens of unrelated glazes. Thousands of bounds can take quadratic time: making each of 2,000 bounded amounts greatest takes 0.4 s.

Taking back a weight redoes the other fixes, oldest amount first, and any part of the run that came after the first fix. If you fixed the newest amounts first, it can take far longer than the fixes did. With 200,000 amounts that have a given sum, it took 60 s, where the fixes took 0.2 s.

A run needs memory for the formulas that it holds at one time, so a sum of 10,000 amounts takes under 20 MB, whether it's settled from last to first or built by recursion. A variable or a call's result holds its formula until it's replaced, or the subroutine that it's in returns.

## What's proved, and what's tested
The proofs are about single instructions, and take each equation or bound as the machine has worked it out. **That the machine runs the statements which your recipe says is only tested.** The proofs also say nothing of a call that panics or never ends.

| Rule | How far | What's proved | What's only tested |
|-|-|-|-|
| The weights meet every accepted equation and bound. | **Proved** | A weight from `solution` or `formulas` is that amount's weight in every solution. Running and fixing never drop anything that has been accepted. | |
| There's always a solution. | **Proved** without bounds, and **checked** with them | Without bounds, it always holds. With them, it holds because the machine checks every bound after each new one and each move of the tableau. | The search behind each bound always ends. |
| An equation, a bound or a fixed weight is refused exactly when no solution meets it. | **Proved** | It holds for all three, so one that repeats the others is accepted. | |
| A refusal changes nothing. | **Proved** | A refused `fix` or `take_back` leaves the whole machine as it was. An equation or a bound that's refused leaves the stored values and the bounds as they were, and so does an equation that repeats earlier equations. | |
| A refusal says how far off it is, and which bounds are in the way. | **Mostly tested** | The mismatch that's worked out for an equation's `contradiction` is exact. | What you're shown is right, including the mismatch, the places and the bounds in the way. |
| A settled amount has a weight, and the free ones are named. | **Proved** without bounds, and **tested** with them | Without bounds, an amount has no weight only if two solutions disagree about it. The free amounts can then be chosen in any way, and the others' formulas give a solution. | The machine notices whenever bounds leave an amount or a combination just one value. |
| A range is exact. | **Partly proved** | Some solution reaches each end that's found, and none goes beyond it. That holds whatever the floats guess, since each guess is checked as it's used. | There's really no limit where no end is given. The weights between the ends can be fixed. `range` looks up the ends that were found. |
| `minimize` and `maximize` keep just the best solutions. | **Partly proved** | The step behind both keeps just the solutions in which a value is greatest, or changes nothing if it finds no limit. | That value is the amount for `maximize`, and its negative for `minimize`. There's really no limit if the run stops there. |
| Taking back undoes just that weight, if you haven't called `run` since your first `fix`. | **Proved** | Any fixed weight can be taken back, which leaves the solutions that you'd have had without it. Fixing it again is accepted, and restores the earlier solutions. | The formulas and ranges come back the same too. |
| Taking back undoes just that weight, after a `run`. | **Mostly tested** | The other weights on the machine's list of fixes still hold. | `run` leaves that list alone. Taking back is refused just when it should be. The weight really goes, no amount, equation or bound is lost, and fixing it again restores everything. |
| Resuming tries a refused statement again only after a taking back. | **Mostly tested** | Taking back keeps the run's place, and cancels the leaving out. | The next run then tries the statement again, and otherwise leaves it out. |
| The machine never guesses. | **Partly proved** | A value never counts as known if two solutions disagree about it. Multiply fails exactly when both its values are unknown, and divide when its divisor is unknown or zero. The checks on a condition, a count and a position never accept an unknown value. | A run stops when one of those checks fails, and a branch goes the right way. |
| Arithmetic is exact, at any size. | **Proved** | Adding, subtracting, multiplying and dividing fractions gives the exact answer. The four instructions for those give the exact result in every solution, and without bounds, for any weights at all. | Fractions are parsed, printed, rounded, reduced and compared rightly, including by `==`. |
| An equation eliminates at most one unknown, and changes only the values that mention it. | **Proved** | That holds whether it's given or forced. The values that do change come to the same number in every solution. The index lists exactly the values that mention each unknown. A value's terms are sorted, and none is zero. | It spends no time on the values that it leaves alone. |
| The machine runs what the recipe says. | **Tested** | | That covers the compiler, loading and storing, the stack, jumps, loops, calls, tables, resuming and the names of fresh unknowns. No partial result is kept across an equation. |
| A part that an amount uses twice is worked out once. | **Tested** | | Equal parts are found by their SHA-256 hashes, which are trusted not to collide. |
| A handle from another recipe is refused. | **Tested** | | Recipes are told apart by a 64-bit hash, which guards against mistakes and not against forgery. |
| Reports and solutions print as shown. | **Tested** | | Every place with a label or a counter can be read back from a report. |
| Ranges are quick, and a run needs little memory. | **Tested** | | Scripts try both at full size. |

The proofs rest on a few checks at run time, which only a bug in this package could fail. Besides the one on bounds, the machine checks its indexes, that only an equation changes an amount, and that no stored value mentions an eliminated unknown. Long fractions check that cancelling a common factor leaves no remainder.

The main tests are random recipes, which use every kind of statement, with recursion, limits on steps and bodies that fail to build. They're compared with a plain interpreter that shares no code with the package, down to what each stop reports and where, and their answers are put back into every accepted equation and bound. That interpreter finds ranges by another method, and checks that the bounds said to be in the way are enough, and that each is needed. Weights are also fixed and taken back at random between runs, and after each call the interpreter starts afresh with those that remain.

## How it works
A value is a constant and a list of terms sorted by unknown ([src/linear.stet](src/linear.stet)). Each equation is solved for its newest unknown, and an index leads to just the values that mention it ([src/solver.stet](src/solver.stet), [src/mentions.stet](src/mentions.stet)). Fractions are stored inline until they outgrow 64 bits, and then have no limit. [src/bytecode.stet](src/bytecode.stet) lists the instructions.

From its first bound on, a machine also keeps a simplex tableau in exact fractions ([src/tableau.stet](src/tableau.stet)), and a second solver for the equations that bounds force ([src/bounds.stet](src/bounds.stet)). To find many ranges quickly ([src/ranges/survey.stet](src/ranges/survey.stet)), a copy of the tableau in floats guesses which bounds meet at each end. That end is then worked out and checked in exact fractions. If the check fails, the exact tableau finds the end instead, so rounding can only cost time.

While any weight is fixed, a machine keeps a copy of itself from before the first one. To take one back, it gives that copy the other weights, and has it retrace any part of the run that came later ([src/machine/choices.stet](src/machine/choices.stet)).

## Working on the package
Check a change with `stet prove --thorough`, and then `stet test --thorough --scripts`. [NOTES.md](NOTES.md) has the rules that must always hold, and the finer ones that this page leaves out.

| Where | What's there |
|-|-|
| unknowns.stet | It names everything that's public. |
| src/ | This is the code, with its claims. A .tests file beside a module tests its insides, and the longer proofs are in src/proofs/. |
| tests/ | These tests use the package as a caller would. tests/random/ has the random recipes and the plain interpreter. |
| test/ | These are scripts, which time the ranges and limit memory at full size. A test couldn't do that, since its clock is simulated and it runs more slowly. `stet test --scripts` looks for scripts only in a folder of this name, which is why there's both a test/ and a tests/. |
| samples/ | The tests, the scripts and the benchmark share these large recipes. |
| demo/, bench/ | These are an example program and a benchmark. |
| proofs/ | `stet prove` saves slow searches here. Commit what it writes. |
