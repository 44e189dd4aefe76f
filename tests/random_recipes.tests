// Runs random recipes on the machine and on a plain interpreter, and compares all that they report.

import random
import unknowns {
  Amount, Condition, Formula, Formulas, Fraction, Machine, Place, Problem, Recipe, Row, Solution,
  Stop, Subroutine, Table, Variable,
}
import ./helpers { fractions }
import ./model { Event, Fixed, Model, Bound, Reason, Refused, Session, Spot, run_on_model, unknown }
import ./plain { Ratio, Vector, ratio, reduced, settled, unit, vector }
import ./plain_bounds { Span, span }
import ./scripts {
  Construct, Expression, Script, Statement, Test, boxed_script, counted_back, crowded_script,
  declared_names, global_variables, random_script, row_figures, stems, table_figures,
}

// What a script's statements refer to in the real recipe, at one point in it.
data Handles {
  unknowns: Row,
  figures: Row,
  entries: Table,
  variables: List<Variable>,
  locals: List<Amount> = [Amount.of(1)],
  counter: Amount = Amount.of(1),
  depth: Amount = Amount.of(2),
  subroutines: List<Subroutine> = [],
}

fn Handles.variable(self, count: Size) -> Variable {
  @variables[counted_back(count, @variables.size)]
}

fn Handles.amount(self, expression: Expression) -> Amount {
  match expression {
    :number(top, bottom) => Amount.of(Fraction(top, bottom))
    :unknown(at) => @unknowns.at(@amount(at))
    :figure(at) => @figures.at(@amount(at))
    :entry(row, column) => @entries.at(@amount(row), @amount(column))
    :variable(count) => @variable(count).value()
    :local(count) => @locals[counted_back(count, @locals.size)]
    :counter => @counter
    :depth => @depth
    :binary(:plus, a, b) => @amount(a).plus(@amount(b))
    :binary(:minus, a, b) => @amount(a).minus(@amount(b))
    :binary(:times, a, b) => @amount(a).times(@amount(b))
    :binary(:over, a, b) => @amount(a).over(@amount(b))
  }
}

fn Handles.condition(self, test: Test) -> Condition {
  (left, right) = (@amount(test.left), @amount(test.right))
  match test.relation {
    :below => left.is_below(right)
    :at_most => left.is_at_most(right)
    :exactly => left.is_exactly(right)
    :differs => left.differs_from(right)
    :at_least => left.is_at_least(right)
    :above => left.is_above(right)
  }
}

// Returns the handles as they are at the end of the block.
fn build(edit recipe: Recipe, block: [Statement], take handles: Handles) -> ignorable Handles {
  for statement in block {
    match statement {
      :equate(a, b) => recipe.equate(handles.amount(a), handles.amount(b))
      :bound(a, :least, b) => recipe.at_least(handles.amount(a), handles.amount(b))
      :bound(a, :most, b) => recipe.at_most(handles.amount(a), handles.amount(b))
      :extreme(:least, value) => recipe.minimize(handles.amount(value))
      :extreme(:most, value) => recipe.maximize(handles.amount(value))
      :fresh_unknown(stem) => handles.locals.push(recipe.fresh_unknown(stems[stem]))
      :variable(initial) => handles.variables.push(recipe.variable(handles.amount(initial)))
      :set(count, value) => recipe.set(handles.variable(count), handles.amount(value))
      :increase(count, extra) => recipe.increase(handles.variable(count), handles.amount(extra))
      :when(test, body) =>
        recipe.when(handles.condition(test), (edit inner) => { build(edit inner, body, handles) })
      :when_else(test, yes, no) => recipe.when_else(
        handles.condition(test),
        (edit inner) => { build(edit inner, yes, handles) },
        (edit inner) => { build(edit inner, no, handles) },
      )
      :repeat(count, body) => recipe.repeat(handles.amount(count), (edit inner, counter) => {
        build(edit inner, body, Handles { ..handles, counter, locals: handles.locals + [counter] })
      })
      :repeat_while(test, body) => recipe.repeat_while(handles.condition(test), (edit inner) => {
        build(edit inner, body, handles)
      })
      :call(callee, arguments) => {
        amounts = arguments.map(argument => handles.amount(argument))
        result = match handles.subroutines.get(callee) {
          some(subroutine) => recipe.call(subroutine, amounts)
          none => recipe.recurse(amounts)
        }

        handles.locals.push(result)
      }
      :label(label) => recipe.label(label)
      :abandoned(construct, body) => abandon(edit recipe, construct, body, handles) catch _ {}
    }
  }

  handles
}

fn abandon(edit recipe: Recipe, construct: Construct, body: [Statement], handles: Handles) {
  always = Amount.of(0).is_below(1)
  match construct {
    :when => recipe.when(always, (edit inner) => build_and_fail(edit inner, body, handles))
    :otherwise => recipe.when_else(
      always,
      (edit inner) => { build(edit inner, body, handles) },
      (edit inner) => build_and_fail(edit inner, body, handles),
    )
    :repeat => recipe.repeat(2, (edit inner, _) => build_and_fail(edit inner, body, handles))
    :repeat_while =>
      recipe.repeat_while(always, (edit inner) => build_and_fail(edit inner, body, handles))
    :subroutine => {
      _ = recipe.subroutine(1, (edit inner, given) => {
        build_and_fail(edit inner, body, handles)
        given[0]
      })
    }
  }
}

fn build_and_fail(edit recipe: Recipe, body: [Statement], handles: Handles) {
  build(edit recipe, body, handles)
  _ = recipe.unknown("not at the top level")
}

fn recipe_for(script: Script) -> Recipe {
  var recipe = Recipe.new()
  var handles = Handles {
    unknowns: recipe.unknowns(declared_names),
    figures: recipe.figures(fractions(row_figures)),
    entries: recipe.table(table_figures.map(row => fractions(row))),
    variables: List.filled_by(global_variables, _ => recipe.variable(0)),
  }

  for routine in script.routines {
    subroutine = recipe.subroutine(routine.parameters, (edit body, given) => {
      at_start = Handles { ..handles, locals: handles.locals + given, depth: given[0] }
      build(edit body, routine.body, at_start).amount(routine.returned)
    })

    handles.subroutines.push(subroutine)
  }

  build(edit recipe, script.main, handles)
  recipe
}

// The model only says when to give up, and judges the bounds that are said to be in the way.
fn run_on_machine(script: Script, model: Model) -> (List<Event>, Machine) {
  var machine = recipe_for(script).start(), events = List<Event>(), refusals = 0
  loop {
    is_last = model.gave_up and events.size + 1 == model.events.size
    machine.run(if is_last { model.last_max_steps } else { script.max_steps }) catch stop {
      solution = machine.solution()
      reason = to_reason(stop.problem, solution.amounts.keys())
      events.push(Event { reason, spots: to_spots(stop.places) })
      if is_last or events.last() != model.events.get(events.size - 1) { return (events, machine) }
      if in_the_way(stop.problem) is some(named) {
        expect is_explained(model.refusals[refusals], named.map(to_spots))
        refusals += 1
      }

      if reason is :needs(_, _) | :no_limit(_, _) {
        oldest = solution.free[0]
        machine.fix(oldest, to_fraction(span_of(solution, oldest).nearest_to(ratio(2))))
      }

      continue
    }

    return (events, machine)
  }
}

fn in_the_way(problem: Problem) -> List<List<Place>>? {
  match problem {
    :contradiction(_) => List<List<Place>>()
    :out_of_bounds(conflict) | :impossible_bound(conflict) => conflict.in_the_way
    else => none
  }
}

// Whether bounds at these places, in this order, rule the statement out, and each is needed.
// Several bounds can have the same place, so every way to read the places is tried.
fn is_explained(
  refused: Refused,
  named: [List<Spot>],
  from: Size = 0,
  chosen: [Vector] = [],
) -> Bool {
  if named.is_empty() {
    return rules_out(refused, chosen)
      and every at in 0..chosen.size { not rules_out(refused, chosen[..at] + chosen[at + 1..]) }
  }

  for at in from..refused.bounds.size {
    Bound { value, spots } = refused.bounds[at]
    if spots == named[0] and is_explained(refused, named[1..], at + 1, chosen + [value]) {
      return true
    }
  }

  false
}

fn rules_out(refused: Refused, bounds: [Vector]) -> Bool {
  span(refused.wanted, refused.given, bounds).highest is some(highest) and highest.top.negative
}

fn to_spots(places: [Place]) -> List<Spot> { places.map(place => (place.label, place.counters)) }

fn span_of(solution: Solution, name: Str) -> Span {
  range = solution.range(name) else panic("the name is an amount's")
  Span { lowest: range.lowest.map(to_ratio), highest: range.highest.map(to_ratio) }
}

fn to_fraction(number: Ratio) -> Fraction { Fraction.from_integers(number.top, number.bottom) }

fn to_event(stop: Stop, names: [Text]) -> Event {
  Event { reason: to_reason(stop.problem, names), spots: to_spots(stop.places) }
}

fn to_reason(problem: Problem, names: [Text]) -> Reason {
  match problem {
    :contradiction(mismatch) => :contradiction(to_ratio(mismatch))
    :out_of_bounds(conflict) => :out_of_bounds(to_ratio(conflict.mismatch))
    :impossible_bound(conflict) => :impossible_bound(to_ratio(conflict.mismatch))
    :no_least(amount) => :no_limit(:least, to_vector(amount, names))
    :no_greatest(amount) => :no_limit(:most, to_vector(amount, names))
    :product_of_unknowns(a, b) => :needs(:factor, [to_vector(a, names), to_vector(b, names)])
    :division_by_unknown(divisor) => :needs(:divisor, [to_vector(divisor, names)])
    :branch_on_unknown(difference) => :needs(:test, [to_vector(difference, names)])
    :unknown_count(count) => :needs(:count, [to_vector(count, names)])
    :unknown_position(position) => :needs(:position, [to_vector(position, names)])
    :division_by_zero => :division_by_zero
    :bad_count(count) => :bad_count(to_ratio(count))
    :bad_position(position, size) => :bad_position(to_ratio(position), size)
    :out_of_steps => :out_of_steps
  }
}

fn to_ratio(fraction: Fraction) -> Ratio {
  Ratio { top: fraction.numerator(), bottom: fraction.denominator() }
}

fn to_vector(formula: Formula, names: [Text]) -> Vector {
  multiples = names.map(name => to_ratio(formula.multiples.get(name) else Fraction(0)))
  vector([to_ratio(formula.constant)] + multiples)
}

test "the machine agrees with a plain interpreter, and meets every accepted equation" (seed: u64) {
  set_time_limit(120s)
  compare(random_script(seed))
}

test "it agrees when bounds are among the statements" (seed: u64) {
  set_time_limit(120s)
  compare(random_script(seed, has_bounds: true))
}

test "it agrees when many bounds crowd a few unknowns" (seed: u64) {
  set_time_limit(120s)
  compare(crowded_script(seed))
}

fn compare(script: Script) {
  model = run_on_model(script)
  (events, machine) = run_on_machine(script, model)
  expect events == model.events
  compare_solution(machine.solution(), model)

  weights = weigh_out(machine)
  expect model.given.all(equation => weighed(equation, weights).top.is_zero())
  expect model.bounds.all(bound => not weighed(bound.value, weights).top.negative)
}

fn compare_solution(solution: Solution, model: Model) {
  expect solution.amounts.keys() == model.names

  amounts = model.names.map(name => to_vector(solution.amounts[name], model.names))
  var free = List<Text>()
  for at, name in model.names {
    expect amounts[at] == reduced(unknown(at), model.accepted)
    expect solution.weight(name).map(to_ratio) == settled(unknown(at), model.accepted)
    expect span_of(solution, name) == model.range(unknown(at))
    if model.is_free(at) { free.push(name) }
  }

  expect solution.free == free

  // This part only substitutes, so it doesn't depend on either side's elimination.
  for equation in model.accepted {
    var remainder = unit(0, equation.part(0))
    for at, amount in amounts {
      remainder = remainder.plus(amount.scaled(equation.part(at + 1)))
    }

    expect remainder == unit(0, ratio(0))
  }
}

// Fixes each amount in turn, newest first, at an end of its range if it has one. On the way, each
// end has to be taken, and a weight just beyond it refused.
fn weigh_out(take machine: Machine) -> List<Ratio> {
  var weights = List<Ratio>()
  for name in reverse machine.solution().amounts.keys() {
    solution = machine.solution()
    expect machine.formulas() == Formulas { amounts: solution.amounts, free: solution.free }
    range = solution.range(name) else panic("the name is an amount's")
    expect solution.weight(name) == if range.lowest == range.highest { range.lowest } else { none }
    for (limit, hair) in [(range.lowest, Fraction(-1, 1000)), (range.highest, Fraction(1, 1000))] {
      end = limit else continue
      expect machine.fix(name, end.plus(hair)) fails _
      var other = copy machine
      other.fix(name, end)
    }

    expect machine.solution() == solution
    weight = range.highest else range.lowest else Fraction(1)
    machine.fix(name, weight)
    weights.insert(0, to_ratio(weight))
  }

  weights
}

fn weighed(value: Vector, weights: [Ratio]) -> Ratio {
  var total = value.part(0)
  for at, weight in weights { total = total.plus(weight.times(value.part(at + 1))) }
  total
}

// A machine and a model that have had the same things done to them.
data Trial {
  machine: Machine,
  model: Model,
  session: Session = Session {},
  refusal_stands: Bool = false,  // The last run was refused, and nothing has been taken back since.
}

fn Trial.run(edit self) {
  var left_out = copy @session.left_out
  if @refusal_stands { left_out.add(@session.place) }
  ran = run_on_model(@model.script, Session { ..@session, left_out, runs_on: true })
  if ran.is_runaway() { return }
  var events = List<Event>()
  @session = Session { ..@session, left_out, place: ran.place }
  @refusal_stands = false
  @machine.run(ran.script.max_steps) catch stop {
    events.push(to_event(stop, ran.names))
    if in_the_way(stop.problem) is some(named) {
      expect ran.refusals is [refused] and is_explained(refused, named.map(to_spots))
      @refusal_stands = true
    }
  }

  expect events == ran.events
}

fn Trial.fix(edit self, at: Size, weight: Ratio) {
  name = @model.names[at]
  if @model.range(unknown(at)).nearest_to(weight) == weight {
    @machine.fix(name, to_fraction(weight))
    @session.fixed.push(Fixed { name, weight, place: @session.place })
  } else {
    expect @machine.fix(name, to_fraction(weight)) fails _
  }
}

type Outcome =
  | not_fixed
  | needed_by_run
  | changes_extreme
  | taken_at_once
  | taken_after_a_run
  | taken_at_a_refusal

fn Trial.take_back(edit self, name: Str) -> Outcome {
  taken = @session.fixed.first_where(fixed => fixed.name == name) else {
    expect @machine.take_back(name) fails :not_fixed(_)
    return :not_fixed
  }

  // The other weights count alike, whether they were fixed earlier or later.
  place = @model.first_fixed_at else panic("a weight is fixed")
  others = @session.fixed.filter(fixed => fixed.name != name).map(fixed => Fixed { ..fixed, place })
  without = run_on_model(@model.script, Session { ..@session, fixed: others })
  for at, extreme in without.extremes {
    if extreme == @model.extremes[at] { continue }
    expect @machine.take_back(name) fails :changes_extreme(places) and to_spots(places) == extreme.1
    return :changes_extreme
  }

  if without.events is [event] {
    expect @machine.take_back(name) fails :needed_by_run(stop)
      and to_event(stop, without.names) == event
    return :needed_by_run
  }

  printed = "{@machine.solution()}"
  @machine.take_back(name)
  var restored = copy @machine
  restored.fix(name, to_fraction(taken.weight))
  expect "{restored.solution()}" == printed

  @session.fixed = others
  if replace(edit @refusal_stands, false) { return :taken_at_a_refusal }
  if place == @session.place { :taken_at_once } else { :taken_after_a_run }
}

// Runs, fixes weights and takes them back in a random order. Returns how each taking back went.
fn compare_session(seed: u64) -> ignorable List<Outcome> {
  script = match seed % 4 {
    0 => random_script(seed)
    1 => random_script(seed, has_bounds: true)
    2 => crowded_script(seed)
    else => boxed_script(seed)
  }

  var trial = Trial { machine: recipe_for(script).start(), model: run_on_model(script, Session {}) }
  var rng = random.new(~seed), outcomes = List<Outcome>()
  for _ in 0..24 {
    at = rng.below(trial.model.names.size)
    weight = ratio(rng.below(4))
    match rng.below(12) {
      0..=3 => trial.run()
      4 => trial.fix(at, weight)
      5..=8 => trial.fix(at, trial.model.range(unknown(at)).nearest_to(weight))
      9 => outcomes.push(trial.take_back(trial.model.names[at]))
      else => if rng.choice(trial.session.fixed) is some(fixed) {
        outcomes.push(trial.take_back(fixed.name))
      }
    }

    trial.model = run_on_model(script, trial.session)
    compare_solution(trial.machine.solution(), trial.model)
  }

  // With plain numbers for all the amounts, every statement that was accepted has to hold as it's
  // written, products included.
  weights = weigh_out(trial.machine)
  fixed = List.filled_by(weights.size, at => Fixed {
    name: trial.model.names[at],
    weight: weights[at],
    place: 1,
  })

  expect run_on_model(script, Session { ..trial.session, fixed }).events.is_empty()
  outcomes
}

test "it agrees when weights are fixed and taken back at any time" (seed: u64) {
  set_time_limit(120s)
  compare_session(seed)
}

test "random sessions take weights back, and are refused in every way" {
  set_time_limit(120s)
  outcomes = List.filled_by(100, seed => compare_session(u64(seed))).flat_map(found => found)
  expect Outcome.all.all(outcome => outcomes.count(seen => seen == outcome) >= 10)
}
