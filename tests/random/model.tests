// A plain interpreter for random recipes, which calls nothing of the package's. It walks a script
// as it's written, and never reuses or updates a variable's storage.

import ./plain { Ratio, Vector, ratio, reduced, settled, unit }
import ./plain_bounds { Span, span }
import ./scripts {
  Expression, Operator, Script, Side, Statement, Test, counted_back, declared_names,
  global_variables, row_figures, stems, table_figures,
}

// Both sides carry on after a refusal or when they run out of steps, and give up at a known
// value that can't be used. When they need an unknown's value, they fix the oldest free amount at
// 2, or as near to it as its range allows, and try again.
pub type Reason =
  | contradiction(Ratio)
  | out_of_bounds(Ratio)
  | impossible_bound(Ratio)
  | no_limit(Side, Vector)
  | needs(Need, List<Vector>)
  | division_by_zero
  | bad_count(Ratio)
  | bad_position(Ratio, Size)
  | out_of_steps

pub type Need = factor | divisor | test | count | position

// A label, and the counters of the loops around it.
pub type Spot = (Text, List<Int>)

pub data Event { reason: Reason, spots: List<Spot> }

// Says that a value is at least 0.
pub data Bound { value: Vector, spots: List<Spot> }

// How things stood at a refusal. The statement needed `wanted` to reach 0, and it was always less.
pub data Refused { wanted: Vector, given: List<Vector>, bounds: List<Bound> }

// What has been done to a machine from outside. The model never undoes anything: after each change
// to this, it starts afresh. Statements are numbered in the order that the run begins them.
pub data Session {
  fixed: List<Fixed> = [],
  left_out: Set<Size> = Set(),
  place: Size = 1,        // The statement that the run resumes at.
  runs_on: Bool = false,  // Whether to go on from there to the next stop.
}

pub data Fixed { name: Text, weight: Ratio, place: Size }

pub data Model {
  script: Script,
  names: List<Text> = declared_names,
  given: List<Vector> = [],
  bounds: List<Bound> = [],
  accepted: List<Vector> = [],  // The equations that were given, and those that the bounds force.
  refusals: List<Refused> = [],
  extremes: List<(Ratio, List<Spot>)> = [],
  variables: List<Vector> = List.filled(global_variables, number(0)),
  events: List<Event> = [],
  steps: Size = 0,  // Since the last stop.
  attempted_steps: Size = 0,
  gave_up: Bool = false,
  last_max_steps: Size,  // The limit for the run that's given up. It's lower if that was cut off.

  session: Session? = none,
  place: Size = 0,
  first_fixed_at: Size? = none,
}

// What a statement can see. Its variables are positions in the model's list of them.
data Scope {
  variables: List<Size> = List.filled_by(global_variables, at => at),
  locals: List<Vector> = [number(1)],
  depth: Vector = number(2),
  callers: List<Spot> = [],
  label: Text = "",
  counters: List<Int> = [],
}

fn Scope.spots(self) -> List<Spot> { @callers + [(@label, @counters)] }

fn Scope.variable(self, count: Size) -> Size { @variables[counted_back(count, @variables.size)] }

data GaveUp {}

fn number(whole: Int) -> Vector { unit(0, ratio(whole)) }

pub fn unknown(position: Size) -> Vector { unit(position + 1, ratio(1)) }

pub fn run_on_model(script: Script, session: Session? = none) -> Model {
  var model = Model { script, last_max_steps: script.max_steps, session }
  {
    model.run(script.main, Scope {})
    model.begin_statement()  // The end is a place too.
  } catch _ {
    model.gave_up = true
  }

  model
}

fn Model.begin_statement(edit self) {
  @place += 1
  var session = @session.take() else return
  while session.fixed.find_where(fixed => fixed.place <= @place and @names.has(fixed.name))
      is some(due) {
    fixed = session.fixed.remove(due)
    at = @names.find(fixed.name) else panic("the amount has been made")
    @accept(unknown(at).minus(unit(0, fixed.weight)))
    @first_fixed_at = @first_fixed_at else @place
  }

  @session = session
  if @place != session.place { return }
  @steps = 0
  if not session.runs_on { fail GaveUp {} }
}

pub fn Model.is_free(self, position: Size) -> Bool {
  reduced(unknown(position), @accepted) == unknown(position)
}

fn Model.stop(edit self, scope: Scope, reason: Reason) {
  @events.push(Event { reason, spots: scope.spots() })
  @steps = 0
  if @session is not none { fail GaveUp {} }
}

fn Model.give_up(edit self, scope: Scope, reason: Reason) -> never {
  @stop(scope, reason)
  fail GaveUp {}
}

fn Model.spend_step(edit self, scope: Scope) {
  loop {
    @attempted_steps += 1
    if @is_runaway() {
      @last_max_steps = @steps
      @give_up(scope, :out_of_steps)
    }

    if @steps < @script.max_steps or (@session is some(session) and @place < session.place) {
      break
    }

    @stop(scope, :out_of_steps)
  }

  @steps += 1
}

// A script that never ends has to be cut off, and so does one whose numbers keep being squared.
// Too many bounds would take the plain solver too long.
pub fn Model.is_runaway(self) -> Bool {
  @attempted_steps > 40
    or @bounds.size > 12
    or (@variables + @accepted).any(value => value.parts.any(part => part.bit_length() > 2000))
}

fn Model.stop_and_fix(edit self, scope: Scope, need: Need, values: [Vector]) {
  @stop(scope, :needs(need, values.map(value => reduced(value, @accepted))))
  @fix_oldest()
}

fn Model.fix_oldest(edit self) {
  var oldest = 0
  while not @is_free(oldest) { oldest += 1 }
  @accept(unknown(oldest).minus(unit(0, @range(unknown(oldest)).nearest_to(ratio(2)))))
}

pub fn Model.range(self, value: Vector) -> Span {
  span(value, @given, @bounds.map(bound => bound.value))
}

fn Model.accept(edit self, equation: Vector) {
  @given.push(equation)
  @accepted.push(equation)
  @add_forced()
}

fn Model.add_forced(edit self) {
  for at in 0..@bounds.size {
    value = @bounds[at].value
    if settled(value, @accepted) is none and @range(value).highest == ratio(0) {
      @accepted.push(value)
    }
  }
}

fn Model.refuse(edit self, scope: Scope, reason: Reason, difference: Vector, mismatch: Ratio) {
  wanted = difference.scaled(ratio(-mismatch.top.sign()))
  @refusals.push(Refused { wanted, given: @given, bounds: @bounds })
  @stop(scope, reason)
}

fn Model.equate(edit self, scope: Scope, difference: Vector) {
  mismatch = @range(difference).nearest_to(ratio(0))
  if mismatch.top.is_zero() {
    @accept(difference)
  } else if settled(difference, @given) is none {
    @refuse(scope, :out_of_bounds(mismatch), difference, mismatch)
  } else {
    @refuse(scope, :contradiction(mismatch), difference, mismatch)
  }
}

fn Model.bound(edit self, scope: Scope, difference: Vector, side: Side) {
  sign = if side == :least { 1 } else { -1 }
  mismatch = @range(difference).nearest_to(ratio(0))
  if mismatch.top.sign() == -sign {
    @refuse(scope, :impossible_bound(mismatch), difference, mismatch)
  } else {
    @bounds.push(Bound { value: difference.scaled(ratio(sign)), spots: scope.spots() })
    @add_forced()
  }
}

fn Model.extreme(edit self, scope: Scope, value: Vector, side: Side) -> Ratio {
  loop {
    range = @range(value)
    if (if side == :least { range.lowest } else { range.highest }) is some(end) { return end }
    @stop(scope, :no_limit(side, reduced(value, @accepted)))
    @fix_oldest()
  }
}

fn Model.demand(edit self, scope: Scope, value: Vector, need: Need) -> Ratio {
  loop {
    if settled(value, @accepted) is some(known) { return known }
    @stop_and_fix(scope, need, [value])
  }
}

fn Model.position(edit self, scope: Scope, value: Vector, size: Size) -> Size {
  known = @demand(scope, value, :position)
  if known.to_size() is some(position) and position < size { return position }
  @give_up(scope, :bad_position(known, size))
}

fn Model.apply(edit self, scope: Scope, operator: Operator, a: Vector, b: Vector) -> Vector {
  match operator {
    :plus => a.plus(b)
    :minus => a.minus(b)
    :times => loop {
      // A factor that only the bounds settle is the last choice for the number.
      for equations in [@given, @accepted] {
        if settled(b, equations) is some(factor) { return a.scaled(factor) }
        if settled(a, equations) is some(factor) { return b.scaled(factor) }
      }

      @stop_and_fix(scope, :factor, [a, b])
    }
    :over => {
      divisor = @demand(scope, b, :divisor)
      if divisor.top.is_zero() { @give_up(scope, :division_by_zero) }
      a.scaled(ratio(1).over(divisor))
    }
  }
}

fn Model.evaluate(edit self, expression: Expression, scope: Scope) -> Vector {
  match expression {
    :number(top, bottom) => unit(0, ratio(top, bottom))
    :unknown(at) => unknown(@position(scope, @evaluate(at, scope), declared_names.size))
    :figure(at) => number(row_figures[@position(scope, @evaluate(at, scope), row_figures.size)])
    :entry(row_at, column_at) => {
      (row, column) = (@evaluate(row_at, scope), @evaluate(column_at, scope))
      figures = table_figures[@position(scope, row, table_figures.size)]
      number(figures[@position(scope, column, figures.size)])
    }
    :variable(count) => @variables[scope.variable(count)]
    :local(count) => scope.locals[counted_back(count, scope.locals.size)]
    :counter => number(scope.counters.last() else 1)
    :depth => scope.depth
    :binary(operator, a, b) => @apply(scope, operator, @evaluate(a, scope), @evaluate(b, scope))
  }
}

fn Model.passes(edit self, test: Test, scope: Scope) -> Bool {
  difference = @evaluate(test.left, scope).minus(@evaluate(test.right, scope))
  top = @demand(scope, difference, :test).top
  match test.relation {
    :below => top.negative
    :at_most => top.negative or top.is_zero()
    :exactly => top.is_zero()
    :differs => not top.is_zero()
    :at_least => not top.negative
    :above => not top.negative and not top.is_zero()
  }
}

fn Model.fresh_unknown(edit self, stem: Str) -> Vector {
  var count = 1
  while @names.has("{stem}#{count}") { count += 1 }
  @names.push("{stem}#{count}")
  unknown(@names.size - 1)
}

// Returns the scope as it is at the end of the block.
fn Model.run(edit self, block: [Statement], take scope: Scope) -> ignorable Scope {
  for statement in block {
    @begin_statement()
    if @session is some(session) and session.left_out.has(@place) { continue }
    match statement {
      :equate(a, b) => @equate(scope, @evaluate(a, scope).minus(@evaluate(b, scope)))
      :bound(a, side, b) => @bound(scope, @evaluate(a, scope).minus(@evaluate(b, scope)), side)
      :extreme(side, amount) => {
        value = @evaluate(amount, scope)
        end = @extreme(scope, value, side)
        @extremes.push((end, scope.spots()))
        @accept(value.minus(unit(0, end)))
      }
      :fresh_unknown(stem) => scope.locals.push(@fresh_unknown(stems[stem]))
      :variable(initial) => {
        value = @evaluate(initial, scope)
        scope.variables.push(@variables.size)
        @variables.push(value)
      }
      :set(count, value) => @variables[scope.variable(count)] = @evaluate(value, scope)
      :increase(count, extra) => {
        at = scope.variable(count)
        @variables[at] = @evaluate(extra, scope).plus(@variables[at])
      }
      :when(test, body) => if @passes(test, scope) { @run(body, scope) }
      :when_else(test, yes, no) => @run(if @passes(test, scope) { yes } else { no }, scope)
      :repeat(count, body) => {
        known = @demand(scope, @evaluate(count, scope), :count)
        passes = known.to_size() else @give_up(scope, :bad_count(known))
        for counter in 0..passes {
          @run(body, Scope {
            ..scope,
            locals: scope.locals + [number(counter)],
            counters: scope.counters + [counter],
          })

          @begin_statement()
          @spend_step(scope)
        }
      }
      :repeat_while(test, body) => while @passes(test, scope) {
        at_end = @run(body, scope)
        @begin_statement()
        @spend_step(at_end)
        @begin_statement()
      }
      :call(callee, arguments) => {
        routine = @script.routines[callee]
        values = arguments.map(argument => @evaluate(argument, scope))
        @spend_step(scope)
        at_start = Scope { locals: [number(1)] + values, depth: values[0], callers: scope.spots() }
        at_end = @run(routine.body, at_start)
        @begin_statement()
        scope.locals.push(@evaluate(routine.returned, at_end))
      }
      :label(label) => scope.label = label
      :abandoned(_, _) => {}
    }
  }

  scope
}

// The comparison would show little if a change to the generator made most recipes give up early.
test "random recipes often run to their end, and stop in every way" {
  set_time_limit(120s)
  models = List.filled_by(300, seed => run_on_model(scripts.random_script(u64(seed))))
  expect models.count(model => not model.gave_up) > 150
  expect models.count(model => model.names.size > declared_names.size) > 100

  events = models.flat_map(model => model.events)
  expect events.any(event => event.spots.count(spot => not spot.1.is_empty()) >= 2)
  reasons = events.map(event => event.reason)
  expect Need.all.all(need => reasons.any(reason => reason is :needs(seen, _) and seen == need))
  expect reasons.has(:division_by_zero) and reasons.has(:out_of_steps)
  expect reasons.any(reason => reason is :contradiction(_))
  expect reasons.any(reason => reason is :bad_count(_))
  expect reasons.any(reason => reason is :bad_position(_, _))
}

test "random bounds often force an equation, and stop a run in every way" {
  set_time_limit(120s)
  is_crowded = each(true, false)
  models = List.filled_by(100, seed => {
    run_on_model(
      if is_crowded {
        scripts.crowded_script(u64(seed))
      } else {
        scripts.random_script(u64(seed), has_bounds: true)
      }
    )
  })

  expect models.count(model => not model.gave_up) > 50
  expect models.count(model => model.accepted.size > model.given.size) > 20

  reasons = models.flat_map(model => model.events).map(event => event.reason)
  expect reasons.any(reason => reason is :out_of_bounds(_))
  expect reasons.any(reason => reason is :impossible_bound(_))
  expect reasons.any(reason => reason is :no_limit(:least, _))
  expect reasons.any(reason => reason is :no_limit(:most, _))
}
