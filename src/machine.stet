// The interpreter, which runs a program over a solver's memory.

part choices, proofs/machine

import system
import ./bounds { Bounds, Room }
import ./bytecode { Comparison, Grid, Op, Operand, Program }
import ./fraction { Fraction }
import ./linear { Linear, Term, TermChange, Unknown, Weights }
import ./memory { Memory, cell_in }
import ./mentions { Cell }
import ./problem { Conflict, Place, Problem, Refusal, Stop, TakeBackRefusal }
import ./rational
import ./solution { Formula, Formulas, Range, Solution }
import ./solver { Solver, satisfies }
import ./tableau { meets }
import ./trail { Trail }

const zero = Fraction.whole(0)
const one = Fraction.whole(1)
const minus_one = Fraction.whole(-1)

pub type Machine {
  program: Program,
  next: Size = 0,  // The position of the next instruction.
  steps: Int = 0,  // Those of every run so far.
  step_limit: Int = 0,
  accumulator: Linear = Linear.zero(),
  memory: Memory = Memory.new(),
  bounds: Bounds? = none,
  call_trails: List<Frozen<Trail>> = [],  // For the calls under way that have reached a bound.
  names: Set<Text> = Set(),               // A name's position is its unknown's number.
  fresh_counts: Map<Text, Int> = Map(),   // The last number that each stem was given.
  choices: Choices? = none,

  // A run that stops goes back to the start of its statement. This is where that statement ends, if
  // the next run is to leave it out.
  skip_to: Size? = none,
}
  claim @names.size == @memory.solver.unknown_count()
  claim if @bounds is some(bounded) {
    bounded.tableau.equations == @memory.solver.equations
      and bounded.settled.unknown_count() == @names.size
  }

internal fn Machine.new(take program: Program) -> Machine {
  var machine = Machine { program: Program {} }
  _ = machine.memory.solver.add_cells(program.globals.size)
  for cell, number in program.globals { machine.memory.solver.set_known(cell, number) }
  for name, cell in program.unknowns { machine.add_unknown(name, cell) }
  machine.program = program
  machine
}

fn Machine.add_unknown(edit self, name: Str, cell: Cell) {
  require not @names.has(name)

  @names.add(name)
  @memory.solver.add_unknown(cell)
  if edit @bounds is some(bounded) { bounded.add_unknown() }
}

// The solver that also has any equations which the bounds force.
fn Machine.settled(self) -> read Solver {
  if @bounds is some(bounded) { bounded.settled } else { @memory.solver }
}

// A value in terms of the amounts that are free, once the bounds are taken into account.
fn Machine.reduced(self, value: Linear) -> Linear {
  if @bounds is some(bounded) { bounded.settled.reduced(value) } else { value }
}

// Returns none if the value can still vary.
inline fn Machine.known(self, value: Linear) -> Fraction? {
  claim if @bounds is none or value.is_known() { (result is not none) == value.is_known() }
  claim if result is some(number) { @always_comes_to(value, number) } by {
    rational.identities(value.constant.value())
  }

  if value.is_known() { value.constant } else { @forced(value) }
}

fn Machine.forced(self, value: Linear) -> Fraction? {
  claim if result is some(number) { @always_comes_to(value, number) }

  reduced = @reduced(value)
  proof rational.identities(reduced.constant.value())
  if reduced.is_known() { reduced.constant } else { none }
}

fn Machine.report(self, value: Linear) -> Formula { @formula(@reduced(value)) }

// Returns what's known so far about every amount. If you need no range, `formulas` is quicker.
pub fn Machine.solution(self) -> Solution {
  spec count = @memory.solver.unknown_count()

  claim result.amounts.size == count
  claim every number in 0..count { @reports(result.amounts, Unknown(number)) }
  claim @lists_free(result.free, count)
  claim @are_limits(result.limits)

  Formulas { amounts, free } = @formulas()
  Solution { amounts, free, limits: @limits() }
}

// Returns the weights, formulas and free amounts that `solution` would, and works out no range.
pub fn Machine.formulas(self) -> Formulas {
  spec count = @memory.solver.unknown_count()

  // It has a formula for each amount, and names just those that are free.
  claim result.amounts.size == count
  claim every number in 0..count { @reports(result.amounts, Unknown(number)) }
  claim @lists_free(result.free, count)

  var found = Formulas { amounts: Map(), free: [] }
  for number in 0..@memory.solver.unknown_count() {
    invariant found.amounts.size == number and number <= @names.size
    invariant every done in 0..number { @reports(found.amounts, Unknown(done)) }
    invariant every name, _ in found.amounts { @names.position(name) is some(at) and at < number }

    invariant @lists_free(found.free, number)

    name = @names.key_at(number)
    found.amounts[name] = @formula(@settled().amount(Unknown(number)))
    if @settled().is_free(Unknown(number)) { found.free.push(name) }
  }

  found
}

fn Machine.limits(self) -> Map<Text, Range> {
  claim @are_limits(result)

  var limits = Map<Text, Range>()
  bounded = @bounds else return limits
  unsettled = List
    .filled_by(@names.size, number => Unknown(number))
    .filter(unknown => not bounded.settled.amount(unknown).is_known())
  for at, range in bounded.ranges(unsettled) {
    if range.lowest is none and range.highest is none { continue }
    limits[@names.key_at(Int(unsettled[at]))] = range
  }

  limits
}

fn Machine.formula(self, value: Linear) -> Formula {
  claim describes(result, value, @names)

  var multiples = Map<Text, Fraction>()
  for at, term in value.terms {
    invariant has_terms(multiples, value.terms[..at], @names)

    // No name comes twice, since the terms are sorted.
    name = @names.key_at(Int(term.unknown))
    prove every i in 0..at { multiples.key_at(i) != name } by {
      prove @names.position(@names.key_at(Int(value.terms[i].unknown)))
        == Int(value.terms[i].unknown)
    }

    multiples[name] = term.coefficient
  }

  Formula { constant: value.constant, multiples }
}

// Imposes the equation `name = weight` from outside the recipe. Use it to choose an amount that was
// left free, or to supply one that the machine stopped for.
pub fn Machine.fix(edit self, name: Str, weight: Fraction) fails Refusal {
  claim if fails { identical(self, old self) }
  claim @keeps_accepted(old self)

  // It's refused only if there's no such amount, or no solution gives the amount this weight.
  claim if fails and (old @names).position(name) is some(number) {
    every weights: Weights {
      not (old self).allows(weights) or weights.of(Unknown(number)) != weight.value()
    }
  }

  // The solutions that remain are the earlier ones that give the amount this weight.
  claim if succeeds {
    @names.position(name) is some(number) and every weights: Weights {
      @allows(weights)
        == ((old self).allows(weights) and weights.of(Unknown(number)) == weight.value())
    }
  }

  // The weight is noted even if it was already settled, and the run stays where it is.
  claim if succeeds and @names.position(name) is some(number) {
    @has_noted(old self, Unknown(number), weight)
  }

  claim @has_same_start(old self) and @skip_to == old @skip_to
  claim if old @choices is none or (old self).has_only_been_fixed() { @has_only_been_fixed() }

  number = @names.position(name) else fail :no_such_amount(name)
  var difference = copy @memory.solver.amount(Unknown(number)), changes = List<TermChange>()
  difference.add_multiple(Linear.known(weight), minus_one, edit changes)
  prove every weights: Weights {
    not @allows(weights)
      or (difference.at(weights) == rational.zero())
        == (weights.of(Unknown(number)) == weight.value())
  } by {
    rational.identities(weight.value())
    rational.difference_is_zero(weights.of(Unknown(number)), weight.value())
  }

  if difference.is_known() and not difference.constant.is_zero() {
    fail :contradiction(difference.constant)
  }

  var room: Room? = none
  if @bounds is some(bounded) and not difference.is_known() {
    room = bounded.room_around_zero(difference) catch conflict { fail :out_of_bounds(conflict) }
  }

  // This may copy the machine, so it comes after the checks and before any change.
  @note_fixed(Unknown(number), weight)
  if edit @bounds is some(bounded) and room is some(found) { bounded.accept(difference, found) }
  _ = @memory.solver.equate(edit difference)
  proof noting_a_weight_is_right(old self, self, Unknown(number), weight)
}

// Runs to the end of the recipe, or stops at a statement that it can't carry out, which then
// changes nothing. Running again tries that statement again. But a refused equation or bound is
// left out for good, unless a weight has been taken back since the stop.
//
// A step is a call or a pass of a loop. Give `max_steps` if the recipe might never end.
pub fn Machine.run(edit self, max_steps: Size = system.no_limit) fails Stop {
  claim @keeps_accepted(old self)

  if @skip_to.take() is some(end) { @leave_out(end) }
  @step_limit = @steps + max_steps
  @execute_all() catch problem {
    stop = Stop { problem, places: @places() }
    @memory.clear_stack()
    if stop.problem.is_refusal() { @skip_to = @next }
    @next = @program.statement_at(@next - 1).start
    fail stop
  }
}

fn Machine.places(self) -> List<Place> {
  var places = @memory.calls.map(call => @place(call.return_to - 1, call.caller_frame))
  places.push(@place(@next - 1, @memory.frame))
  places
}

fn Machine.missing_call_trails(self) -> List<Frozen<Trail>> {
  var trails = List<Frozen<Trail>>()
  for call in @memory.calls[@call_trails.size..] {
    place = @place(call.return_to - 1, call.caller_frame)
    trails.push(Frozen.of(Trail { place, caller: trails.last() else @call_trails.last() }))
  }

  trails
}

fn Machine.place(self, position: Size, frame: Cell) -> Place {
  context = @program.statement_at(position).context
  counters = context.counters.map(slot => {
    @memory.solver.value(cell_in(frame, slot)).constant.to_int() else panic("a counter is whole")
  })

  Place { label: context.label, counters }
}

fn Machine.execute_all(edit self) {
  claim @keeps_accepted(old self)

  while @next < @program.ops.size { @execute_next() }
}

inline fn Machine.execute_next(edit self) {
  claim @keeps_accepted(old self)
  claim if succeeds and (old @program.ops).get(old @next) is some(op) {
    every weights: Weights { @has_carried_out(op, old self, weights) }
  }

  // Only a bound makes the machine start on bounds, so a recipe that has none never does.
  claim if old @bounds is none and @bounds is not none {
    (old @program.ops).get(old @next) is some(:at_least) | some(:at_most)
  }

  op = @program.ops[@next]
  @next += 1
  match op {
    :load(slot) => @accumulator.copy_from(@memory.get(:slot(slot)))
    :load_item(grid) => @load_item(@program.grids[u32(grid)])
    :load_entry(grid, column) => @load_entry(@program.grids[u32(grid)], column)
    :load_fresh(stem) => @load_fresh(stem)
    :load_kept(number) => @accumulator.copy_from(@memory.kept[number])
    :keep(number) => @memory.keep(number, @accumulator)
    :release(number) => @memory.release(number)
    :push => @memory.push(edit @accumulator)
    :pop => @memory.pop(edit @accumulator)
    :add(operand) => @add_multiple(operand, one)
    :subtract(operand) => @add_multiple(operand, minus_one)
    :multiply(operand) => @multiply(operand)
    :divide(operand) => @divide(operand)
    :store(slot) => @memory.solver.exchange(@memory.cell(slot), edit @accumulator)
    :increase(slot) => @memory.solver.add_multiple(@memory.cell(slot), @accumulator, one)
    :equate => @equate()
    :at_least => @at_least()
    :at_most => @at_most()
    :minimize => @minimize()
    :maximize => @maximize()
    :jump(target) => @next = target
    :jump_back(target) => {
      @spend_step()
      @next = target
    }
    :jump_unless(comparison, target) => if not @decide(comparison) { @next = target }
    :start_loop(counter, exit) => if not @start_loop(@memory.cell(counter)) { @next = exit }
    :next_pass(counter, body) => if @count_pass(@memory.cell(counter)) { @next = body }
    :call(id) => {
      @spend_step()
      routine = @program.routines[u32(id)]
      @memory.enter(routine, @next)
      @next = routine.entry
    }
    :leave => {
      @next = @memory.leave()
      @call_trails.truncate(@memory.calls.size)
    }
  }
}

fn Machine.load_item(edit self, grid: Grid) {
  column = @position(@accumulator, grid.columns)
  @accumulator.copy_from(@memory.solver.value(grid.first + column))
}

fn Machine.load_entry(edit self, grid: Grid, operand: Operand) {
  row = @position(@accumulator, grid.rows)
  column = @position(@memory.get(operand), grid.columns)
  @accumulator.copy_from(@memory.solver.value(grid.first + row * grid.columns + column))
}

fn Machine.position(self, value: Linear, size: Size) -> Size {
  claim if succeeds { @knows(value) and result < size }

  number = @known(value) else fail Problem.unknown_position(@report(value))
  if number.to_int() is some(position) and 0 <= position < size { return position }
  fail Problem.bad_position(number, size)
}

fn Machine.load_fresh(edit self, stem: u32) {
  cell = @memory.solver.add_cells(1)
  @add_unknown(@fresh_name(@program.stems[stem]), cell)
  @accumulator.copy_from(@memory.solver.value(cell))
}

fn Machine.fresh_name(edit self, stem: Str) -> Text {
  claim not @names.has(result)

  loop {
    @fresh_counts.increment(stem)
    name = "{stem}#{@fresh_counts[stem]}"
    if not @names.has(name) { return name }
  }
}

fn Machine.equate(edit self) {
  spec difference = old @accumulator

  claim @keeps_accepted(old self)
  claim if succeeds {
    every weights: Weights { @has_carried_out(:equate, old self, weights) }
  }

  // It's refused only if no solution meets it, and then no cell and no bound changes.
  claim if fails {
    identical(@memory, old @memory) and identical(@bounds, old @bounds) and every weights: Weights {
      not @allows(weights) or difference.at(weights) != rational.zero()
    }
  }

  // Unless bounds are in the way, a refusal gives how far off it is for any weights at all.
  claim if fails problem and (@bounds is none or problem is not :out_of_bounds(_)) {
    problem is :contradiction(mismatch)
      and not mismatch.is_zero()
      and every weights: Weights { difference.at(weights) == mismatch.value() }
  }

  if edit @bounds is some(bounded) and not @accumulator.is_known() {
    bounded.equate(@accumulator) catch conflict { fail Problem.out_of_bounds(conflict) }
  }

  if @memory.solver.equate(edit @accumulator) is :contradictory(mismatch) {
    fail Problem.contradiction(mismatch)
  }
}

fn Machine.at_least(edit self) {
  claim if fails {
    identical(self, old self)
      and every weights: Weights { not @allows(weights) or @accumulator.at(weights).sign() < 0 }
  }

  @bound(@accumulator) catch conflict { fail Problem.impossible_bound(conflict) }
}

fn Machine.at_most(edit self) {
  claim if succeeds {
    every weights: Weights { @has_carried_out(:at_most, old self, weights) }
  }

  claim if fails {
    identical(self, old self)
      and every weights: Weights { not @allows(weights) or @accumulator.at(weights).sign() > 0 }
  }

  opposite = @accumulator.negated()
  prove every weights: Weights {
    opposite.at(weights).sign() == -@accumulator.at(weights).sign()
  } by {
    rational.signs(@accumulator.at(weights))
  }

  @bound(opposite) catch conflict { fail Problem.impossible_bound(conflict.reversed()) }
}

// Imposes `value >= 0`.
fn Machine.bound(edit self, value: Linear) fails Conflict {
  claim @keeps_accepted(old self)
  claim if succeeds {
    every weights: Weights {
      @allows(weights) == ((old self).allows(weights) and value.at(weights).sign() >= 0)
    }
  }

  claim if fails {
    identical(self, old self)
      and every weights: Weights { not @allows(weights) or value.at(weights).sign() < 0 }
  }

  if value.is_known() {
    proof rational.identities(value.constant.value())
    if value.constant.sign() < 0 { fail Conflict { mismatch: value.constant, in_the_way: [] } }
    return
  }

  new_trails = @missing_call_trails()
  given_at = Trail {
    place: @place(@next - 1, @memory.frame),
    caller: new_trails.last() else @call_trails.last(),
  }

  if edit @bounds is some(bounded) {
    bounded.add(value, given_at)
  } else {
    var first = Bounds.new(@memory.solver)
    first.add(value, given_at)
    @bounds = first
  }

  @call_trails.append(new_trails)
}

fn Machine.minimize(edit self) {
  if not @make_highest(@accumulator.negated()) { fail Problem.no_least(@report(@accumulator)) }
}

fn Machine.maximize(edit self) {
  if not @make_highest(@accumulator) { fail Problem.no_greatest(@report(@accumulator)) }
}

// Equates a value with the highest that it can be. Returns false if there's no limit.
fn Machine.make_highest(edit self, value: Linear) -> Bool {
  claim @keeps_accepted(old self)
  claim result or identical(self, old self)
  claim if result {
    any height: Fraction { @has_kept_the_highest(old self, value, height) }
  }

  if value.is_known() {
    prove @has_kept_the_highest(self, value, value.constant) by {
      rational.identities(value.constant.value())
      rational.signs(rational.zero())
    }

    return true
  }

  edit bounded = @bounds else return false
  height = bounded.highest(value) else return false
  var difference = value.minus(Linear.known(copy height))
  bounded.equate(difference) catch _ { panic("a solution reaches the highest value") }
  if @memory.solver.equate(edit difference) is not :solved { panic("the value wasn't known") }
  prove every weights: Weights {
    @allows(weights) == ((old self).allows(weights) and value.at(weights) == height.value())
  } by {
    rational.identities(height.value())
    rational.difference_is_zero(value.at(weights), height.value())
  }

  true
}

inline fn Machine.add_multiple(edit self, operand: Operand, factor: Fraction) {
  claim every weights: Weights {
    @accumulator.at(weights)
      == (old @accumulator).at(weights).plus(@memory.get(operand).at(weights).times(factor.value()))
  }

  var changes = List<TermChange>()  // No index lists the accumulator, so these aren't needed.
  @accumulator.add_multiple(@memory.get(operand), factor, edit changes)
}

fn Machine.multiply(edit self, operand: Operand) {
  claim fails
    == (not (old self).knows(old @accumulator) and not (old self).knows((old @memory).get(operand)))
  claim if fails { identical(self, old self) }
  claim if succeeds {
    every weights: Weights { @has_carried_out(:multiply(operand), old self, weights) }
  } by {
    rational.identities(@memory.get(operand).constant.value())
    rational.commutes((old @accumulator).at(weights), @memory.get(operand).at(weights))
  }

  other = @memory.get(operand)
  if other.is_known() {
    @accumulator.scale(other.constant)
  } else if not @accumulator.is_known() and @forced(other) is some(factor) {
    // A figure is the better choice for the number, since a refusal can then name the bounds that
    // settle the other factor.
    @accumulator.scale(factor)
  } else if @known(@accumulator) is some(factor) {
    @accumulator.copy_from(other)
    @accumulator.scale(factor)
  } else {
    fail Problem.product_of_unknowns(@report(@accumulator), @report(other))
  }
}

fn Machine.divide(edit self, operand: Operand) {
  claim succeeds
    == ((old self).known((old @memory).get(operand)) is some(number) and not number.is_zero())
  claim if fails { identical(self, old self) }
  claim if succeeds {
    every weights: Weights { @has_carried_out(:divide(operand), old self, weights) }
  }

  other = @memory.get(operand)
  divisor = @known(other) else fail Problem.division_by_unknown(@report(other))
  if divisor.is_zero() { fail Problem.division_by_zero }
  reciprocal = divisor.reciprocal()
  @accumulator.scale(reciprocal)
  prove every weights: Weights { @has_carried_out(:divide(operand), old self, weights) } by {
    rational.identities((old @accumulator).at(weights))
    rational.products_regroup((old @accumulator).at(weights), reciprocal.value(), divisor.value())
  }
}

fn Machine.decide(self, comparison: Comparison) -> Bool {
  claim succeeds == @knows(@accumulator)

  difference = @known(@accumulator) else fail Problem.branch_on_unknown(@report(@accumulator))
  comparison.holds(difference.sign())
}

// Returns whether the loop has a first pass.
fn Machine.start_loop(edit self, counter: Cell) -> Bool {
  claim if not (old self).knows(old @accumulator) { fails }
  claim if fails { identical(self, old self) }

  count = @known(@accumulator) else fail Problem.unknown_count(@report(@accumulator))
  if not (count.to_int() is some(passes) and passes >= 0) { fail Problem.bad_count(count) }
  @memory.solver.set_known(counter, zero)
  @memory.solver.set_known(counter + 1, count)
  not count.is_zero()
}

// Returns whether the loop has another pass.
fn Machine.count_pass(edit self, counter: Cell) -> Bool {
  @spend_step()
  edit cells = @memory.solver
  cells.set_known(counter, cells.value(counter).constant.plus(one))
  cells.value(counter).constant != cells.value(counter + 1).constant
}

fn Machine.spend_step(edit self) {
  if @steps >= @step_limit { fail Problem.out_of_steps }
  @steps += 1
}

// The claims above are written in terms of these definitions.

// Whether these weights meet every equation and bound that has been accepted.
spec fn Machine.allows(self, weights: Weights) -> Bool {
  satisfies(weights, @memory.solver.equations) and meets(weights, @accepted_bounds())
}

spec fn Machine.accepted_bounds(self) -> [Linear] {
  if @bounds is some(bounded) { bounded.tableau.bounds } else { [] }
}

// Whether arithmetic has to be right for these weights. Without bounds, it's right for any at all.
spec fn Machine.considers(self, weights: Weights) -> Bool { @bounds is none or @allows(weights) }

spec fn Machine.always_comes_to(self, value: Linear, number: Fraction) -> Bool {
  every weights: Weights {
    not @considers(weights) or value.at(weights) == number.value()
  }
}

// Whether no solution took a value above the height, and just those that reached it remain.
spec fn Machine.has_kept_the_highest(
  self,
  before: Machine,
  value: Linear,
  height: Fraction,
) -> Bool {
  every weights: Weights {
    (not before.allows(weights) or value.at(weights).is_at_most(height.value()))
      and @allows(weights) == (before.allows(weights) and value.at(weights) == height.value())
  }
}

// Whether each range is listed under an amount's name, and its ends are that amount's.
spec fn Machine.are_limits(self, limits: Map<Text, Range>) -> Bool {
  every name, range in limits {
    @bounds is some(bounded)
      and @names.position(name) is some(number)
      and bounded.has_ends(Unknown(number), range)
  }
}

spec fn Machine.knows(self, value: Linear) -> Bool { @known(value) is not none }

spec fn Machine.keeps_accepted(self, before: Machine) -> Bool {
  before.memory.solver.equations.is_prefix_of(@memory.solver.equations)
    and before.accepted_bounds().is_prefix_of(@accepted_bounds())
}

// Whether an instruction did to the values what plain arithmetic does to the numbers that they come
// to. It's always true of one that isn't listed.
spec fn Machine.has_carried_out(self, op: Op, before: Machine, weights: Weights) -> Bool {
  (was, now) = (before.accumulator.at(weights), @accumulator.at(weights))
  match op {
    :add(operand) => now == was.plus(before.memory.get(operand).at(weights).times(rational.one()))
    :subtract(operand) =>
      now == was.plus(before.memory.get(operand).at(weights).times(rational.minus_one()))
    :multiply(operand) =>
      not before.considers(weights) or now == was.times(before.memory.get(operand).at(weights))
    :divide(operand) =>
      not before.considers(weights) or was == now.times(before.memory.get(operand).at(weights))
    :equate => @allows(weights) == (before.allows(weights) and was == rational.zero())
    :at_least => @allows(weights) == (before.allows(weights) and was.sign() >= 0)
    :at_most => @allows(weights) == (before.allows(weights) and was.sign() <= 0)
    else => true
  }
}

spec fn has_terms(multiples: Map<Text, Fraction>, terms: [Term], names: Set<Text>) -> Bool {
  multiples.size == terms.size and every at, term in terms {
    Int(term.unknown) < names.size
      and multiples.key_at(at) == names.key_at(Int(term.unknown))
      and multiples.value_at(at) == term.coefficient
  }
}

// Whether a formula is the value, with names in place of its unknowns.
spec fn describes(formula: Formula, value: Linear, names: Set<Text>) -> Bool {
  formula.constant == value.constant and has_terms(formula.multiples, value.terms, names)
}

spec fn Machine.reports(self, amounts: Map<Text, Formula>, unknown: Unknown) -> Bool {
  Int(unknown) < @names.size
    and amounts.get(@names.key_at(Int(unknown))) is some(formula)
    and describes(formula, @settled().amount(unknown), @names)
}

// Whether a list has the names of just those that are free, among the first `count` unknowns.
spec fn Machine.lists_free(self, free: [Text], count: Int) -> Bool {
  every name: Text {
    free.has(name)
      == (@names.position(name) is some(number)
        and number < count
        and @settled().is_free(Unknown(number)))
  }
}
