// The interpreter, which runs a program over a solver's memory.

import system
import ./bytecode { Comparison, Grid, Operand, Program }
import ./fraction { Fraction }
import ./linear { Linear, TermChange, Unknown }
import ./memory { Memory, cell_in }
import ./mentions { Cell }
import ./problem { Place, Problem, Refusal, Stop }
import ./solution { Formula, Solution }

const zero = Fraction.whole(0)
const one = Fraction.whole(1)
const minus_one = Fraction.whole(-1)

pub type Machine {
  program: Program,
  next: Size = 0,  // The position of the next instruction.
  steps_left: Size = 0,
  accumulator: Linear = Linear.zero(),
  memory: Memory = Memory.new(),
  unknowns: Map<Text, Cell> = Map(),     // An entry's position is its unknown's number.
  fresh_counts: Map<Text, Int> = Map(),  // The last number that each stem was given.
}

internal fn Machine.new(take program: Program) -> Machine {
  var machine = Machine { program: Program {} }
  _ = machine.memory.solver.add_cells(program.globals.size)
  for cell, number in program.globals { machine.memory.solver.set_known(cell, number) }
  for name, cell in program.unknowns { machine.add_unknown(name, cell) }
  machine.program = program
  machine
}

fn Machine.add_unknown(edit self, name: Str, cell: Cell) {
  require not @unknowns.has(name)

  @unknowns[name] = cell
  @memory.solver.add_unknown(cell)
}

// Returns what's known so far about every amount.
pub fn Machine.solution(self) -> Solution {
  var solution = Solution { amounts: Map(), free: [] }
  for number in 0..@unknowns.size {
    name = @unknowns.key_at(number)
    solution.amounts[name] = @formula(@memory.solver.value(@unknowns.value_at(number)))
    if @memory.solver.is_free(Unknown(number)) { solution.free.push(name) }
  }

  solution
}

fn Machine.formula(self, value: Linear) -> Formula {
  var multiples = Map<Text, Fraction>()
  for term in value.terms {
    multiples[@unknowns.key_at(Int(term.unknown))] = term.coefficient
  }

  Formula { constant: value.constant, multiples }
}

// Imposes the equation `name = weight` from outside the recipe. Use it to choose an amount that was
// left free, or to supply one that the machine stopped for.
pub fn Machine.fix(edit self, name: Str, weight: Fraction) fails Refusal {
  claim if fails { identical(self, old self) }

  cell = @unknowns.get(name) else fail :no_such_amount(name)
  var difference = copy @memory.solver.value(cell), changes = List<TermChange>()
  difference.add_multiple(Linear.known(weight), minus_one, edit changes)
  if @memory.solver.equate(edit difference) is :contradictory(mismatch) {
    fail :contradiction(mismatch)
  }
}

// Runs to the end of the recipe, or stops at a statement that it can't carry out, which then
// changes nothing. Running again resumes there: a refused equation is left out, and any other
// statement is tried again.
//
// A step is a call or a pass of a loop. Give `max_steps` if the recipe might never end.
pub fn Machine.run(edit self, max_steps: Size = system.no_limit) fails Stop {
  @steps_left = max_steps
  @execute_all() catch problem {
    stop = Stop { problem, places: @places() }
    @memory.clear_stack()
    if stop.problem is not :contradiction(_) { @next = @program.statement_at(@next - 1).start }
    fail stop
  }
}

fn Machine.places(self) -> List<Place> {
  var places = @memory.calls.map(call => @place(call.return_to - 1, call.caller_frame))
  places.push(@place(@next - 1, @memory.frame))
  places
}

fn Machine.place(self, position: Size, frame: Cell) -> Place {
  context = @program.statement_at(position).context
  counters = context.counters.map(slot => {
    @memory.solver.value(cell_in(frame, slot)).constant.to_int() else panic("a counter is whole")
  })

  Place { label: context.label, counters }
}

fn Machine.execute_all(edit self) {
  while @next < @program.ops.size { @execute_next() }
}

inline fn Machine.execute_next(edit self) {
  op = @program.ops[@next]
  @next += 1
  match op {
    :load(slot) => @accumulator.copy_from(@memory.get(:slot(slot)))
    :load_item(grid) => @load_item(@program.grids[u32(grid)])
    :load_entry(grid, column) => @load_entry(@program.grids[u32(grid)], column)
    :load_fresh(stem) => @load_fresh(stem)
    :push => @memory.push(edit @accumulator)
    :pop => @memory.pop(edit @accumulator)
    :add(operand) => @add_multiple(operand, one)
    :subtract(operand) => @add_multiple(operand, minus_one)
    :multiply(operand) => @multiply(operand)
    :divide(operand) => @divide(operand)
    :store(slot) => @memory.solver.exchange(@memory.cell(slot), edit @accumulator)
    :increase(slot) => @memory.solver.add_multiple(@memory.cell(slot), @accumulator, one)
    :equate => if @memory.solver.equate(edit @accumulator) is :contradictory(mismatch) {
      fail Problem.contradiction(mismatch)
    }
    :jump(target) => @next = target
    :jump_back(target) => {
      @spend_step()
      @next = target
    }
    :jump_unless(comparison, target) => if not @decide(comparison) { @next = target }
    :start_loop(counter, exit) => if not @start_loop(@memory.cell(counter)) { @next = exit }
    :next_pass(counter, body) => if @count_pass(@memory.cell(counter)) { @next = body }
    :call(id) => {
      @spend_step()
      routine = @program.routines[u32(id)]
      @memory.enter(routine, @next)
      @next = routine.entry
    }
    :leave => @next = @memory.leave()
  }
}

fn Machine.load_item(edit self, grid: Grid) {
  column = @position(@accumulator, grid.columns)
  @accumulator.copy_from(@memory.solver.value(grid.first + column))
}

fn Machine.load_entry(edit self, grid: Grid, operand: Operand) {
  row = @position(@accumulator, grid.rows)
  column = @position(@memory.get(operand), grid.columns)
  @accumulator.copy_from(@memory.solver.value(grid.first + row * grid.columns + column))
}

fn Machine.position(self, value: Linear, size: Size) -> Size {
  claim if succeeds { value.is_known() and result < size }

  if not value.is_known() { fail Problem.unknown_position(@formula(value)) }
  if value.constant.to_int() is some(position) and 0 <= position < size { return position }
  fail Problem.bad_position(value.constant, size)
}

fn Machine.load_fresh(edit self, stem: u32) {
  cell = @memory.solver.add_cells(1)
  @add_unknown(@fresh_name(@program.stems[stem]), cell)
  @accumulator.copy_from(@memory.solver.value(cell))
}

fn Machine.fresh_name(edit self, stem: Str) -> Text {
  claim not @unknowns.has(result)

  loop {
    @fresh_counts.increment(stem)
    name = "{stem}#{@fresh_counts[stem]}"
    if not @unknowns.has(name) { return name }
  }
}

inline fn Machine.add_multiple(edit self, operand: Operand, factor: Fraction) {
  var changes = List<TermChange>()  // No index lists the accumulator, so these aren't needed.
  @accumulator.add_multiple(@memory.get(operand), factor, edit changes)
}

fn Machine.multiply(edit self, operand: Operand) {
  claim fails == (not (old @accumulator).is_known() and not (old @memory).get(operand).is_known())
  claim if fails { identical(self, old self) }

  other = @memory.get(operand)
  if other.is_known() {
    @accumulator.scale(other.constant)
  } else if @accumulator.is_known() {
    factor = copy @accumulator.constant
    @accumulator.copy_from(other)
    @accumulator.scale(factor)
  } else {
    fail Problem.product_of_unknowns(@formula(@accumulator), @formula(other))
  }
}

fn Machine.divide(edit self, operand: Operand) {
  claim succeeds
    == ((old @memory).get(operand).is_known() and not (old @memory).get(operand).constant.is_zero())
  claim if fails { identical(self, old self) }

  divisor = @memory.get(operand)
  if not divisor.is_known() { fail Problem.division_by_unknown(@formula(divisor)) }
  if divisor.constant.is_zero() { fail Problem.division_by_zero }
  @accumulator.scale(divisor.constant.reciprocal())
}

fn Machine.decide(self, comparison: Comparison) -> Bool {
  claim succeeds == @accumulator.is_known()

  if not @accumulator.is_known() { fail Problem.branch_on_unknown(@formula(@accumulator)) }
  comparison.holds(@accumulator.constant.sign())
}

// Returns whether the loop has a first pass.
fn Machine.start_loop(edit self, counter: Cell) -> Bool {
  claim if not (old @accumulator).is_known() { fails }
  claim if fails { identical(self, old self) }

  if not @accumulator.is_known() { fail Problem.unknown_count(@formula(@accumulator)) }
  count = @accumulator.constant
  if not (count.to_int() is some(passes) and passes >= 0) { fail Problem.bad_count(count) }
  @memory.solver.set_known(counter, zero)
  @memory.solver.set_known(counter + 1, count)
  not count.is_zero()
}

// Returns whether the loop has another pass.
fn Machine.count_pass(edit self, counter: Cell) -> Bool {
  @spend_step()
  edit solver = @memory.solver
  solver.set_known(counter, solver.value(counter).constant.plus(one))
  solver.value(counter).constant != solver.value(counter + 1).constant
}

fn Machine.spend_step(edit self) {
  if @steps_left == 0 { fail Problem.out_of_steps }
  @steps_left -= 1
}
