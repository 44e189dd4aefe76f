// Runs a program one instruction at a time, and stops or resumes it.

part of machine

// A run that stops goes back to the start of its statement. This is what the next run does there. A
// refusal sets it to `leave_out`, with the statement's end, and taking back a weight sets it back.
type Resumption = try_again | leave_out(Size)

// Runs to the end of the recipe, or stops at a statement that it can't carry out, which then
// changes nothing. Running again tries that statement again. But a refused equation or bound is
// left out for good, unless a weight has been taken back since the stop.
//
// A step is a call or a pass of a loop. Give `max_steps` if the recipe might never end.
pub fn Machine.run(edit self, max_steps: Size = system.no_limit) fails Stop {
  claim @keeps_accepted(old self)

  if replace(edit @on_resuming, :try_again) is :leave_out(end) { @leave_out(end) }
  @step_limit = @steps + max_steps
  @execute_all() catch problem {
    stop = Stop { problem, places: @places() }
    @memory.clear_stack()
    if stop.problem.is_refusal() { @on_resuming = :leave_out(@next) }
    @next = @program.statement_at(@next - 1).start
    fail stop
  }
}

fn Machine.execute_all(edit self) {
  claim @keeps_accepted(old self)

  while @next < @program.ops.size { @execute_next() }
}

inline fn Machine.execute_next(edit self) {
  claim @keeps_accepted(old self)
  claim if succeeds and (old @program.ops).get(old @next) is some(op) {
    every weights: Weights { @has_carried_out(op, old self, weights) }
  }

  // Only a bound makes the machine start on bounds, so a recipe that has none never does.
  claim if old @bounds is none and @bounds is not none {
    (old @program.ops).get(old @next) is some(:at_least) | some(:at_most)
  }

  op = @program.ops[@next]
  @next += 1
  match op {
    :load(slot) => @accumulator.copy_from(@memory.get(:slot(slot)))
    :load_item(grid) => @load_item(@program.grids[u32(grid)])
    :load_entry(grid, column) => @load_entry(@program.grids[u32(grid)], column)
    :load_fresh(stem) => @load_fresh(stem)
    :load_kept(number) => @accumulator.copy_from(@memory.kept[number])
    :keep(number) => @memory.keep(number, @accumulator)
    :release(number) => @memory.release(number)
    :push => @memory.push(edit @accumulator)
    :pop => @memory.pop(edit @accumulator)
    :add(operand) => @add_multiple(operand, one)
    :subtract(operand) => @add_multiple(operand, minus_one)
    :multiply(operand) => @multiply(operand)
    :divide(operand) => @divide(operand)
    :store(slot) => @memory.solver.exchange(@memory.cell(slot), edit @accumulator)
    :increase(slot) => @memory.solver.add_multiple(@memory.cell(slot), @accumulator, one)
    :equate => @equate()
    :at_least => @at_least()
    :at_most => @at_most()
    :minimize => @minimize()
    :maximize => @maximize()
    :jump(target) => @next = target
    :jump_back(target) => {
      @spend_step()
      @next = target
    }
    :jump_unless(comparison, target) => if not @decide(comparison) { @next = target }
    :start_loop(counter, exit) => if not @start_loop(@memory.cell(counter)) { @next = exit }
    :next_pass(counter, body) => if @count_pass(@memory.cell(counter)) { @next = body }
    :call(id) => {
      @spend_step()
      routine = @program.routines[u32(id)]
      @memory.enter(routine, @next)
      @next = routine.entry
    }
    :leave => {
      @next = @memory.leave()
      @call_trails.truncate(@memory.calls.size)
    }
  }
}

fn Machine.load_item(edit self, grid: Grid) {
  column = @position(@accumulator, grid.columns)
  @accumulator.copy_from(@memory.solver.value(grid.first + column))
}

fn Machine.load_entry(edit self, grid: Grid, operand: Operand) {
  row = @position(@accumulator, grid.rows)
  column = @position(@memory.get(operand), grid.columns)
  @accumulator.copy_from(@memory.solver.value(grid.first + row * grid.columns + column))
}

fn Machine.position(self, value: Linear, size: Size) -> Size {
  claim if succeeds { @knows(value) and result < size }

  number = @known(value) else fail Problem.unknown_position(@reduced_formula(value))
  if number.to_int() is some(position) and 0 <= position < size { return position }
  fail Problem.bad_position(number, size)
}

fn Machine.load_fresh(edit self, stem: u32) {
  cell = @memory.solver.add_cells(1)
  @add_unknown(@fresh_name(@program.stems[stem]), cell)
  @accumulator.copy_from(@memory.solver.value(cell))
}

fn Machine.fresh_name(edit self, stem: Str) -> Text {
  claim not @names.has(result)

  loop {
    @fresh_counts.increment(stem)
    name = "{stem}#{@fresh_counts[stem]}"
    if not @names.has(name) { return name }
  }
}

fn Machine.decide(self, comparison: Comparison) -> Bool {
  claim succeeds == @knows(@accumulator)

  difference =
    @known(@accumulator) else fail Problem.branch_on_unknown(@reduced_formula(@accumulator))
  comparison.holds(difference.sign())
}

// Returns whether the loop has a first pass.
fn Machine.start_loop(edit self, counter: Cell) -> Bool {
  claim if not (old self).knows(old @accumulator) { fails }
  claim if fails { identical(self, old self) }

  count = @known(@accumulator) else fail Problem.unknown_count(@reduced_formula(@accumulator))
  if not (count.to_int() is some(passes) and passes >= 0) { fail Problem.bad_count(count) }
  @memory.solver.set_known(counter, zero)
  @memory.solver.set_known(counter + 1, count)
  not count.is_zero()
}

// Returns whether the loop has another pass.
fn Machine.count_pass(edit self, counter: Cell) -> Bool {
  @spend_step()
  edit cells = @memory.solver
  cells.set_known(counter, cells.value(counter).constant.plus(one))
  cells.value(counter).constant != cells.value(counter + 1).constant
}

fn Machine.spend_step(edit self) {
  if @steps >= @step_limit { fail Problem.out_of_steps }
  @steps += 1
}

// The claims above are written in terms of these definitions.

// Whether an instruction did to the values what plain arithmetic does to the numbers that they come
// to. It's always true of one that isn't listed.
spec fn Machine.has_carried_out(self, op: Op, before: Machine, weights: Weights) -> Bool {
  (was, now) = (before.accumulator.at(weights), @accumulator.at(weights))
  match op {
    :add(operand) => now == was.plus(before.memory.get(operand).at(weights).times(rational.one()))
    :subtract(operand) =>
      now == was.plus(before.memory.get(operand).at(weights).times(rational.minus_one()))
    :multiply(operand) =>
      not before.considers(weights) or now == was.times(before.memory.get(operand).at(weights))
    :divide(operand) =>
      not before.considers(weights) or was == now.times(before.memory.get(operand).at(weights))
    :equate => @allows(weights) == (before.allows(weights) and was == rational.zero())
    :at_least => @allows(weights) == (before.allows(weights) and was.sign() >= 0)
    :at_most => @allows(weights) == (before.allows(weights) and was.sign() <= 0)
    else => true
  }
}
