// Builds a program by calls. Each call adds a statement, and nothing runs until the recipe is
// solved.

part control, subroutines

import system
import ./amount { Amount, Condition, Row, Table, ToAmount, Variable }
import ./bytecode {
  Context, Grid, GridId, Op, Operand, Program, Routine, RoutineId, Slot, Statement, Target,
}
import ./expression { Operator }
import ./fraction { Fraction }
import ./history { History, Stamp }
import ./machine { Machine }
import ./mistake { Mistake }
import ./problem { Stop }
import ./solution { Solution }

pub type Recipe {
  program: Program = Program {},

  // Every change to the program is noted here, so that two recipes which differ share no new stamp.
  history: History = History.new(),
  slots: Map<Stamp, Slot> = Map(),  // The unknowns and variables that are in scope, oldest first.
  grids: Map<Stamp, GridId> = Map(),
  routines: Map<Stamp, RoutineId> = Map(),

  open_block: Stamp? = none,        // The innermost body that's being built.
  open_routine: RoutineId? = none,  // The subroutine whose body is being built.
  context: Frozen<Context> = Frozen.of(Context {}),
}

pub fn Recipe.new() -> Recipe { Recipe {} }

// Adds an amount that the equations are to fill in, and that the solution gives under this name.
// Inside a branch, a loop or a subroutine, use `fresh_unknown`.
pub fn Recipe.unknown(edit self, name: Str) -> Amount fails Mistake {
  Amount.stored(@bind(:global(@declare_unknowns([name]))))
}

// Adds an unknown for each name, as a row that a loop can go through.
pub fn Recipe.unknowns(edit self, names: [Text]) -> Row fails Mistake {
  first = @declare_unknowns(names)
  Row(@add_grid(Grid { first, rows: 1, columns: names.size }), names.size)
}

// Makes a new unknown each time that this statement runs, as a loop or a subroutine may need to.
// They're named "stem#1", "stem#2" and so on, passing over any name that's taken.
pub fn Recipe.fresh_unknown(edit self, stem: Str) -> Amount {
  @history.note("stem {stem}")
  @program.stems.push(stem)
  Amount.stored(@store_in_new_slot([:load_fresh(u32(@program.stems.size - 1))]))
}

// Adds a row of known figures.
pub fn Recipe.figures(edit self, figures: [Fraction]) -> Row {
  first = @program.globals.size
  for figure in figures { _ = @add_global(figure) }
  Row(@add_grid(Grid { first, rows: 1, columns: figures.size }), figures.size)
}

// Adds a table of known figures, whose rows all have the same length.
pub fn Recipe.table(edit self, rows: [List<Fraction>]) -> Table fails Mistake {
  columns = if rows.is_empty() { 0 } else { rows[0].size }
  if rows.find_where(row => row.size != columns) is some(uneven) { fail :uneven_row(uneven) }
  first = @program.globals.size
  for row in rows {
    for figure in row { _ = @add_global(figure) }
  }

  Table(@add_grid(Grid { first, rows: rows.size, columns }), rows.size, columns)
}

// Adds the equation `left = right`.
pub fn Recipe.equate(edit self, left: any ToAmount, right: any ToAmount) fails Mistake {
  @add_statement(@compile(left.amount().minus(right)), :equate)
}

// Adds the bound `left >= right`.
pub fn Recipe.at_least(edit self, left: any ToAmount, right: any ToAmount) fails Mistake {
  @add_statement(@compile(left.amount().minus(right)), :at_least)
}

// Adds the bound `left <= right`.
pub fn Recipe.at_most(edit self, left: any ToAmount, right: any ToAmount) fails Mistake {
  @add_statement(@compile(left.amount().minus(right)), :at_most)
}

// Makes an amount as small as the solutions so far allow. That counts as an equation between the
// amount and that value, so ties stay open for a later choice.
pub fn Recipe.minimize(edit self, value: any ToAmount) fails Mistake {
  @add_statement(@compile(value), :minimize)
}

// Like `minimize`, but makes the amount as large as they allow.
pub fn Recipe.maximize(edit self, value: any ToAmount) fails Mistake {
  @add_statement(@compile(value), :maximize)
}

// Adds a variable, which is given its first value each time that this statement runs.
pub fn Recipe.variable(edit self, initial: any ToAmount) -> Variable fails Mistake {
  Variable { stamp: @store_in_new_slot(@compile(initial)) }
}

// Replaces a variable's value. Unlike an equation, this says nothing about any unknown.
pub fn Recipe.set(edit self, variable: Variable, value: any ToAmount) fails Mistake {
  @add_statement(@compile(value), :store(@slot(variable.stamp)))
}

// Adds to a variable in place, so a long sum isn't copied for each of its terms.
pub fn Recipe.increase(edit self, variable: Variable, extra: any ToAmount) fails Mistake {
  @add_statement(@compile(extra), :increase(@slot(variable.stamp)))
}

// Names the statements from here to the next label or the end of the block, for a Stop to report.
pub fn Recipe.label(edit self, label: Str) {
  @history.note("label {label}")
  @context.edit_value(context => { context.label = label })
}

// Returns a machine that's ready to run the recipe as it stands. Don't call this from a body
// that's still being built.
pub fn Recipe.start(self) -> Machine {
  require @open_block is none

  Machine.new(@program)
}

// Runs the recipe on a new machine. To look at one that has stopped, or to resume it, use `start`.
pub fn Recipe.solve(self, max_steps: Size = system.no_limit) -> Solution fails Stop {
  var machine = @start()
  machine.run(max_steps)
  machine.solution()
}

// Gives the unknowns a run of global slots, and returns the first.
fn Recipe.declare_unknowns(edit self, names: [Text]) -> u32 fails Mistake {
  if @open_block is not none { fail :not_at_top_level }
  var seen = Set<Text>()
  for name in names {
    if @program.unknowns.has(name) or not seen.add(name) { fail :duplicate_name(name) }
  }

  first = u32(@program.globals.size)
  for name in names {
    @history.note("unknown {name}")
    @program.unknowns[name] = @add_global(Fraction.whole(0))
  }

  first
}

fn Recipe.add_grid(edit self, grid: Grid) -> Stamp {
  @history.note("grid {grid}")
  stamp = @history.stamp()
  @grids[stamp] = GridId(u32(@program.grids.size))
  @program.grids.push(grid)
  stamp
}

fn Recipe.add_global(edit self, take value: Fraction) -> u32 {
  @history.note("number {value}")
  @program.globals.push(value)
  u32(@program.globals.size - 1)
}

// In a subroutine the slot is local, so that each call has its own.
fn Recipe.add_slot(edit self) -> Slot {
  id = @open_routine else return :global(@add_global(Fraction.whole(0)))
  edit routine = @program.routines[u32(id)]
  routine.frame_size += 1
  :local(u32(routine.frame_size - 1))
}

fn Recipe.store_in_new_slot(edit self, take evaluation: List<Op>) -> Stamp {
  slot = @add_slot()
  @add_statement(evaluation, :store(slot))
  @bind(slot)
}

fn Recipe.bind(edit self, slot: Slot) -> Stamp {
  stamp = @history.stamp()
  @slots[stamp] = slot
  stamp
}

fn Recipe.slot(self, stamp: Stamp) -> Slot fails Mistake {
  @slots.get(stamp) else fail :out_of_scope
}

fn Recipe.grid(self, stamp: Stamp) -> GridId fails Mistake {
  @grids.get(stamp) else fail :out_of_scope
}

fn Recipe.add_statement(edit self, take evaluation: List<Op>, action: Op) {
  @program.statements.push(Statement { start: @here(), context: @context })
  @history.note("statement {evaluation} {action}")
  @program.ops.append(evaluation)
  @program.ops.push(action)
}

// Returns the ops that leave an amount in the accumulator.
fn Recipe.compile(edit self, value: any ToAmount) -> List<Op> fails Mistake {
  var ops = List<Op>()
  for step in expression.steps(value.amount().expression) {
    match step {
      :apply(:number(number)) => add_load(edit ops, :load(:global(@add_global(number))))
      :apply(:stored(stamp)) => add_load(edit ops, :load(@slot(stamp)))
      :apply(:arithmetic(operator)) => {
        right = take_right_operand(edit ops)
        ops.push(arithmetic_op(operator, right))
      }
      :apply(:item(stamp)) => ops.push(:load_item(@grid(stamp)))
      :apply(:entry(stamp)) => {
        column = take_right_operand(edit ops)
        ops.push(:load_entry(@grid(stamp), column))
      }
      :keep(number) => ops.push(:keep(number))
      :reuse(number) => add_load(edit ops, :load_kept(number))
      :release(number) => ops.push(:release(number))
    }
  }

  ops
}

fn add_load(edit ops: List<Op>, load: Op) {
  if not ops.is_empty() { ops.push(:push) }
  ops.push(load)
}

// Given ops that work out two values, arranges for the first to be in the accumulator, and returns
// where the second is. If that was only loaded, it's read from its slot and the stack isn't used.
fn take_right_operand(edit ops: List<Op>) -> Operand {
  if ops.last_items(2) is [:push, :load(slot)] {
    ops.truncate(ops.size - 2)
    return :slot(slot)
  }

  ops.push(:pop)
  :popped
}

fn arithmetic_op(operator: Operator, right: Operand) -> Op {
  match operator {
    :add => :add(right)
    :subtract => :subtract(right)
    :multiply => :multiply(right)
    :divide => :divide(right)
  }
}
