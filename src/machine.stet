// The interpreter, which runs a program over a solver's memory. This file has its state, and each
// of its jobs is a part in machine/.

part machine/running, machine/arithmetic, machine/imposing, machine/choices, machine/places
part machine/solutions, proofs/machine

import system
import ./bounds { Bounds, Room }
import ./bytecode { Comparison, Grid, Op, Operand, Program }
import ./fraction { Fraction }
import ./linear { Linear, Term, TermChange, Unknown, Weights }
import ./memory { Memory, cell_in }
import ./mentions { Cell }
import ./problem { Clash, Conflict, Place, Problem, Refusal, Stop, TakeBackRefusal }
import ./ranges/survey
import ./rational
import ./solution { Formula, Formulas, Range, Solution }
import ./solver { Solver, satisfies }
import ./tableau { meets }
import ./trail { Trail }

const zero = Fraction.whole(0)
const one = Fraction.whole(1)
const minus_one = Fraction.whole(-1)

pub type Machine {
  program: Program,
  next: Size = 0,  // The position of the next instruction.
  steps: Int = 0,  // Those of every run so far.
  step_limit: Int = 0,
  accumulator: Linear = Linear.zero(),
  memory: Memory = Memory.new(),
  bounds: Bounds? = none,
  call_trails: List<Frozen<Trail>> = [],  // For the calls under way that have reached a bound.
  names: Set<Text> = Set(),               // A name's position is its unknown's number.
  fresh_counts: Map<Text, Int> = Map(),   // The last number that each stem was given.
  choices: Choices? = none,
  on_resuming: Resumption = :try_again,
}
  claim @names.size == @memory.solver.unknown_count()
  claim if @bounds is some(bounded) {
    identical(bounded.tableau.equations, @memory.solver.equations)
      and bounded.settled.unknown_count() == @names.size
  }

internal fn Machine.new(take program: Program) -> Machine {
  var machine = Machine { program: Program {} }
  _ = machine.memory.solver.add_cells(program.globals.size)
  for cell, number in program.globals { machine.memory.solver.set_known(cell, number) }
  for name, cell in program.unknowns { machine.add_unknown(name, cell) }
  machine.program = program
  machine
}

fn Machine.add_unknown(edit self, name: Str, cell: Cell) {
  require not @names.has(name)

  @names.add(name)
  @memory.solver.add_unknown(cell)
  if edit @bounds is some(bounded) { bounded.add_unknown() }
}

// The solver that also has any equations which the bounds force.
fn Machine.settled(self) -> read Solver {
  if @bounds is some(bounded) { bounded.settled } else { @memory.solver }
}

// A value in terms of the amounts that are free, once the bounds are taken into account.
fn Machine.reduced(self, value: Linear) -> Linear {
  if @bounds is some(bounded) { bounded.settled.reduced(value) } else { value }
}

// Returns none if the value can still vary.
inline fn Machine.known(self, value: Linear) -> Fraction? {
  claim if @bounds is none or value.is_known() { (result is not none) == value.is_known() }
  claim if result is some(number) { @always_comes_to(value, number) } by {
    rational.identities(value.constant.value())
  }

  if value.is_known() { value.constant } else { @forced(value) }
}

fn Machine.forced(self, value: Linear) -> Fraction? {
  claim if result is some(number) { @always_comes_to(value, number) }

  reduced = @reduced(value)
  proof rational.identities(reduced.constant.value())
  if reduced.is_known() { reduced.constant } else { none }
}

// The claims above are written in terms of these definitions.

// Whether these weights meet every equation and bound that has been accepted.
spec fn Machine.allows(self, weights: Weights) -> Bool {
  satisfies(weights, @memory.solver.equations) and meets(weights, @accepted_bounds())
}

spec fn Machine.accepted_bounds(self) -> [Linear] {
  if @bounds is some(bounded) { bounded.tableau.bounds } else { [] }
}

// Whether arithmetic has to be right for these weights. Without bounds, it's right for any at all.
spec fn Machine.considers(self, weights: Weights) -> Bool { @bounds is none or @allows(weights) }

spec fn Machine.always_comes_to(self, value: Linear, number: Fraction) -> Bool {
  every weights: Weights {
    not @considers(weights) or value.at(weights) == number.value()
  }
}

spec fn Machine.knows(self, value: Linear) -> Bool { @known(value) is not none }

spec fn Machine.keeps_accepted(self, before: Machine) -> Bool {
  before.memory.solver.equations.is_prefix_of(@memory.solver.equations)
    and before.accepted_bounds().is_prefix_of(@accepted_bounds())
}
