// The machine's instructions. Each works on one accumulator, and names at most one other value.

import ./fraction { Fraction }

// A value's place in memory. A local slot counts from the start of the running call's frame.
pub type Slot = global(u32) | local(u32)

// `popped` is the value that the last `pop` moved out of the accumulator.
pub type Operand = slot(Slot) | popped

// The position of an op in its program.
pub type Target = u32

// A run of global slots that's read by position, row after row.
pub data Grid { first: Size, rows: Size, columns: Size }

// The position of a Grid in its program.
pub type GridId = distinct u32

// A subroutine's parameters are the first slots of its frame.
pub data Routine { entry: Target, parameters: Size, frame_size: Size }

// The position of a Routine in its program.
pub type RoutineId = distinct u32

pub type Comparison = less | at_most | equal | unequal | at_least | greater

// Whether the comparison holds between two numbers whose difference has this sign.
pub fn Comparison.holds(self, sign: Int) -> Bool {
  match self {
    :less => sign < 0
    :at_most => sign <= 0
    :equal => sign == 0
    :unequal => sign != 0
    :at_least => sign >= 0
    :greater => sign > 0
  }
}

pub type Op =
  | load(Slot)
  | load_item(GridId)  // From a grid of one row. The accumulator has the position.
  | load_entry(GridId, Operand)  // The accumulator has the row, and the operand has the column.
  | load_fresh(u32)  // Makes an unknown, named from the stem at this position.
  | load_kept(u32)  // Loads what the running statement has kept under this number.
  | keep(u32)  // Saves a copy of the accumulator, for the statement to use again.
  | release(u32)  // Frees a kept value that the statement has finished with.
  | push  // Moves the accumulator to the stack, and leaves it unspecified.
  | pop  // Moves the accumulator to `popped`, and the top of the stack to the accumulator.
  | add(Operand)
  | subtract(Operand)
  | multiply(Operand)
  | divide(Operand)
  | store(Slot)     // Moves the accumulator to the slot, and leaves it unspecified.
  | increase(Slot)  // Adds the accumulator to the slot.
  | equate          // Imposes the equation "accumulator = 0".
  | at_least        // Imposes the bound "accumulator >= 0".
  | at_most         // Imposes the bound "accumulator <= 0".
  | minimize        // Equates the accumulator with the least that it can be.
  | maximize        // Equates the accumulator with the greatest that it can be.
  | jump(Target)
  | jump_back(Target)  // Ends a pass of a while loop.
  | jump_unless(Comparison, Target)  // Compares the accumulator with 0.
  // A counted loop keeps its counter in the slot, and its number of passes in the one after that.
  | start_loop(Slot, Target)  // Takes the passes from the accumulator, and jumps if there are none.
  | next_pass(Slot, Target)  // Adds 1 to the counter, and jumps if there's another pass.
  | call(RoutineId)  // Moves the arguments from the stack to a new frame.
  | leave  // Returns to the caller, with the result in the accumulator.

// What a report says about where a statement is. The counters are those of the loops around it.
pub data Context { label: Text = "", counters: List<Slot> = [] }

// A statement's ops work out some values, which changes nothing but partial results, and then its
// last op acts on them. So one that stops partway can be started again.
pub data Statement { start: Target, context: Frozen<Context> }

// The machine trusts a program to be well formed, so programs don't come from outside the package.
pub data Program {
  ops: List<Op> = [],
  statements: List<Statement> = [],
  globals: List<Fraction> = [],  // The starting value of each global slot.
  grids: List<Grid> = [],
  routines: List<Routine> = [],
  stems: List<Text> = [],
  unknowns: Map<Text, u32> = Map(),  // The global slots that start as unknowns instead.
}

// Returns the statement that has the op at this position.
pub fn Program.statement_at(self, position: Size) -> read Statement {
  @statements[@statements.partition_point(statement => statement.start <= position) - 1]
}
