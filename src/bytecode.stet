// The machine's instructions. Each works on one accumulator, and names at most one other value.

import ./fraction { Fraction }

// A value's place in memory.
pub type Slot = global(u32)

// `popped` is the value that the last `pop` moved out of the accumulator.
pub type Operand = slot(Slot) | popped

pub type Op =
  | load(Slot)
  | push  // Moves the accumulator to the stack, and leaves it unspecified.
  | pop   // Moves the accumulator to `popped`, and the top of the stack to the accumulator.
  | add(Operand)
  | subtract(Operand)
  | multiply(Operand)
  | divide(Operand)
  | store(Slot)     // Moves the accumulator to the slot, and leaves it unspecified.
  | increase(Slot)  // Adds the accumulator to the slot.
  | equate          // Imposes the equation "accumulator = 0".

// The machine trusts a program to be well formed, so programs don't come from outside the package.
pub data Program {
  ops: List<Op> = [],
  globals: List<Fraction> = [],      // The starting value of each global slot.
  unknowns: Map<Text, u32> = Map(),  // The global slots that start as unknowns instead.
}
