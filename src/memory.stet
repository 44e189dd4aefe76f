// Everything that an instruction can name: the solver's cells, the calls' frames among them, and
// the stack. It's apart from the accumulator, so that one can be read while the other is edited.

import ./bytecode { Operand, Routine, Slot }
import ./linear { Linear }
import ./mentions { Cell }
import ./solver { Solver }

// A call that's under way.
pub data Call { return_to: Size, caller_frame: Cell, frame_size: Size }

pub type Memory {
  pub solver: Solver = Solver.new(),

  // Partial results. None of them outlives its statement, so no equation has to update them. The
  // entries from `depth` on are kept for their capacity, and the first of those is `popped`.
  stack: List<Linear> = [],
  depth: Size = 0,
  pub readonly kept: List<Linear> = [],  // Those that the statement uses more than once.

  pub readonly frame: Cell = 0,  // The first cell of the running call's frame.
  pub readonly calls: List<Call> = [],
  spare_frames: List<List<Cell>> = [],  // The frames of calls that have returned, by their size.
}

pub fn Memory.new() -> Memory { Memory {} }

pub fn Memory.cell(self, slot: Slot) -> Cell { cell_in(@frame, slot) }

pub fn cell_in(frame: Cell, slot: Slot) -> Cell {
  match slot {
    :global(cell) => cell
    :local(offset) => frame + offset
  }
}

pub fn Memory.get(self, operand: Operand) -> read Linear {
  match operand {
    :slot(slot) => @solver.value(@cell(slot))
    :popped => @stack[@depth]
  }
}

pub fn Memory.push(edit self, edit value: Linear) {
  if @depth == @stack.size { @stack.push(Linear.zero()) }
  swap(edit @stack[@depth], edit value)
  @depth += 1
}

pub fn Memory.pop(edit self, edit value: Linear) {
  if @depth < @stack.size { @stack[@depth].discard() }  // The last `popped` has been used.
  @depth -= 1
  swap(edit @stack[@depth], edit value)
}

pub fn Memory.keep(edit self, number: u32, value: Linear) {
  @kept.grow_to(Int(number) + 1, Linear.zero())
  @kept[number].copy_from(value)
}

pub fn Memory.release(edit self, number: u32) { @kept[number].discard() }

pub fn Memory.clear_stack(edit self) { @depth = 0 }

// Starts a call, and moves its arguments from the stack to its frame.
pub fn Memory.enter(edit self, routine: Routine, return_to: Size) {
  require @depth == routine.parameters

  size = routine.frame_size
  @calls.push(Call { return_to, caller_frame: @frame, frame_size: size })
  @spare_frames.grow_to(size + 1, [])
  @frame = @spare_frames[size].pop() else @solver.add_cells(size)
  for at in 0..@depth { @solver.exchange(@frame + at, edit @stack[at]) }
  @depth = 0
}

// Ends the running call, and returns the position that it returns to.
pub fn Memory.leave(edit self) -> Size {
  call = @calls.pop() else panic("only a subroutine's body has a `leave`")
  for cell in @frame..@frame + call.frame_size { @solver.discard(cell) }
  @spare_frames[call.frame_size].push(@frame)
  @frame = call.caller_frame
  call.return_to
}
