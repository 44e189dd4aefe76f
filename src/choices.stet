// Takes back a weight that was fixed from outside.
//
// An elimination can't be undone. So a machine keeps a copy of itself from before its first fixed
// weight, and to take one back, it gives that copy the other weights and has it retrace the run.

part of machine

// A machine has none of this while no weight is fixed.
data Choices {
  before: Frozen<Machine>,
  fixed: Map<Unknown, Fraction> = Map(),
  left_out: List<Gap> = [],  // The statements that have been refused since then, in order.
}

// How far a run has got. It's never at the same point twice, since between steps it only moves
// forward or returns from a call.
data Point { next: Size, steps: Int, depth: Size }

data Gap { start: Point, end: Size }

fn Machine.point(self) -> Point {
  Point { next: @next, steps: @steps, depth: @memory.calls.size }
}

fn Machine.note_fixed(edit self, unknown: Unknown, weight: Fraction) {
  var choices = @choices.take() else Choices { before: Frozen.of(self) }
  choices.fixed[unknown] = weight
  @choices = choices
}

fn Machine.note_left_out(edit self, start: Size) {
  gap = Gap { start: Point { ..@point(), next: start }, end: @next }
  if edit @choices is some(choices) { choices.left_out.push(gap) }
}

// Undoes every `fix` of this amount. The other fixed weights stay, and so does the run's place.
// It's refused if the run couldn't have gone the way that it did with just those other weights.
pub fn Machine.take_back(edit self, name: Str) fails TakeBackRefusal {
  claim if fails { identical(self, old self) }

  unknown = Unknown(@names.position(name) else fail :no_such_amount(name))
  choices = @choices else fail :not_fixed(name)
  var kept = copy choices.fixed
  if kept.swap_remove(unknown) is none { fail :not_fixed(name) }

  var again = copy choices.before.value
  again.step_limit = @steps
  for number in 0..again.names.size { again.fix_again(Unknown(number), kept) }
  for gap in choices.left_out {
    again.retrace(self, gap.start, kept)
    again.next = gap.end
    again.note_left_out(gap.start.next)
  }

  again.retrace(self, @point(), kept)
  self = again
}

// Runs on to a point that the original has reached. Every solution of the original's is one of this
// machine's too, so a value that's known here is the number that it was there. That means that no
// statement is refused, and only a least or a greatest could lead the run another way.
fn Machine.retrace(edit self, original: Machine, goal: Point, kept: Map<Unknown, Fraction>)
    fails TakeBackRefusal {
  while @point() != goal {
    op = @program.ops[@next]
    @execute_again()
    match op {
      :load_fresh(_) => {
        @execute_again()  // The new unknown has to be stored before an equation can update it.
        @fix_again(Unknown(@names.size - 1), kept)
      }
      :minimize | :maximize => if @reduced(@accumulator)
          != original.settled().reduced(@accumulator) {
        fail :changes_extreme(@places())
      }
      else => {}
    }
  }
}

fn Machine.execute_again(edit self) fails TakeBackRefusal {
  @execute_next() catch problem { fail :needed_by_run(Stop { problem, places: @places() }) }
}

fn Machine.fix_again(edit self, unknown: Unknown, kept: Map<Unknown, Fraction>) {
  weight = kept.get(unknown) else return
  @fix(@names.key_at(Int(unknown)), weight) catch _ { panic("the original had all these weights") }
}
