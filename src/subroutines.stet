// Subroutines, whose bodies are compiled once and run at each call.

part of recipe

pub type Subroutine { stamp: Stamp }

// Defines a subroutine, at the recipe's top level. The body is given its parameters, which may be
// unknown, and returns the call's result. It can use whatever the top level has made so far.
pub fn Recipe.subroutine<E>(
  edit self,
  parameters: Size,
  body: fn(edit Recipe, [Amount]) -> Amount fails E,
) -> Subroutine fails E | Mistake {
  if @open_block is not none { fail Mistake.not_at_top_level }
  skip = @add_placeholder([])
  id = RoutineId(u32(@program.routines.size))
  @history.note("subroutine {parameters}")
  @program.routines.push(Routine { entry: @here(), parameters, frame_size: 0 })
  @add_block(skip, (edit block) => {
    block.open_routine = id
    arguments = List.filled_by(parameters, _ => Amount.stored(block.bind(block.add_slot())))
    own_block = block.open_block
    returned = body(edit block, arguments)
    block.check_still_in(own_block)
    block.add_statement(block.compile(returned), :leave)
  })

  @fill_placeholder(skip, :jump(@here()))
  stamp = @history.stamp()
  @routines[stamp] = id
  Subroutine { stamp }
}

// Adds a call, and returns its result. Using the result doesn't make the call again.
pub fn Recipe.call(edit self, subroutine: Subroutine, arguments: [Amount]) -> ignorable Amount
    fails Mistake {
  id = @routines.get(subroutine.stamp) else fail :out_of_scope
  @add_call(id, arguments)
}

// Calls the subroutine whose body is being built.
pub fn Recipe.recurse(edit self, arguments: [Amount]) -> ignorable Amount fails Mistake {
  id = @open_routine else fail :not_in_subroutine
  @add_call(id, arguments)
}

fn Recipe.add_call(edit self, id: RoutineId, arguments: [Amount]) -> Amount fails Mistake {
  routine = @program.routines[u32(id)]
  if arguments.size != routine.parameters { fail :wrong_argument_count(routine.parameters) }
  var evaluation = List<Op>()
  for argument in arguments {
    evaluation.append(@compile(argument))
    evaluation.push(:push)
  }

  @add_statement(evaluation, :call(id))
  Amount.stored(@store_in_new_slot([]))
}
