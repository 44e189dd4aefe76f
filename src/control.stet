// Branches and loops. Each takes its body as a closure, which is called once, to add the body's
// statements. If the closure fails, the whole branch or loop is left out of the recipe.

part of recipe

// Runs the body only if the condition holds.
pub fn Recipe.when<E>(edit self, condition: Condition, body: fn(edit Recipe) fails E)
    fails E | Mistake {
  start = @here()
  test = @add_placeholder(@compile(condition.difference))
  @add_block(start, body)
  @fill_placeholder(test, :jump_unless(condition.comparison, @here()))
}

// Runs `body` if the condition holds, and `otherwise` if it doesn't.
pub fn Recipe.when_else<E>(
  edit self,
  condition: Condition,
  body: fn(edit Recipe) fails E,
  otherwise: fn(edit Recipe) fails E,
) fails E | Mistake {
  start = @here()
  test = @add_placeholder(@compile(condition.difference))
  @add_block(start, body)
  skip = @add_placeholder([])
  @fill_placeholder(test, :jump_unless(condition.comparison, @here()))
  @add_block(start, otherwise)
  @fill_placeholder(skip, :jump(@here()))
}

// Runs the body `count` times, and gives it a counter that starts at 0. The count is worked out
// once, and has to be a known whole number that isn't negative.
pub fn Recipe.repeat<E>(edit self, count: any ToAmount, body: fn(edit Recipe, Amount) fails E)
    fails E | Mistake {
  start = @here()
  entry = @add_placeholder(@compile(count))
  counter = @add_slot()
  _ = @add_slot()  // For the number of passes.
  @add_block(start, (edit block) => {
    stamp = block.bind(counter)
    block.context.edit_value(context => context.counters.push(counter))
    body(edit block, Amount.stored(stamp))
  })

  @add_statement([], :next_pass(counter, entry + 1))
  @fill_placeholder(entry, :start_loop(counter, @here()))
}

// Runs the body for as long as the condition holds, which is tested before each pass.
pub fn Recipe.repeat_while<E>(edit self, condition: Condition, body: fn(edit Recipe) fails E)
    fails E | Mistake {
  start = @here()
  @when(condition, (edit block) => {
    own_block = block.open_block
    body(edit block)
    block.check_still_in(own_block)
    block.add_statement([], :jump_back(start))
  })
}

fn Recipe.here(self) -> Target { u32(@program.ops.size) }

// Adds a statement that will jump forward, and returns the position of its last op, which the
// caller replaces once it knows the target.
fn Recipe.add_placeholder(edit self, take evaluation: List<Op>) -> Target {
  @add_statement(evaluation, :jump(0))
  @here() - 1
}

fn Recipe.fill_placeholder(edit self, position: Target, jump: Op) {
  @history.note("jump at {position} {jump}")
  @program.ops[position] = jump
}

// Adds a body whose variables end with it. If it fails, everything from `start` on is dropped.
fn Recipe.add_block<E>(edit self, start: Target, body: fn(edit Recipe) fails E) fails E | Mistake {
  outer = Scope { block: @open_block, slot_count: @slots.size, context: @context }
  block = @history.stamp()
  @open_block = block
  body(edit self) catch failure {
    if @open_block == block {
      @return_to(outer)
      @drop_from(start)
    }

    fail failure
  }

  @check_still_in(block)
  @return_to(outer)
}

// A body can assign to its recipe. If it has put in one from elsewhere, that doesn't have the start
// of this block, so it mustn't be given the end.
fn Recipe.check_still_in(self, block: Stamp?) fails Mistake {
  if @open_block != block { fail :out_of_scope }
}

data Scope { block: Stamp?, slot_count: Size, context: Frozen<Context> }

fn Recipe.return_to(edit self, outer: Scope) {
  @context = outer.context
  while @slots.size > outer.slot_count {
    _ = @slots.swap_remove(copy @slots.key_at(@slots.size - 1))
  }

  @open_block = outer.block
  if @open_block is none { @open_routine = none }
}

fn Recipe.drop_from(edit self, start: Target) {
  @history.note("dropped from {start}")
  @program.ops.truncate(start)
  @program.statements.retain(statement => statement.start < start)
}
