test "a call that has returned leaves an empty frame for the next" {
  routine = Routine { entry: 0, parameters: 1, frame_size: 3 }
  var memory = Memory.new()
  memory.solver.add_unknown(memory.solver.add_cells(1))
  for _ in 0..3 {
    var argument = copy memory.solver.value(0)
    memory.push(edit argument)
    memory.enter(routine, 7)
    expect memory.cell(:local(0)) == 1 and not memory.solver.value(1).is_known()
    expect memory.leave() == 7
    expect memory.solver.value(1).is_known()
  }
}
