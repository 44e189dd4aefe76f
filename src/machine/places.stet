// Says where the run is, by labels and loop counters, for a report.

part of machine

fn Machine.places(self) -> List<Place> {
  var places = @memory.calls.map(call => @place(call.return_to - 1, call.caller_frame))
  places.push(@place(@next - 1, @memory.frame))
  places
}

fn Machine.missing_call_trails(self) -> List<Frozen<Trail>> {
  var trails = List<Frozen<Trail>>()
  for call in @memory.calls[@call_trails.size..] {
    place = @place(call.return_to - 1, call.caller_frame)
    trails.push(Frozen.of(Trail { place, caller: trails.last() else @call_trails.last() }))
  }

  trails
}

fn Machine.place(self, position: Size, frame: Cell) -> Place {
  context = @program.statement_at(position).context
  counters = context.counters.map(slot => {
    @memory.solver.value(cell_in(frame, slot)).constant.to_int() else panic("a counter is whole")
  })

  Place { label: context.label, counters }
}
