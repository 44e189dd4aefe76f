// Runs random recipes to their end, on the machine and on a plain interpreter, and compares all
// that they report.

import unknowns { Machine }
import ./building { recipe_for }
import ./checks { compare_solution, in_the_way, is_explained, weigh_out }
import ./converting { span_of, to_event, to_fraction, to_spots }
import ./model { Event, Model, run_on_model }
import ./plain { Ratio, Vector, ratio }
import ./scripts { Script, crowded_script, random_script }

// The model only says when to give up, and judges the bounds that are said to be in the way.
fn run_on_machine(script: Script, model: Model) -> (List<Event>, Machine) {
  var machine = recipe_for(script).start(), events = List<Event>(), refusals = 0
  loop {
    is_last = model.gave_up and events.size + 1 == model.events.size
    machine.run(if is_last { model.last_max_steps } else { script.max_steps }) catch stop {
      solution = machine.solution()
      event = to_event(stop, solution.amounts.keys())
      events.push(event)
      if is_last or events.last() != model.events.get(events.size - 1) { return (events, machine) }
      if in_the_way(stop.problem) is some(named) {
        expect is_explained(model.refusals[refusals], named.map(to_spots))
        refusals += 1
      }

      if event.reason is :needs(_, _) | :no_limit(_, _) {
        oldest = solution.free[0]
        machine.fix(oldest, to_fraction(span_of(solution, oldest).nearest_to(ratio(2))))
      }

      continue
    }

    return (events, machine)
  }
}

test "the machine agrees with a plain interpreter, and meets every accepted equation" (seed: u64) {
  set_time_limit(120s)
  compare(random_script(seed))
}

test "it agrees when bounds are among the statements" (seed: u64) {
  set_time_limit(120s)
  compare(random_script(seed, has_bounds: true))
}

test "it agrees when many bounds crowd a few unknowns" (seed: u64) {
  set_time_limit(120s)
  compare(crowded_script(seed))
}

fn compare(script: Script) {
  model = run_on_model(script)
  (events, machine) = run_on_machine(script, model)
  expect events == model.events
  compare_solution(machine.solution(), model)

  weights = weigh_out(machine)
  expect model.given.all(equation => weighed(equation, weights).top.is_zero())
  expect model.bounds.all(bound => not weighed(bound.value, weights).top.negative)
}

fn weighed(value: Vector, weights: [Ratio]) -> Ratio {
  var total = value.part(0)
  for at, weight in weights { total = total.plus(weight.times(value.part(at + 1))) }
  total
}
