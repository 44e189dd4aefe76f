// Fixes weights and takes them back at random, between runs of a random recipe. After each call,
// the machine is compared with a plain interpreter that starts afresh with the weights that remain.

import random
import unknowns { Machine }
import ./building { recipe_for }
import ./checks { compare_solution, in_the_way, is_explained, weigh_out }
import ./converting { to_event, to_fraction, to_spots }
import ./model { Event, Fixed, Model, Session, run_on_model, unknown }
import ./plain { Ratio, ratio }
import ./scripts { boxed_script, crowded_script, random_script }

// A machine and a model that have had the same things done to them.
data Trial {
  machine: Machine,
  model: Model,
  session: Session = Session {},
  refusal_stands: Bool = false,  // The last run was refused, and nothing has been taken back since.
}

fn Trial.run(edit self) {
  var left_out = copy @session.left_out
  if @refusal_stands { left_out.add(@session.place) }
  ran = run_on_model(@model.script, Session { ..@session, left_out, runs_on: true })
  if ran.is_runaway() { return }
  var events = List<Event>()
  @session = Session { ..@session, left_out, place: ran.place }
  @refusal_stands = false
  @machine.run(ran.script.max_steps) catch stop {
    events.push(to_event(stop, ran.names))
    if in_the_way(stop.problem) is some(named) {
      expect ran.refusals is [refused] and is_explained(refused, named.map(to_spots))
      @refusal_stands = true
    }
  }

  expect events == ran.events
}

fn Trial.fix(edit self, at: Size, weight: Ratio) {
  name = @model.names[at]
  if @model.range(unknown(at)).nearest_to(weight) == weight {
    @machine.fix(name, to_fraction(weight))
    @session.fixed.push(Fixed { name, weight, place: @session.place })
  } else {
    expect @machine.fix(name, to_fraction(weight)) fails _
  }
}

type Outcome =
  | not_fixed
  | needed_by_run
  | changes_extreme
  | taken_at_once
  | taken_after_a_run
  | taken_at_a_refusal

fn Trial.take_back(edit self, name: Str) -> Outcome {
  taken = @session.fixed.first_where(fixed => fixed.name == name) else {
    expect @machine.take_back(name) fails :not_fixed(_)
    return :not_fixed
  }

  // The other weights count alike, whether they were fixed earlier or later.
  place = @model.first_fixed_at else panic("a weight is fixed")
  others = @session.fixed.filter(fixed => fixed.name != name).map(fixed => Fixed { ..fixed, place })
  without = run_on_model(@model.script, Session { ..@session, fixed: others })
  for at, extreme in without.extremes {
    if extreme == @model.extremes[at] { continue }
    expect @machine.take_back(name) fails :changes_extreme(places) and to_spots(places) == extreme.1
    return :changes_extreme
  }

  if without.events is [event] {
    expect @machine.take_back(name) fails :needed_by_run(stop)
      and to_event(stop, without.names) == event
    return :needed_by_run
  }

  printed = "{@machine.solution()}"
  @machine.take_back(name)
  var restored = copy @machine
  restored.fix(name, to_fraction(taken.weight))
  expect "{restored.solution()}" == printed

  @session.fixed = others
  if replace(edit @refusal_stands, false) { return :taken_at_a_refusal }
  if place == @session.place { :taken_at_once } else { :taken_after_a_run }
}

// Runs, fixes weights and takes them back in a random order. Returns how each taking back went.
fn compare_session(seed: u64) -> ignorable List<Outcome> {
  script = match seed % 4 {
    0 => random_script(seed)
    1 => random_script(seed, has_bounds: true)
    2 => crowded_script(seed)
    else => boxed_script(seed)
  }

  var trial = Trial { machine: recipe_for(script).start(), model: run_on_model(script, Session {}) }
  var rng = random.new(~seed), outcomes = List<Outcome>()
  for _ in 0..24 {
    at = rng.below(trial.model.names.size)
    weight = ratio(rng.below(4))
    match rng.below(12) {
      0..=3 => trial.run()
      4 => trial.fix(at, weight)
      5..=8 => trial.fix(at, trial.model.range(unknown(at)).nearest_to(weight))
      9 => outcomes.push(trial.take_back(trial.model.names[at]))
      else => if rng.choice(trial.session.fixed) is some(fixed) {
        outcomes.push(trial.take_back(fixed.name))
      }
    }

    trial.model = run_on_model(script, trial.session)
    compare_solution(trial.machine.solution(), trial.model)
  }

  // With plain numbers for all the amounts, every statement that was accepted has to hold as it's
  // written, products included.
  weights = weigh_out(trial.machine)
  fixed = List.filled_by(weights.size, at => Fixed {
    name: trial.model.names[at],
    weight: weights[at],
    place: 1,
  })

  expect run_on_model(script, Session { ..trial.session, fixed }).events.is_empty()
  outcomes
}

test "it agrees when weights are fixed and taken back at any time" (seed: u64) {
  set_time_limit(120s)
  compare_session(seed)
}

test "random sessions take weights back, and are refused in every way" {
  set_time_limit(120s)
  outcomes = List.filled_by(100, seed => compare_session(u64(seed))).flat_map(found => found)
  expect Outcome.all.all(outcome => outcomes.count(seen => seen == outcome) >= 10)
}
