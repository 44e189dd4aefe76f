import random
import ../sample_rows { row }
import ../solver { Solver }

const powders = 10

// Close figures differ by less than a float can show, and vast ones don't fit in a float.
type Figures = ordinary | close | vast

fn share(figures: Figures, edit rng: random.Rng) -> Fraction {
  text = match figures {
    :ordinary => "0.0{100 + rng.below(900)}"
    :close => "0.0{2 + 3 * rng.below(3)}{"0".repeat(20)}{rng.below(10)}"
    :vast => "{10 + rng.below(90)}{"0".repeat(if rng.below(30) == 0 { 320 } else { 0 })}/1000"
  }

  Fraction.parse(text)
}

// Each oxide is within 4% of what a gram of each powder would supply.
fn glaze(figures: Figures, seed: u64) -> Tableau {
  var rng = random.new(seed), mixes = Tableau.new(Solver.new())
  for number in 0..powders {
    mixes.add_unknown()
    mixes.add_bound(Linear.unknown(Unknown(number)))
  }

  mixes.equate(row(-powders, List.filled(powders, 1)))
  for _ in 0..3 {
    var total = Linear.zero()
    for number in 0..powders {
      total = total.plus_multiple(Linear.unknown(Unknown(number)), share(figures, edit rng))
    }

    even = Linear.known(total.evaluated(List.filled(powders, Fraction(1))))
    mixes.add_bound(total.minus(even.times(Fraction(96, 100))))
    mixes.add_bound(even.times(Fraction(104, 100)).minus(total))
  }

  mixes
}

fn Tableau.end_of(edit self, value: Linear) -> Fraction? {
  if @highest(value) is :at(height) { height } else { none }
}

test "a survey finds the same ends as climbing does, even where floats go wrong" (
  figures: Figures,
  seed: u64,
) {
  set_time_limit(120s)
  var climber = glaze(figures, seed)
  var survey = Survey.new(climber)
  for number in 0..powders {
    amount = Linear.unknown(Unknown(number))
    expect survey.highest_weight(Unknown(number)) == climber.end_of(amount)
    expect survey.lowest_weight(Unknown(number)) == climber.end_of(amount.negated())?.negated()
  }
}

test "ordinary figures need no more pivots once there's a sketch" {
  var survey = Survey.new(glaze(:ordinary, u64(each(0..10))))
  for number in 0..powders { _ = survey.highest_weight(Unknown(number)) }
  before = survey.tableau.pivots
  for number in 0..powders { _ = survey.highest_weight(Unknown(number)) }
  expect survey.tableau.pivots == before
}
