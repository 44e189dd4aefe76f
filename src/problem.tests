// The last two differ, but print alike.
type Sample = blank | labelled | counted | both | bracketed
type Repeats = Int where 1 <= it <= 5

fn Sample.place(self) -> Place {
  match self {
    :blank => Place { label: "", counters: [] }
    :labelled => Place { label: "tiles", counters: [] }
    :counted => Place { label: "", counters: [1] }
    :both => Place { label: "tiles", counters: [1] }
    :bracketed => Place { label: "tiles[1]", counters: [] }
  }
}

// Returns the places that a reader would find between the two ends of a report.
fn read_back(report: Str, opening: Str, ending: Str) -> List<Text> {
  expect report.starts_with(opening) and report.ends_with(ending)
  var found = List<Text>()
  for part in report.trim_prefix(opening).trim_suffix(ending).split_text(": ") {
    if part.cut_text(" (") is (name, some(rest)) {
      count = rest.trim_suffix(" times)").to_int() else panic("a count follows the name")
      expect count >= 4 and found.last() != name
      found.grow_by(count, name)
    } else {
      expect found.last_items(3).count(earlier => earlier == part) < 3
      found.push(part)
    }
  }

  found
}

test "every place with a label or a counter can be read back from each kind of report" (
  runs: List<(Sample, Repeats)>,
) {
  places = runs.flat_map(((sample, repeats)) => List.filled(repeats, sample.place()))
  named = places.filter(place => place != Sample.blank.place()).map(place => "{place}")
  stop = Stop { problem: :division_by_zero, places }
  conflict = Conflict { mismatch: Fraction(1), in_the_way: [places] }
  if named.is_empty() {
    expect "{stop}" == "can't divide by zero"
    expect "{conflict}" == "off by 1, with an unlabelled bound in the way"
    return
  }

  relied = "the run has relied on that weight, and without it: "
  expect read_back("{stop}", "", ": can't divide by zero") == named
  expect read_back("{TakeBackRefusal.needed_by_run(stop)}", relied, ": can't divide by zero")
    == named
  expect read_back(
    "{TakeBackRefusal.changes_extreme(places)}",
    relied,
    ": the least or greatest would be different",
  ) == named
  for (subject, report) in [
    ("equation", "{Problem.out_of_bounds(conflict)}"),
    ("bound", "{Problem.impossible_bound(conflict)}"),
    ("weight", "{Refusal.out_of_bounds(conflict)}"),
  ] {
    expect read_back(report, "the {subject} is off by 1, with ", " in the way") == named
  }
}

test "bounds that have the same name are each listed" {
  conflict = Conflict {
    mismatch: Fraction(1),
    in_the_way: List.filled(4, [Sample.labelled.place()]),
  }

  expect "{conflict}" == "off by 1, with tiles and tiles and tiles and tiles in the way"
}
