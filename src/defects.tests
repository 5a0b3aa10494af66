import ./footage { Feet }

fn seen(survey: Str, position: Distance, code: Str = "CL", grade: Grade = 2) -> Sighting {
  Sighting { survey, position, distance_ft: position, code, grade, note: none }
}

// Returns each defect's position, and how many sightings it has.
fn listed(sightings: [Sighting]) -> List<(Feet, Int)> {
  merge(sightings).map<(Feet, Int)>(defect => (defect.position, defect.sightings.size))
}

test "two surveys' sightings of one code within a foot are one defect" {
  expect listed([seen("a", 10), seen("b", each(9, 10, 11))]) == [(10, 2)]
  expect listed([seen("a", 10), seen("b", 8.9)]) == [(8.9, 1), (10, 1)]
  expect listed([seen("a", 10), seen("b", 10, code: "RB")]) == [(10, 1), (10, 1)]
}

test "a defect keeps its worst grade" {
  (first, second): (Grade, Grade) = each((2, 4), (4, 2))
  expect merge([seen("a", 10, grade: first), seen("b", 10, grade: second)])[0].grade == 4
}

test "what one survey tells apart stays apart, and each pairs with its nearest" {
  expect listed([seen("a", 10), seen("a", 10)]) == [(10, 1), (10, 1)]
  expect listed([seen("a", 10), seen("a", 10.8), seen("b", 10.7)]) == [(10, 1), (10.8, 2)]
  expect listed([seen("a", 10), seen("a", 10.5), seen("b", 10.5), seen("b", 10)])
    == [(10, 2), (10.5, 2)]
}

test "a defect doesn't creep along the pipe from survey to survey" {
  expect listed([seen("a", 10), seen("b", 11), seen("c", 12)]) == [(10, 2), (12, 1)]
}

type Tenths = Int where 0 <= it < 40

test "no defect is listed twice" (reports: [(Bool, Bool, Tenths)]) {
  sightings = reports.sorted_by(report => report.0).map(((is_reversal, is_crack, tenths)) => {
    seen(
      if is_reversal { "b" } else { "a" },
      Feet.units(tenths),
      if is_crack { "CL" } else { "RB" },
    )
  })

  defects = merge(sightings)
  expect defects.map(defect => defect.position).is_sorted()
  alone = defects.filter(defect => defect.sightings.size == 1).map(defect => defect.sightings[0])
  expect every a in alone {
    every b in alone {
      a.survey == b.survey or a.code != b.code or (a.position - b.position).abs() > 1
    }
  }
}

// A flaw in the pipe: how far it is past the last one, whether it's a crack, and its grade.
type Spacing = Int where 1 <= it <= 15
type Flaw = (Spacing, Bool, Grade)
type Drift = Int where -10 <= it <= 10

// Each survey lists the flaws in an order of its own.
test "flaws that every survey saw are listed as they are, whatever each counter's drift" (
  flaws: [Flaw; 6],
  surveys: [(Drift, [u8; 6]); 3],
) {
  var truth = List<Sighting>(), at = 100
  for (spacing, is_crack, grade) in flaws {
    at += spacing
    truth.push(seen("", Feet.units(at), if is_crack { "CL" } else { "RB" }, grade))
  }

  var sightings = List<Sighting>()
  for number, (drift, ranks) in surveys {
    off_by = Feet.units(if number == 0 { 0 } else { drift })
    for i in List.filled_by(6, i => i).sorted_by(i => ranks[i]) {
      sightings.push(Sighting {
        ..truth[i],
        survey: "{number}",
        position: truth[i].position + off_by,
      })
    }
  }

  expect merge(sightings).map(defect => (defect.position, defect.code, defect.grade))
    == truth.map(flaw => (flaw.position, flaw.code, flaw.grade))
}

// Tries every way to pair them, and returns the fewest that are left over, then the least sum of
// gaps.
fn best_pairing(first: [Sighting], second: [Sighting]) -> (Int, Int) {
  one = first.first() else return (second.size, 0)
  (left_over, gaps) = best_pairing(first[1..], second)
  var best = (left_over + 1, gaps)
  for i, other in second {
    gap = (one.position - other.position).abs().units
    if one.code != other.code or gap > 10 { continue }
    rest = best_pairing(first[1..], second[..i] + second[i + 1..])
    best = min(best, (rest.0, rest.1 + gap))
  }

  best
}

type Reports = List<(Bool, Tenths)> where it.size <= 6

fn survey(id: Str, reports: Reports) -> List<Sighting> {
  reports.map(((is_crack, tenths)) => {
    seen(id, Feet.units(tenths), if is_crack { "CL" } else { "RB" })
  })
}

test "no way of pairing two surveys gives a shorter list, or one as short with closer pairs" (
  from_above: Reports,
  from_below: Reports,
) {
  (first, second) = (survey("a", from_above), survey("b", from_below))
  defects = merge(first + second)
  left_over = defects.count(defect => defect.sightings.size == 1)
  gaps = defects.sum(defect => {
    defect.sightings.sum(sighting => (sighting.position - defect.position).abs().units)
  })

  expect (left_over, gaps) == best_pairing(first, second)
}

// Few places, so that flaws often share one.
type Place = Int where 0 <= it < 4

fn feet_at(place: Place) -> Distance { Feet.units(100 + place * 5) }

test "a survey that saw only some of the flaws, each as it is, changes no grade in the list" (
  flaws: [(Place, Grade, Bool); 6],
  is_partial_first: Bool,
) {
  whole = flaws.map(((place, grade, _)) => seen("whole", feet_at(place), grade: grade))
  partial = flaws
    .filter(((_, _, is_seen_twice)) => is_seen_twice)
    .map(((place, grade, _)) => seen("partial", feet_at(place), grade: grade))

  defects = merge(if is_partial_first { partial + whole } else { whole + partial })
  expect defects.map(defect => (defect.position, defect.grade, defect.sightings.size == 2)).sorted()
    == flaws.map(((place, grade, is_seen_twice)) => (feet_at(place), grade, is_seen_twice)).sorted()
}

// Tries every way to pair them in order. Returns the fewest sightings that are left over, then the
// least sum of gaps, and then the least sum of differences in grade.
fn best_in_order(sightings: [Sighting], known: [Defect]) -> (Int, Int, Int) {
  one = sightings.first() else return (0, 0, 0)
  (left_over, gaps, grades) = best_in_order(sightings[1..], known)
  var best = (left_over + 1, gaps, grades)
  for i, defect in known {
    gap = (one.position - defect.position).abs().units
    if gap > 10 { continue }
    rest = best_in_order(sightings[1..], known[i + 1..])
    best = min(best, (rest.0, rest.1 + gap, rest.2 + (one.grade - defect.grade).abs()))
  }

  best
}

type Cracks = List<(Place, Grade)> where it.size <= 5

test "each survey is paired as fully, then as nearly, then as closely in grade as it can be" (
  surveys: [Cracks; 4],
) {
  var so_far = List<Sighting>()
  for number, cracks in surveys {
    id: Text = "{number}"
    known = merge(so_far).sorted_by(defect => (defect.position, defect.grade))
    sightings = cracks.map(((place, grade)) => seen(id, feet_at(place), grade: grade))
    so_far.extend(sightings)

    var left_over = 0, gaps = 0, grades = 0
    for defect in merge(so_far) {
      new = defect.sightings.first_where(sighting => sighting.survey == id) else continue
      earlier = defect.sightings.filter(sighting => sighting.survey != id)
      if earlier.map(sighting => sighting.grade).max() is some(worst) {
        gaps += (new.position - defect.position).abs().units
        grades += (new.grade - worst).abs()
      } else {
        left_over += 1
      }
    }

    in_order = sightings.sorted_by(sighting => (sighting.position, sighting.grade))
    expect (left_over, gaps, grades) == best_in_order(in_order, known)
  }
}
