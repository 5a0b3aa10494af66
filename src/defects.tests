fn seen(survey: Str, position: Distance, code: Str = "CL", grade: Grade = 2) -> Sighting {
  Sighting { survey, position, code, grade, note: none }
}

// Returns each defect's position, and how many sightings it has.
fn listed(sightings: [Sighting]) -> List<(Feet, Int)> {
  merge(sightings).map<(Feet, Int)>(defect => (defect.position, defect.sightings.size))
}

test "two surveys' sightings of one code within a foot are one defect" {
  expect listed([seen("a", 10), seen("b", each(9, 10, 11))]) == [(10, 2)]
  expect listed([seen("a", 10), seen("b", 8.9)]) == [(8.9, 1), (10, 1)]
  expect listed([seen("a", 10), seen("b", 10, code: "RB")]) == [(10, 1), (10, 1)]
}

test "a defect keeps its worst grade" {
  (first, second): (Grade, Grade) = each((2, 4), (4, 2))
  expect merge([seen("a", 10, grade: first), seen("b", 10, grade: second)])[0].grade == 4
}

test "what one survey tells apart stays apart, and each pairs with its nearest" {
  expect listed([seen("a", 10), seen("a", 10)]) == [(10, 1), (10, 1)]
  expect listed([seen("a", 10), seen("a", 10.8), seen("b", 10.7)]) == [(10, 1), (10.8, 2)]
  expect listed([seen("a", 10), seen("a", 10.5), seen("b", 10.5), seen("b", 10)])
    == [(10, 2), (10.5, 2)]
}

test "a defect doesn't creep along the pipe from survey to survey" {
  expect listed([seen("a", 10), seen("b", 11), seen("c", 12)]) == [(10, 2), (12, 1)]
}

type Tenths = Int where 0 <= it < 40

test "no defect is listed twice" (reports: [(Bool, Bool, Tenths)]) {
  sightings = reports.sorted_by(report => report.0).map(((is_reversal, is_crack, tenths)) => {
    seen(
      if is_reversal { "b" } else { "a" },
      Feet.units(tenths),
      if is_crack { "CL" } else { "RB" },
    )
  })

  defects = merge(sightings)
  expect defects.map(defect => defect.position).is_sorted()
  alone = defects.filter(defect => defect.sightings.size == 1).map(defect => defect.sightings[0])
  expect every a in alone {
    every b in alone {
      a.survey == b.survey or a.code != b.code or (a.position - b.position).abs() > 1
    }
  }
}
