// Lining up what a survey saw with the defects that were known before it. Pairing each sighting
// with its nearest defect won't do, since that can take the only defect that the next one could be.
part proofs/pairing

// What pairing needs of a defect. Its position is in tenths of a foot. Marks sort by their fields,
// in this order.
pub data Mark { code: Text, tenths: Int, grade: Int }
pub Mark is Ordered

// Two cameras' counters seldom agree exactly.
const tolerance = 10

// How good a pairing is: its number of pairs, and then their gaps and their differences in grade,
// each as a total below 0. A later field only settles a tie in the earlier ones.
data Score { pairs: Int, gaps: Int, grades: Int }
Score is Ordered

pub spec fn are_near(a: Mark, b: Mark) -> Bool {
  a.code == b.code and -10 <= a.tenths - b.tenths <= 10
}

pub spec fn is_in_order(marks: [Mark]) -> Bool {
  every j in 0..marks.size {
    every i in 0..j { marks[i] <= marks[j] }
  }
}

// Returns the index of each seen mark's partner among the known ones. It makes as many pairs as can
// be made in order, with the least sum of gaps, and then of differences in grade.
pub fn pair(seen: [Mark], known: [Mark]) -> List<Size?> {
  proved require is_in_order(seen) and is_in_order(known)
  claim result.size == seen.size

  // Partners are near each other, and no two pairs cross.
  claim every at, partner in result {
    if partner is some(k) {
      k < known.size and are_near(seen[at], known[k]) and every earlier in 0..at {
        if result[earlier] is some(other) { other < k }
      }
    }
  }

  // No two that could be a pair are both left out.
  claim every at, partner in result {
    every k in 0..known.size {
      if partner is none and are_near(seen[at], known[k]) { result.has(k) }
    }
  }

  // Work back from the last marks, by the choices that led to the best score.
  rows = score_rows(seen, known)
  var partners = List<Size?>.filled(seen.size, none), i = seen.size, j = known.size
  while i > 0 {
    invariant pairs_from(seen, known, partners, i, j)
    invariant every at in i..seen.size {
      if partners[at] is none { seen_cannot_gain(seen, known, i, j, seen[at]) }
    }

    invariant every k in j..known.size {
      partners.has(k) or known_cannot_gain(seen, known, i, j, known[k])
    }

    invariant every at in i..seen.size {
      every k in j..known.size {
        if partners[at] is none and are_near(seen[at], known[k]) { partners.has(k) }
      }
    }

    spec from_i = i
    spec from_j = j
    proof if j <= rows[i].first { far_seen_mark_adds_nothing(seen, known, i - 1, j) }
    if j <= rows[i].first or rows[i].score(j) == rows[i - 1].score(j) {
      i -= 1
    } else if rows[i].score(j) == rows[i].score(j - 1) {
      j -= 1
    } else {
      i -= 1
      j -= 1
      partners[i] = j
    }

    prove is_step(seen, known, from_i, from_j, i, j)
    prove every at in i..seen.size {
      if partners[at] is none { seen_cannot_gain(seen, known, i, j, seen[at]) }
    } by {
      if partners[at] is none {
        seen_still_cannot_gain(seen, known, from_i, from_j, i, j, at)
      }
    }

    prove every k in j..known.size {
      partners.has(k) or known_cannot_gain(seen, known, i, j, known[k])
    } by {
      if not partners.has(k) {
        known_still_cannot_gain(seen, known, from_i, from_j, i, j, k)
      }
    }
  }

  partners
}

// The best score for some of the seen marks, with each number of known ones from `first` on. It
// ends where the known ones are too far on to raise it.
data Row { first: Size, scores: List<Score> }

fn Row.score(self, known_count: Int) -> Score {
  @scores[min(known_count - @first, @scores.size - 1)]
}

// Returns a row for each number of seen marks, from 0.
fn score_rows(seen: [Mark], known: [Mark]) -> List<Row> {
  proved require is_in_order(seen) and is_in_order(known)
  claim result.size == seen.size + 1 and every i, row in result { is_row(row, seen, known, i) }

  var rows: List<Row> = [Row { first: 0, scores: [Score { pairs: 0, gaps: 0, grades: 0 }] }]
  for i in 0..seen.size { rows.push(next_row(seen, known, i, rows[i])) }

  rows
}

// Adds the seen mark at i to the row for those before it.
fn next_row(seen: [Mark], known: [Mark], i: Size, last: Row) -> Row {
  proved require is_in_order(seen) and is_in_order(known)
  proved require i < seen.size and is_row(last, seen, known, i)
  claim is_row(result, seen, known, i + 1)

  Mark { code, tenths, grade } = seen[i]
  first = known.partition_point(mark => (mark.code, mark.tenths) < (code, tenths - tolerance))
  end = known.partition_point(mark => (mark.code, mark.tenths) <= (code, tenths + tolerance))

  // No known mark outside first..end can be this one's partner.
  prove every k in 0..first { is_well_before(known[k], seen[i]) }
  prove every k in end..known.size { is_well_before(seen[i], known[k]) }
  prove every k in first..known.size { not is_well_before(known[k], seen[i]) }
  proof far_seen_mark_adds_nothing(seen, known, i, first)
  var scores: List<Score> = [last.score(first)]
  for j in first..end {
    invariant scores.size == j - first + 1
    invariant every k in first..j + 1 { as_spec(scores[k - first]) == best(seen, known, i + 1, k) }

    earlier = last.score(j)
    paired = Score {
      pairs: earlier.pairs + 1,
      gaps: earlier.gaps - (tenths - known[j].tenths).abs(),
      grades: earlier.grades - (grade - known[j].grade).abs(),
    }

    scores.push(max(paired, max(last.score(j + 1), scores[j - first])))
  }

  prove every j in end..known.size + 1 {
    best(seen, known, i + 1, j) == best(seen, known, i + 1, end)
  } by {
    far_known_marks_add_nothing(seen, known, i + 1, end, j)
  }

  Row { first, scores }
}
