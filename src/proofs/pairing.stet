// Why the pairing with the best score leaves no two near marks unpaired.
part of pairing

// A Score whose numbers have no limit, so that these proofs needn't show that each sum fits.
spec data SpecScore { pairs: Int, gaps: Int, grades: Int }
SpecScore is Ordered

spec fn as_spec(score: Score) -> SpecScore {
  SpecScore { pairs: score.pairs, gaps: score.gaps, grades: score.grades }
}

spec fn with_pair(score: SpecScore, a: Mark, b: Mark) -> SpecScore {
  SpecScore {
    pairs: score.pairs + 1,
    gaps: score.gaps - (a.tenths - b.tenths).abs(),
    grades: score.grades - (a.grade - b.grade).abs(),
  }
}

spec fn better(a: SpecScore, b: SpecScore) -> SpecScore {
  if a < b { b } else { a }
}

// The best score for the first i seen marks and the first j known ones.
spec fn best(seen: [Mark], known: [Mark], i: Int, j: Int) -> SpecScore {
  claim result >= SpecScore { pairs: 0, gaps: 0, grades: 0 }
  decreases i + j

  if not (0 < i <= seen.size and 0 < j <= known.size) {
    return SpecScore { pairs: 0, gaps: 0, grades: 0 }
  }

  unpaired = better(best(seen, known, i - 1, j), best(seen, known, i, j - 1))
  if not are_near(seen[i - 1], known[j - 1]) { return unpaired }
  better(unpaired, with_pair(best(seen, known, i - 1, j - 1), seen[i - 1], known[j - 1]))
}

// Whether the row has the best scores for the first i seen marks.
spec fn is_row(row: Row, seen: [Mark], known: [Mark], i: Int) -> Bool {
  0 <= i <= seen.size
    and row.first <= known.size
    and row.scores.size > 0
    and (every j in row.first..known.size + 1 {
      as_spec(row.scores[min(j - row.first, row.scores.size - 1)]) == best(seen, known, i, j)
    })
    and every k in 0..row.first { i > 0 and is_well_before(known[k], seen[i - 1]) }
}

spec fn is_well_before(a: Mark, b: Mark) -> Bool {
  a.code < b.code or (a.code == b.code and a.tenths < b.tenths - 10)
}

proof fn more_marks_score_no_less(
  seen: [Mark],
  known: [Mark],
  i: Int,
  j: Int,
  to_i: Int,
  to_j: Int,
) {
  require 0 <= i <= to_i <= seen.size, 0 <= j <= to_j <= known.size
  claim best(seen, known, i, j) <= best(seen, known, to_i, to_j)
  decreases to_i + to_j

  if i < to_i {
    more_marks_score_no_less(seen, known, i, j, to_i - 1, to_j)
  } else if j < to_j {
    more_marks_score_no_less(seen, known, i, j, to_i, to_j - 1)
  }
}

proof fn far_seen_mark_adds_nothing(seen: [Mark], known: [Mark], i: Int, j: Int) {
  require 0 <= i < seen.size, 0 <= j <= known.size
  require every k in 0..j { not are_near(seen[i], known[k]) }
  claim best(seen, known, i + 1, j) == best(seen, known, i, j)

  if j > 0 { far_seen_mark_adds_nothing(seen, known, i, j - 1) }
}

proof fn far_known_marks_add_nothing(seen: [Mark], known: [Mark], i: Int, end: Int, j: Int) {
  require 0 <= i <= seen.size, 0 <= end <= j <= known.size
  require every l in 0..i {
    every k in end..j { not are_near(seen[l], known[k]) }
  }

  claim best(seen, known, i, j) == best(seen, known, i, end)
  decreases i + j

  if i > 0 and end < j {
    far_known_marks_add_nothing(seen, known, i - 1, end, j)
    far_known_marks_add_nothing(seen, known, i, end, j - 1)
  }
}

// Whether a later seen mark would make no more pairs by pairing with a known one.
spec fn seen_cannot_gain(seen: [Mark], known: [Mark], i: Int, j: Int, later: Mark) -> Bool {
  every k in 0..j {
    if k < known.size and are_near(later, known[k]) {
      best(seen, known, i, k).pairs < best(seen, known, i, j).pairs
    }
  }
}

spec fn known_cannot_gain(seen: [Mark], known: [Mark], i: Int, j: Int, later: Mark) -> Bool {
  every l in 0..i {
    if l < seen.size and are_near(seen[l], later) {
      best(seen, known, l, j).pairs < best(seen, known, i, j).pairs
    }
  }
}

// Whether the best pairing of the first i and j marks may go on from that of the first `to_i` and
// `to_j`, by leaving out one mark or by pairing the last two.
spec fn is_step(seen: [Mark], known: [Mark], i: Int, j: Int, to_i: Int, to_j: Int) -> Bool {
  0 <= to_i <= i <= seen.size
    and 0 <= to_j <= j <= known.size
    and if i - to_i + j - to_j == 1 {
      best(seen, known, i, j) == best(seen, known, to_i, to_j)
    } else {
      to_i == i - 1
        and to_j == j - 1
        and are_near(seen[to_i], known[to_j])
        and best(seen, known, i, j)
          == with_pair(best(seen, known, to_i, to_j), seen[to_i], known[to_j])
    }
}

// If it could gain after a pair is set aside, the two could swap partners, and it could gain
// before.
proof fn seen_still_cannot_gain(
  seen: [Mark],
  known: [Mark],
  i: Int,
  j: Int,
  to_i: Int,
  to_j: Int,
  at: Int,
) {
  require is_in_order(seen), is_in_order(known), is_step(seen, known, i, j, to_i, to_j)
  require to_i <= at < seen.size
  require if at < i { to_j == j } else { seen_cannot_gain(seen, known, i, j, seen[at]) }
  claim seen_cannot_gain(seen, known, to_i, to_j, seen[at])

  prove every k in 0..to_j {
    if are_near(seen[at], known[k]) {
      best(seen, known, to_i, k).pairs < best(seen, known, to_i, to_j).pairs
    }
  } by {
    more_marks_score_no_less(seen, known, i, k + 1, i, to_j)

    // Two pairs that cross are still near once they swap.
    if to_i < i and to_j < j and are_near(seen[at], known[k]) {
      prove are_near(seen[at], known[to_j]) and are_near(seen[to_i], known[k])
    }
  }
}

proof fn known_still_cannot_gain(
  seen: [Mark],
  known: [Mark],
  i: Int,
  j: Int,
  to_i: Int,
  to_j: Int,
  at: Int,
) {
  require is_in_order(seen), is_in_order(known), is_step(seen, known, i, j, to_i, to_j)
  require to_j <= at < known.size
  require if at < j { to_i == i } else { known_cannot_gain(seen, known, i, j, known[at]) }
  claim known_cannot_gain(seen, known, to_i, to_j, known[at])

  prove every l in 0..to_i {
    if are_near(seen[l], known[at]) {
      best(seen, known, l, to_j).pairs < best(seen, known, to_i, to_j).pairs
    }
  } by {
    more_marks_score_no_less(seen, known, l + 1, j, to_i, j)
  }
}

// Whether the partners of the seen marks from i on are near them, in order, and from j on.
spec fn pairs_from(seen: [Mark], known: [Mark], partners: [Size?], i: Int, j: Int) -> Bool {
  partners.size == seen.size and every at, partner in partners {
    if partner is some(k) {
      i <= at and j <= k < known.size and are_near(seen[at], known[k]) and every earlier in 0..at {
        if partners[earlier] is some(other) { other < k }
      }
    }
  }
}
