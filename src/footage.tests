fn stopped(from: End, reached: Distance) -> Survey {
  Survey { id: "s", crew: "cam1", at: Moment.epoch(), from, reached }
}

fn blocked(from: End, reached: Distance) -> Survey {
  Survey { ..stopped(from, reached), obstruction: "roots" }
}

test "both ends convert to feet from the upstream manhole" {
  expect position(300, :upstream, 40.5) == 40.5
  expect position(300, :downstream, 40.5) == 259.5
}

test "what's unseen lies between the furthest trips from each end" {
  expect unseen(300, []) == Span { from: 0, to: 300 }
  surveys = [blocked(:upstream, 120), stopped(:downstream, 150.5), stopped(:upstream, 80)]
  expect unseen(300, surveys) == Span { from: 120, to: 149.5 }
  expect unseen_feet(300, surveys) == 29.5
}

test "surveys that meet or overlap leave nothing unseen" {
  expect unseen_feet(300, [blocked(:upstream, 120), blocked(:downstream, 179.9)]) == 0.1
  expect unseen(300, [blocked(:upstream, 120), blocked(:downstream, 180)]) is none
  expect unseen_feet(300, [blocked(:upstream, 200), stopped(:downstream, 200)]) == 0
  expect unseen_feet(300, [stopped(:upstream, 200), stopped(:upstream, 200)]) == 100
}

test "only an obstruction sends the next camera to the other end" {
  expect next_end([]) == :upstream
  expect next_end([stopped(:upstream, 120)]) == :upstream
  expect next_end([blocked(:upstream, 0)]) == :downstream
  expect next_end([blocked(:downstream, 120)]) == :upstream
  expect next_end([blocked(:upstream, 120), blocked(:downstream, 20)]) is none
}

test "an obstruction stands until it's cleared, or a later camera gets past it" {
  expect is_blocked([stopped(:upstream, 200), blocked(:upstream, 120)], :upstream)
  expect is_blocked([blocked(:upstream, 120), stopped(:upstream, 120)], :upstream)
  expect not is_blocked([blocked(:upstream, 120), stopped(:upstream, 120.1)], :upstream)
  expect not is_blocked([Survey { ..blocked(:upstream, 120), is_cleared: true }], :upstream)
}

test "lengths agree within 5 ft or 3% of the map's, with no rounding" {
  (mapped, shortest, longest): (Length, Length, Length) =
    each((100, 95, 105), (166.6, 161.6, 171.6), (170, 164.9, 175.1), (303, 294, 312))
  expect Measurement { length: each(shortest, longest) }.agrees_with(mapped)
  expect not Measurement { length: each(shortest - 0.1, longest + 0.1) }.agrees_with(mapped)
}

test "a distance beyond the length counts as the far manhole" {
  expect position(296, :upstream, 298.5) == 296
  expect position(296, :downstream, 298.5) == 0
}

test "the survey to meet is the furthest from the opposite end, and then the newest" {
  newest = Survey { ..stopped(:upstream, 120), id: "newest" }
  surveys = [blocked(:upstream, 120), newest, stopped(:upstream, 80), stopped(:downstream, 150)]
  expect survey_to_meet(surveys, :downstream) == newest
  expect survey_to_meet([newest], :upstream) is none
  expect survey_to_meet([blocked(:upstream, 0)], :downstream) is not none
}
