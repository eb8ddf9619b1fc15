import json

const zero = Basis { forecast: 0.0 }

fn Series.observe(edit self, actual: Finite) {
  (number, _) = @issue(zero)
  _ = @judge(number, actual)
}

test "a side is unbounded until there are enough errors for its level" {
  var series = Series.new([0.5, 0.9], window: 100, patience: 10)
  for count in 0..30 {
    [half, most] = series.intervals(zero) else panic("there are two levels")
    expect half.is_bounded() == (count >= 3)
    expect most.is_bounded() == (count >= 19)
    series.observe(7.0)
  }
}

test "an outcome is judged by the interval that it was issued, and not by today's" {
  var series = Series.new([0.5], window: 3, patience: 10)
  for _ in 0..3 { series.observe(1.0) }
  (early, _) = series.issue(zero)
  for _ in 0..3 { series.observe(50.0) }
  expect series.intervals(zero)[0].contains(50.0)

  expect series.judge(early, 50.0) == [:above]
  expect series.judge(early, 50.0) is none
  expect series.coverage()[0].judged() == 7
}

test "a higher level gives way when a lower one has steered past it" {
  var errors = Errors.new()
  for error in 0..100 { errors.add(zero, F64(error), 100) }

  // A hundred outcomes that have left every balance at 0.
  tracks = json.decode<List<Track>>(`[{"level":0.5,"hits":100},{"level":0.6,"hits":100}]`)
  var series = Series { window: 100, patience: 1, errors, tracks, issued: 100, most_open: 1 }

  // This is above the 50% interval, and inside the 60% one.
  series.observe(77.0)
  own = series.tracks[1].propose(series.errors, zero, 1)
  [half, wider] = series.intervals(zero) else panic("there are two levels")
  expect own.upper == 77.0 and half.upper == 94.0
  expect wider == Interval { level: 0.6, lower: own.lower, upper: 94.0 }
}
