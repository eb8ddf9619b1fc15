const thousand = Basis { forecast: 1000.0 }

// The errors 1 to 999.
fn spread_errors() -> Errors {
  var errors = Errors.new()
  for error in 1..=999 { errors.add(Basis { forecast: 0.0 }, F64(error), 999) }
  errors
}

test "a miss widens the side that was missed, and a hit narrows both" {
  errors = spread_errors()
  var track = Track.new(0.8)
  first = track.propose(errors, thousand, patience: 1)
  expect first == Interval { level: 0.8, lower: 1100.0, upper: 1900.0 }

  expect track.record(first, 1500.0, patience: 1) == :inside
  second = track.propose(errors, thousand, patience: 1)
  expect second == Interval { level: 0.8, lower: 1110.0, upper: 1890.0 }

  expect track.record(second, 1895.0, patience: 1) == :above
  third = track.propose(errors, thousand, patience: 1)
  expect third == Interval { level: 0.8, lower: 1120.0, upper: 1980.0 }

  expect track.record(third, 1995.0, patience: 1) == :above
  expect track.propose(errors, thousand, 1) == Interval { level: 0.8, lower: 1130.0, upper: none }
}

test "coverage counts each kind of outcome" {
  var track = Track.new(0.8)
  expect track.coverage().achieved() is none

  bounded = Interval { level: 0.8, lower: 1.0, upper: 2.0 }
  for actual in [0.0, 1.0, 3.0, 4.0] { _ = track.record(bounded, actual, 10) }
  _ = track.record(Interval { ..bounded, upper: none }, 9.0, 10)
  expect track.coverage() == Coverage { level: 0.8, inside: 2, below: 1, above: 2, unbounded: 1 }
  expect track.coverage().achieved() == 0.4
}

test "a hit on a single point pays off misses, and saves nothing up" {
  var track = Track.new(0.7)
  point = Interval { level: 0.7, lower: 5.0, upper: 5.0 }
  expect track.record(point, 6.0, 10) == :above
  expect (track.lower.balance, track.upper.balance) == (300_000, -1_700_000)

  for _ in 0..5 { _ = track.record(point, 5.0, 10) }
  expect (track.lower.balance, track.upper.balance) == (300_000, -200_000)

  for _ in 0..each(1, 100) { _ = track.record(point, 5.0, 10) }
  expect (track.lower.balance, track.upper.balance) == (300_000, 0)
}

test "so does a hit on a side with no limit, while the other side saves its own" {
  var track = Track.new(0.7)
  expect track.record(Interval { level: 0.7, lower: none, upper: 5.0 }, 6.0, 10) == :above
  expect (track.lower.balance, track.upper.balance) == (0, -1_700_000)

  for _ in 0..10 {
    _ = track.record(Interval { level: 0.7, lower: 1.0, upper: none }, 6.0, 10)
  }

  expect (track.lower.balance, track.upper.balance) == (3_000_000, 0)
}

test "and so does a hit from before a restart, even if the other side was missed" {
  var track = Track.new(0.7)
  issued = Interval { level: 0.7, lower: 1.0, upper: 5.0 }
  expect track.record(issued, 6.0, 10, is_before_restart: true) == :above
  expect (track.lower.balance, track.upper.balance) == (0, -1_700_000)

  for _ in 0..10 { _ = track.record(issued, 3.0, 10, is_before_restart: true) }
  expect (track.lower.balance, track.upper.balance) == (0, 0)
}
