fn between(lower: Finite?, upper: Finite?) -> Interval { Interval { level: 0.9, lower, upper } }

test "a value on a limit is inside" {
  interval = between(2.0, 5.0)
  expect interval.judge(1.9) == :below
  expect interval.judge(each(2.0, 3.0, 5.0)) == :inside
  expect interval.judge(5.1) == :above
}

test "an unbounded side is never missed" {
  expect between(none, 5.0).judge(-1e308) == :inside
  expect between(none, 5.0).judge(6.0) == :above
  expect between(2.0, none).judge(1e308) == :inside
  expect between(2.0, none).judge(1.0) == :below
}

test "widening moves only the limits that have to move" {
  expect between(2.0, 5.0).widened_around(between(3.0, 7.0)) == between(2.0, 7.0)
  expect between(2.0, 5.0).widened_around(between(none, 4.0)) == between(none, 5.0)
  expect between(2.0, none).widened_around(between(1.0, 4.0)) == between(1.0, none)
}

expect "{between(2.5, none)}" == "90%: 2.5 to unbounded"
expect "{Interval { level: 0.995, lower: none, upper: 7.0 }}" == "99.5%: unbounded to 7"
