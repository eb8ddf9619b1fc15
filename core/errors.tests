fn errors_of(actuals: [Finite], window: Window) -> Errors {
  var errors = Errors.new()
  for actual in actuals { errors.add(0.0, actual, window) }
  errors
}

test "ranks count inward from each end" {
  errors = errors_of([3.0, -2.0, 7.0, 0.0], 10)
  expect errors.lower_limit(100.0, 0) is none and errors.upper_limit(100.0, 0) is none
  expect errors.lower_limit(100.0, 1) == 98.0 and errors.upper_limit(100.0, 1) == 107.0
  expect errors.lower_limit(100.0, 2) == 100.0 and errors.upper_limit(100.0, 2) == 103.0
}

test "only the newest errors are kept" (numbers: List<i8>) {
  window = each(1, 2, 5)
  actuals = numbers.map(number => Finite(F64(number)))
  errors = errors_of(actuals, window)
  kept = actuals.last_items(window).sorted_by(actual => actual)
  expect errors.size() == kept.size
  for at, error in kept {
    expect errors.lower_limit(0.0, at + 1) == error
    expect errors.upper_limit(0.0, kept.size - at) == error
  }
}

fn expect_repeat_is_inside(forecast: Finite, actual: Finite) {
  var errors = Errors.new()
  errors.add(forecast, actual, 1)
  expect errors.lower_limit(forecast, 1) is not some(lower) or lower <= actual
  expect errors.upper_limit(forecast, 1) is not some(upper) or actual <= upper
}

test "an outcome that repeats is inside the limits made from it" (
  forecast: Finite,
  actual: Finite,
) {
  expect_repeat_is_inside(forecast, actual)
}

test "that holds for tenths, whose differences round" {
  expect 1.1 + (0.1 - 1.1) != 0.1
  for forecast in -30..=30 {
    for actual in -30..=30 {
      expect_repeat_is_inside(F64(forecast) / 10.0, F64(actual) / 10.0)
    }
  }
}

test "a limit that's too large for a float is unbounded" {
  var errors = Errors.new()
  errors.add(-1e308, 1e308, 1)
  expect errors.upper_limit(0.0, 1) is none
  expect errors.lower_limit(1e308, 1) is none
  expect errors.lower_limit(0.0, 1) == F64.max_value()
}
