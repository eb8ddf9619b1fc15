import random

fn plain(forecast: Finite) -> Basis { Basis { forecast } }

fn errors_of(actuals: [Finite], window: Window) -> Errors {
  var errors = Errors.new()
  for actual in actuals { errors.add(plain(0.0), actual, window) }
  errors
}

test "ranks count inward from each end" {
  errors = errors_of([3.0, -2.0, 7.0, 0.0], 10)
  expect errors.lower_limit(plain(100.0), 0) is none and errors.upper_limit(plain(100.0), 0) is none
  expect errors.lower_limit(plain(100.0), 1) == 98.0
    and errors.upper_limit(plain(100.0), 1) == 107.0
  expect errors.lower_limit(plain(100.0), 2) == 100.0
    and errors.upper_limit(plain(100.0), 2) == 103.0
}

test "only the newest errors are kept" (numbers: List<i8>) {
  window = each(1, 2, 5)
  actuals = numbers.map(number => Finite(F64(number)))
  errors = errors_of(actuals, window)
  kept = actuals.last_items(window).sorted_by(actual => actual)
  expect errors.size() == kept.size
  for at, error in kept {
    expect errors.lower_limit(plain(0.0), at + 1) == error
    expect errors.upper_limit(plain(0.0), kept.size - at) == error
  }
}

fn expect_repeat_is_inside(basis: Basis, actual: Finite) {
  var errors = Errors.new()
  errors.add(basis, actual, 1)
  expect errors.lower_limit(basis, 1) is not some(lower) or lower <= actual
  expect errors.upper_limit(basis, 1) is not some(upper) or actual <= upper
}

test "an outcome that repeats is inside the limits made from it" (
  forecast: Finite,
  scale: basis.Scale,
  actual: Finite,
) {
  expect_repeat_is_inside(plain(forecast), actual)
  expect_repeat_is_inside(Basis { forecast, scale }, actual)
  expect_repeat_is_inside(Basis { forecast, scale, floor: actual, ceiling: actual }, actual)
}

test "that holds for tenths, whose differences round" {
  expect 1.1 + (0.1 - 1.1) != 0.1
  scale = each(1.0, 0.3, 7.0, 49.0)
  for forecast in -30..=30 {
    for actual in -30..=30 {
      expect_repeat_is_inside(Basis { forecast: F64(forecast) / 10.0, scale }, F64(actual) / 10.0)
    }
  }
}

test "a limit that's too large for a float is unbounded" {
  var errors = Errors.new()
  errors.add(plain(-1e308), 1e308, 1)
  expect errors.upper_limit(plain(0.0), 1) is none
  expect errors.lower_limit(plain(1e308), 1) is none
  expect errors.lower_limit(plain(0.0), 1) == F64.max_value()
}

test "an error is divided by its own scale, and multiplied by the new one" {
  var errors = Errors.new()
  errors.add(Basis { forecast: 10.0, scale: 4.0 }, 18.0, 1)
  basis = Basis { forecast: 100.0, scale: 10.0 }
  expect errors.lower_limit(basis, 1) == 120.0 and errors.upper_limit(basis, 1) == 120.0
}

test "an error can fit in a float when its difference doesn't" {
  huge = Basis { forecast: -1e308, scale: 1e308 }
  var errors = Errors.new()
  errors.add(huge, 1e308, 1)
  expect errors.upper_limit(plain(0.0), 1) == 2.0

  // The sum would fit, but the product doesn't.
  expect errors.lower_limit(huge, 1) is none and errors.upper_limit(huge, 1) is none
}

fn expect_error_is_close(basis: Basis, actual: Finite) {
  var least = basis.error(actual), most = basis.error(actual)
  for _ in 0..if basis.scale == 1.0 { 1 } else { 4 } {
    least = least.nextafter(-F64.infinity())
    most = most.nextafter(F64.infinity())
  }

  error = Error.new(basis, actual)
  expect least <= error.low and error.high <= most
}

test "rounding moves an error by one float at a scale of 1, and by a few at any other" (seed: u32) {
  var rng = random.new(seed)
  sizes = [1e-320, 1e-308, 1e-16, 0.3, 1.0, 5.0, 1e16, 1e292, F64.max_value()]
  for _ in 0..2000 {
    drawn = List.filled_by(3, _ => sizes[rng.below(sizes.size)] * (2.0 * rng.float() - 1.0))
    expect_error_is_close(plain(drawn[0]), drawn[1])
    if drawn[2] == 0.0 { continue }
    expect_error_is_close(Basis { forecast: drawn[0], scale: drawn[2].abs() }, drawn[1])
  }
}

test "that holds at the ends of the floats too" {
  sizes = [5e-324, 1e-308, F64.epsilon(), 0.1, 1.0, 1.1, 3.0, 1e292, 1e308, F64.max_value()]
  values = sizes.flat_map(size => [size, -size]) + [0.0]
  scale = each(sizes)
  for forecast in values {
    for actual in values {
      expect_error_is_close(Basis { forecast, scale }, actual)
      expect_repeat_is_inside(Basis { forecast, scale }, actual)
    }
  }
}
