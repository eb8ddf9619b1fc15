// The recent errors of a series of forecasts, and the limits that they support.
import ./basis { Basis, limit_follows_error }
import ./interval { Finite }

// How many scales an actual value was above its forecast. If rounding keeps one float from giving
// that value back, this holds the two on either side of it. With only one, an outcome that repeats
// exactly could fall outside the limit that was made from it, every time.
type Error { low: F64, high: F64 } where low <= high

fn Error.new(basis: Basis, actual: Finite) -> Error {
  claim result.is_of(basis, actual)

  nearest = basis.error(actual)
  restored = basis.value(nearest)
  var error = Error { low: nearest, high: nearest }
  if restored == actual or error.is_too_large(basis) { return error }

  // One step is enough at a scale of 1. Other scales round twice more, and can take a few.
  loop {
    invariant if restored > actual {
      error.high <= nearest
        and (identical(error.low, nearest) or leaves_below(basis, error.low, actual))
    } else {
      nearest <= error.low
        and (identical(error.high, nearest) or leaves_above(basis, error.high, actual))
    }

    error = if restored > actual { error.step_down() } else { error.step_up() }
    if error.takes_in(basis, actual) { return error }
  }
}

fn Error.step_down(self) -> Error { Error { low: @low.nextafter(-F64.infinity()), high: @low } }

fn Error.step_up(self) -> Error { Error { low: @high, high: @high.nextafter(F64.infinity()) } }

// An end whose value is too large for a float makes no limit, so it leaves nothing out.
fn Error.takes_in(self, basis: Basis, actual: Finite) -> Bool {
  (lower, upper) = (basis.value(@low), basis.value(@high))
  (lower <= actual or not lower.is_finite()) and (actual <= upper or not upper.is_finite())
}

// An error that has overflowed is held next to the largest float, and can make a limit from that,
// but only at a scale of 1. Any other could turn it into a limit that's nowhere near the true one.
fn Error.is_too_large(self, basis: Basis) -> Bool {
  basis.scale != 1.0 and not (@low.is_finite() and @high.is_finite())
}

fn Error.is_before(self, other: Error) -> Bool {
  @low < other.low or (@low == other.low and @high < other.high)
}

// How many errors to keep.
pub type Window = Int where it >= 1

// Both lists hold the same errors.
pub type Errors { oldest_first: Deque<Error> = Deque(), ascending: List<Error> = [] }
  claim @oldest_first.size == @ascending.size
  claim every error: Error { copies(error, @ascending) == copies(error, @recent()) }
  claim every i in 0..@ascending.size {
    every j in 0..i { are_in_order(@ascending[j], @ascending[i]) }
  }

// Only one list is saved, so a saved copy can't have two that disagree.
pub Errors is StandIn {
  fn stand_in(self) -> List<(F64, F64)> { @oldest_first.map(error => (error.low, error.high)) }

  rejection = "must have the low end of each error first"

  fn from_stand_in(take saved: List<(F64, F64)>) -> Errors? {
    var oldest_first = Deque<Error>(), ascending = List<Error>()
    for (low, high) in saved {
      if not low <= high { return none }
      oldest_first.push_back(Error { low, high })
      ascending.push(Error { low, high })
    }

    ascending.sort_with((a, b) => a.is_before(b))
    Errors { oldest_first, ascending }
  }
}

pub fn Errors.new() -> Errors { Errors {} }

pub fn Errors.size(self) -> Size { @ascending.size }

// Adds the error of one forecast, and forgets the oldest if it no longer fits in the window.
pub fn Errors.add(edit self, basis: Basis, actual: Finite, window: Window) {
  claim @size()
    == if (old self).size() < window { (old self).size() + 1 } else { (old self).size() }
  claim if (old self).are_exact() { @are_exact() }
  claim if (old self).size() <= window { @has_added(old self, basis, actual, window) }

  if @oldest_first.size >= window and @oldest_first.pop_front() is some(oldest) {
    at = position_in(@ascending, oldest)
    prove copies(oldest, @ascending) > 0
    prove @ascending.has(oldest)
    prove at < @ascending.size and @ascending[at] == oldest
    @ascending.remove(at)
  }

  prove every each: Error {
    copies(each, @ascending) == copies(each, @oldest_first.items())
  }

  error = Error.new(basis, actual)
  @oldest_first.push_back(error)
  @ascending.insert(position_in(@ascending, error), error)
}

fn position_in(ascending: [Error], error: Error) -> Int {
  ascending.partition_point(other => other.is_before(error))
}

// Returns the limit that the error of this rank makes, where 1 is the lowest. Rank 0 is beyond
// every error, so it has no limit.
pub fn Errors.lower_limit(self, basis: Basis, rank: Size) -> Finite? {
  require rank <= @size()
  claim if result is some(limit) { rank > 0 and @can_make(basis, limit) }
  claim result == @plus_lowest(basis, rank)

  if rank == 0 { return none }
  error = @ascending[rank - 1]
  if error.is_too_large(basis) { none } else { basis.limit(error.low) }
}

// The same, but rank 1 is the highest error.
pub fn Errors.upper_limit(self, basis: Basis, rank: Size) -> Finite? {
  require rank <= @size()
  claim if result is some(limit) { rank > 0 and @can_make(basis, limit) }
  claim result == @plus_highest(basis, rank)

  if rank == 0 { return none }
  error = @ascending[@size() - rank]
  if error.is_too_large(basis) { none } else { basis.limit(error.high) }
}

// The errors, oldest first.
spec fn Errors.recent(self) -> [Error] { @oldest_first.items() }

// This counts 0 and -0 as the same, as `is_before` does.
spec fn copies(error: Error, errors: [Error]) -> Int { errors.count(other => other == error) }

spec fn are_in_order(first: Error, second: Error) -> Bool {
  first.low <= second.low and (first.low < second.low or first.high <= second.high)
}

// The outcome is inside the limits that its own error makes. One end is (actual - forecast) /
// scale, unless the error has been moved from there, and then one float less wouldn't have been
// enough.
spec fn Error.is_of(self, basis: Basis, actual: Finite) -> Bool {
  nearest = basis.error_of(actual)
  @is_exact()
    and (nearest.is_finite() or basis.scale == 1.0 or @low == @high)
    and not leaves_below(basis, @low, actual)
    and not leaves_above(basis, @high, actual)
    and (nearest <= @high or leaves_below(basis, @high, actual))
    and (@low <= nearest or leaves_above(basis, @low, actual))
}

spec fn leaves_below(basis: Basis, error: F64, actual: Finite) -> Bool {
  basis.plus(error) is some(lower) and actual < lower
}

spec fn leaves_above(basis: Basis, error: F64, actual: Finite) -> Bool {
  basis.plus(error) is some(upper) and actual > upper
}

// It doesn't stand for more than one value. Its ends are the same float, or neighbors.
spec fn Error.is_exact(self) -> Bool {
  @low == @high
    or @high == @low.nextafter(F64.infinity())
    or @low == @high.nextafter(-F64.infinity())
}

pub spec fn Errors.are_exact(self) -> Bool {
  every error in @oldest_first { error.is_exact() }
}

// The newest error is this outcome's, and the rest are the newest of those that were held before,
// as many as the window has room for.
pub spec fn Errors.has_added(
  self,
  before: Errors,
  basis: Basis,
  actual: Finite,
  window: Window,
) -> Bool {
  kept = before.recent()[max(before.recent().size + 1 - window, 0)..]
  @recent().last() is some(newest)
    and newest.is_of(basis, actual)
    and identical(@recent(), kept + [newest])
}

// Each error is that of one of these outcomes.
pub spec fn Errors.are_from(self, outcomes: [(Basis, Finite)]) -> Bool {
  every error in @recent() {
    any outcome in outcomes { error.is_of(outcome.0, outcome.1) }
  }
}

// The limit from the error that's this far from the bottom, if there is one.
pub spec fn Errors.plus_lowest(self, basis: Basis, rank: Int) -> Finite? {
  error = @ascending.get(rank - 1) else return none
  if error.high.is_finite() or basis.scale == 1.0 { basis.limit_from(error.low) } else { none }
}

pub spec fn Errors.plus_highest(self, basis: Basis, rank: Int) -> Finite? {
  error = @ascending.get(@ascending.size - rank) else return none
  if error.low.is_finite() or basis.scale == 1.0 { basis.limit_from(error.high) } else { none }
}

// The limit comes from one of these errors.
pub spec fn Errors.can_make(self, basis: Basis, limit: Finite) -> Bool {
  any error in @ascending {
    basis.limit_from(error.low) == limit or basis.limit_from(error.high) == limit
  }
}

pub proof fn limits_are_in_order(errors: Errors, basis: Basis, lower: Size, upper: Size) {
  require lower <= errors.size(), upper <= errors.size(), lower + upper <= errors.size() + 1
  claim if errors.lower_limit(basis, lower) is some(low)
      and errors.upper_limit(basis, upper) is some(high) {
    low <= high
  }

  if lower == 0 or upper == 0 { return }
  limit_follows_error(
    basis,
    errors.ascending[lower - 1].low,
    errors.ascending[errors.size() - upper].high,
  )
}
