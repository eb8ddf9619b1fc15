// The recent errors of a series of forecasts, and the limits that they support.
import ./interval { Finite }

// How far an actual value was above its forecast. The subtraction may round, so this holds the
// floats on either side of the difference, which are nearly always the same. With only one, an
// outcome that repeats exactly could fall outside the limit that was made from it, every time.
type Error { low: F64, high: F64 } where low <= high

fn Error.new(forecast: Finite, actual: Finite) -> Error {
  claim result.is_of(forecast, actual)

  error = actual - forecast
  restored = forecast + error
  Error {
    low: if restored > actual { error.nextafter(-F64.infinity()) } else { error },
    high: if restored < actual { error.nextafter(F64.infinity()) } else { error },
  }
}

fn Error.is_before(self, other: Error) -> Bool {
  @low < other.low or (@low == other.low and @high < other.high)
}

// How many errors to keep.
pub type Window = Int where it >= 1

// Both lists hold the same errors.
pub type Errors { oldest_first: Deque<Error> = Deque(), ascending: List<Error> = [] }
  claim @oldest_first.size == @ascending.size
  claim every error: Error { copies(error, @ascending) == copies(error, @recent()) }
  claim every i in 0..@ascending.size {
    every j in 0..i { are_in_order(@ascending[j], @ascending[i]) }
  }

// Only one list is saved, so a saved copy can't have two that disagree.
pub Errors is StandIn {
  fn stand_in(self) -> List<(F64, F64)> { @oldest_first.map(error => (error.low, error.high)) }

  rejection = "must have the low end of each error first"

  fn from_stand_in(take saved: List<(F64, F64)>) -> Errors? {
    var oldest_first = Deque<Error>(), ascending = List<Error>()
    for (low, high) in saved {
      if not low <= high { return none }
      oldest_first.push_back(Error { low, high })
      ascending.push(Error { low, high })
    }

    ascending.sort_with((a, b) => a.is_before(b))
    Errors { oldest_first, ascending }
  }
}

pub fn Errors.new() -> Errors { Errors {} }

pub fn Errors.size(self) -> Size { @ascending.size }

// Adds the error of one forecast, and forgets the oldest if it no longer fits in the window.
pub fn Errors.add(edit self, forecast: Finite, actual: Finite, window: Window) {
  claim @size()
    == if (old self).size() < window { (old self).size() + 1 } else { (old self).size() }
  claim if (old self).are_exact() { @are_exact() }
  claim if (old self).size() <= window { @has_added(old self, forecast, actual, window) }

  if @oldest_first.size >= window and @oldest_first.pop_front() is some(oldest) {
    at = position_in(@ascending, oldest)
    prove copies(oldest, @ascending) > 0
    prove @ascending.has(oldest)
    prove at < @ascending.size and @ascending[at] == oldest
    @ascending.remove(at)
  }

  prove every each: Error {
    copies(each, @ascending) == copies(each, @oldest_first.items())
  }

  error = Error.new(forecast, actual)
  @oldest_first.push_back(error)
  @ascending.insert(position_in(@ascending, error), error)
}

fn position_in(ascending: [Error], error: Error) -> Int {
  ascending.partition_point(other => other.is_before(error))
}

// Returns the forecast plus the error of this rank, where 1 is the lowest. Rank 0 is beyond every
// error, so it has no limit. Nor does a sum that's too large for a float.
pub fn Errors.lower_limit(self, forecast: Finite, rank: Size) -> Finite? {
  require rank <= @size()
  claim if result is some(limit) { rank > 0 and @can_make(forecast, limit) }
  claim result == @plus_lowest(forecast, rank)

  if rank == 0 { none } else { Finite.of(forecast + @ascending[rank - 1].low) }
}

// The same, but rank 1 is the highest error.
pub fn Errors.upper_limit(self, forecast: Finite, rank: Size) -> Finite? {
  require rank <= @size()
  claim if result is some(limit) { rank > 0 and @can_make(forecast, limit) }
  claim result == @plus_highest(forecast, rank)

  if rank == 0 { none } else { Finite.of(forecast + @ascending[@size() - rank].high) }
}

// The errors, oldest first.
spec fn Errors.recent(self) -> [Error] { @oldest_first.items() }

// This counts 0 and -0 as the same, as `is_before` does.
spec fn copies(error: Error, errors: [Error]) -> Int { errors.count(other => other == error) }

spec fn are_in_order(first: Error, second: Error) -> Bool {
  first.low <= second.low and (first.low < second.low or first.high <= second.high)
}

// Each end is the difference, or else the next float outward from it.
spec fn Error.is_of(self, forecast: Finite, actual: Finite) -> Bool {
  difference = actual - forecast
  (@low == difference and @high == difference)
    or (@low == difference and @high == difference.nextafter(F64.infinity()))
    or (@high == difference and @low == difference.nextafter(-F64.infinity()))
}

// No error stands for more than one value. Its ends are the same float, or neighbors.
pub spec fn Errors.are_exact(self) -> Bool {
  every error in @oldest_first {
    error.low == error.high
      or error.high == error.low.nextafter(F64.infinity())
      or error.low == error.high.nextafter(-F64.infinity())
  }
}

// The newest error is this outcome's, and the rest are the newest of those that were held before,
// as many as the window has room for.
pub spec fn Errors.has_added(
  self,
  before: Errors,
  forecast: Finite,
  actual: Finite,
  window: Window,
) -> Bool {
  kept = before.recent()[max(before.recent().size + 1 - window, 0)..]
  @recent().last() is some(newest)
    and newest.is_of(forecast, actual)
    and identical(@recent(), kept + [newest])
}

// The forecast plus the error that's this far from the bottom, if there is one and the sum is
// finite.
pub spec fn Errors.plus_lowest(self, forecast: Finite, rank: Int) -> Finite? {
  error = @ascending.get(rank - 1) else return none
  Finite.of(forecast + error.low)
}

pub spec fn Errors.plus_highest(self, forecast: Finite, rank: Int) -> Finite? {
  error = @ascending.get(@ascending.size - rank) else return none
  Finite.of(forecast + error.high)
}

// The limit is the forecast plus one of these errors.
pub spec fn Errors.can_make(self, forecast: Finite, limit: Finite) -> Bool {
  any error in @ascending {
    limit == forecast + error.low or limit == forecast + error.high
  }
}

pub proof fn limits_are_in_order(errors: Errors, forecast: Finite, lower: Size, upper: Size) {
  require lower <= errors.size(), upper <= errors.size(), lower + upper <= errors.size() + 1
  claim if errors.lower_limit(forecast, lower) is some(low)
      and errors.upper_limit(forecast, upper) is some(high) {
    low <= high
  }
}
