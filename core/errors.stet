// The recent errors of a series of forecasts, and the limits that they support.
import ./interval { Finite }

// How far an actual value was above its forecast. The subtraction may round, so this holds the
// floats on either side of the difference, which are nearly always the same. With only one, an
// outcome that repeats exactly could fall outside the limit that was made from it, every time.
type Error { low: F64, high: F64 } where low <= high

fn Error.new(forecast: Finite, actual: Finite) -> Error {
  error = actual - forecast
  restored = forecast + error
  Error {
    low: if restored > actual { error.nextafter(-F64.infinity()) } else { error },
    high: if restored < actual { error.nextafter(F64.infinity()) } else { error },
  }
}

fn Error.is_before(self, other: Error) -> Bool {
  @low < other.low or (@low == other.low and @high < other.high)
}

// How many errors to keep.
pub type Window = Int where it >= 1

// Both lists hold the same errors.
pub type Errors { oldest_first: Deque<Error> = Deque(), ascending: List<Error> = [] }
  claim @oldest_first.size == @ascending.size
  claim every i in 0..@ascending.size {
    every j in 0..i { not @ascending[i].is_before(@ascending[j]) }
  }

// Only one list is saved, so a saved copy can't have two that disagree.
pub Errors is StandIn {
  fn stand_in(self) -> List<(F64, F64)> { @oldest_first.map(error => (error.low, error.high)) }

  rejection = "must have the low end of each error first"

  fn from_stand_in(take saved: List<(F64, F64)>) -> Errors? {
    var oldest_first = Deque<Error>(), ascending = List<Error>()
    for (low, high) in saved {
      if not low <= high { return none }
      oldest_first.push_back(Error { low, high })
      ascending.push(Error { low, high })
    }

    ascending.sort_with((a, b) => a.is_before(b))
    Errors { oldest_first, ascending }
  }
}

pub fn Errors.new() -> Errors { Errors {} }

pub fn Errors.size(self) -> Size { @ascending.size }

// Adds the error of one forecast, and forgets the oldest if it no longer fits in the window.
pub fn Errors.add(edit self, forecast: Finite, actual: Finite, window: Window) {
  claim @size()
    == if (old self).size() < window { (old self).size() + 1 } else { (old self).size() }

  if @oldest_first.size >= window and @oldest_first.pop_front() is some(oldest) {
    @ascending.remove(position_in(@ascending, oldest))
  }

  error = Error.new(forecast, actual)
  @oldest_first.push_back(error)
  @ascending.insert(position_in(@ascending, error), error)
}

fn position_in(ascending: [Error], error: Error) -> Int {
  ascending.partition_point(other => other.is_before(error))
}

// Returns the forecast plus the error of this rank, where 1 is the lowest. Rank 0 is beyond every
// error, so it has no limit. Nor does a sum that's too large for a float.
pub fn Errors.lower_limit(self, forecast: Finite, rank: Size) -> Finite? {
  require rank <= @size()
  claim if result is some(limit) { rank > 0 and @can_make(forecast, limit) }

  if rank == 0 { none } else { Finite.of(forecast + @ascending[rank - 1].low) }
}

// The same, but rank 1 is the highest error.
pub fn Errors.upper_limit(self, forecast: Finite, rank: Size) -> Finite? {
  require rank <= @size()
  claim if result is some(limit) { rank > 0 and @can_make(forecast, limit) }

  if rank == 0 { none } else { Finite.of(forecast + @ascending[@size() - rank].high) }
}

// The limit is the forecast plus one of these errors.
pub spec fn Errors.can_make(self, forecast: Finite, limit: Finite) -> Bool {
  any error in @ascending {
    limit == forecast + error.low or limit == forecast + error.high
  }
}

pub proof fn limits_are_in_order(errors: Errors, forecast: Finite, lower: Size, upper: Size) {
  require lower <= errors.size(), upper <= errors.size(), lower + upper <= errors.size() + 1
  claim if errors.lower_limit(forecast, lower) is some(low)
      and errors.upper_limit(forecast, upper) is some(high) {
    low <= high
  }
}
