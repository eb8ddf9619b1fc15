// What a caller gives for a prediction, and how that turns an outcome into an error and back.
import ./interval { Finite, Interval }

// How large a prediction's error is expected to be, beside the others.
pub type Scale = Finite where it > 0.0

// The code passes these four around as one. Prediction, Issued and Terms are public or saved, so
// each has a shape of its own, and converts next to where it's declared.
pub data Basis {
  forecast: Finite,
  scale: Scale = 1.0,

  // The least and the most that the outcome can be. The forecast may lie outside them.
  floor: Finite? = none,
  ceiling: Finite? = none,
} where leave_room(floor, ceiling)

pub fn leave_room(floor: Finite?, ceiling: Finite?) -> Bool {
  floor is not some(least) or ceiling is not some(most) or least <= most
}

pub fn Basis.allows(self, value: Finite) -> Bool {
  claim result == not is_outside(value, @floor, @ceiling)

  (@floor else value) <= value <= (@ceiling else value)
}

// How many scales an actual value is above the forecast.
pub fn Basis.error(self, actual: Finite) -> F64 {
  claim result == @error_of(actual)

  // A large scale can bring back a difference that's too large for a float.
  difference = actual - @forecast
  if difference.is_finite() { difference / @scale } else { actual / @scale - @forecast / @scale }
}

// The value that an error stands for. It's infinite if either step is too large for a float.
pub fn Basis.value(self, error: F64) -> F64 { @forecast + @scale * error }

// The limit that an error makes, kept within the floor and the ceiling. One that's too large for a
// float is none, even if it's past them.
pub fn Basis.limit(self, error: F64) -> Finite? {
  claim result == @limit_from(error)

  value = try Finite.of(@value(error))
  if @floor is some(floor) and value < floor { return floor }
  if @ceiling is some(ceiling) and value > ceiling { return ceiling }
  value
}

pub spec fn Basis.error_of(self, actual: Finite) -> F64 {
  if (actual - @forecast).is_finite() { return (actual - @forecast) / @scale }
  actual / @scale - @forecast / @scale
}

// The forecast plus the scale times this error, if that's finite.
pub spec fn Basis.plus(self, error: F64) -> Finite? { Finite.of(@forecast + @scale * error) }

// The same, or else the floor or ceiling that it went past.
pub spec fn Basis.limit_from(self, error: F64) -> Finite? {
  value = @plus(error) else return none
  @nearest_possible(value)
}

pub spec fn Basis.nearest_possible(self, value: Finite) -> Finite {
  if @ceiling is some(most) and most < value { return most }
  if @floor is some(least) and value < least { least } else { value }
}

pub spec fn Basis.unconfined(self) -> Basis { Basis { forecast: @forecast, scale: @scale } }

// Each limit of `now` is the possible value that's nearest to that of `was`.
pub spec fn Basis.confines(self, was: Interval, now: Interval) -> Bool {
  now.lower == was.lower.map(limit => @nearest_possible(limit))
    and now.upper == was.upper.map(limit => @nearest_possible(limit))
}

pub spec fn is_outside(value: F64, floor: Finite?, ceiling: Finite?) -> Bool {
  (floor is some(least) and value < least) or (ceiling is some(most) and value > most)
}

// Neither limit is below the floor or above the ceiling.
pub spec fn stays_within(interval: Interval, floor: Finite?, ceiling: Finite?) -> Bool {
  (interval.lower is not some(lower) or not is_outside(lower, floor, ceiling))
    and (interval.upper is not some(upper) or not is_outside(upper, floor, ceiling))
}

// A higher error never makes a lower limit.
pub proof fn limit_follows_error(basis: Basis, low: F64, high: F64) {
  require low <= high
  claim if basis.limit_from(low) is some(lower) and basis.limit_from(high) is some(upper) {
    lower <= upper
  }

  prove basis.scale * low <= basis.scale * high
  prove basis.forecast + basis.scale * low <= basis.forecast + basis.scale * high
}
