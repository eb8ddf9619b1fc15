// What a caller gives for a prediction, and how that turns an outcome into an error and back.
import ./interval { Finite }

// How large a prediction's error is expected to be, beside the others.
pub type Scale = Finite where it > 0.0

pub data Basis { forecast: Finite, scale: Scale = 1.0 }

// How many scales an actual value is above the forecast.
pub fn Basis.error(self, actual: Finite) -> F64 {
  claim result == @error_of(actual)

  // A large scale can bring back a difference that's too large for a float.
  difference = actual - @forecast
  if difference.is_finite() { difference / @scale } else { actual / @scale - @forecast / @scale }
}

// The value that an error stands for. It's infinite if either step is too large for a float.
pub fn Basis.value(self, error: F64) -> F64 { @forecast + @scale * error }

// The limit that an error makes, or none if that's too large for a float.
pub fn Basis.limit(self, error: F64) -> Finite? {
  claim result == @limit_from(error)

  Finite.of(@value(error))
}

pub spec fn Basis.error_of(self, actual: Finite) -> F64 {
  if (actual - @forecast).is_finite() { return (actual - @forecast) / @scale }
  actual / @scale - @forecast / @scale
}

// The forecast plus the scale times this error, if that's finite.
pub spec fn Basis.plus(self, error: F64) -> Finite? { Finite.of(@forecast + @scale * error) }

pub spec fn Basis.limit_from(self, error: F64) -> Finite? { @plus(error) }
