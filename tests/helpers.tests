// What the tests of long runs share. They all use horizon 1.
import conformal { Tracker, Verdict }
import random

pub fn noise(edit rng: random.Rng) -> F64 { 2.0 * rng.normal() }

// Reports an outcome on time, and returns the lowest level's verdict.
pub fn observe(edit tracker: Tracker, actual: F64, forecast: F64 = 0.0) -> ignorable Verdict {
  tracker.report(tracker.predict(forecast, horizon: 1).ticket, actual)[0]
}

// Reports noisy outcomes on time, and returns how many were inside.
pub fn observe_noise(
  edit tracker: Tracker,
  edit rng: random.Rng,
  times: Int,
  scale: F64 = 1.0,
) -> ignorable Int {
  var inside = 0
  for _ in 0..times {
    if observe(edit tracker, scale * noise(edit rng)) == :inside { inside += 1 }
  }

  inside
}
