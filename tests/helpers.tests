// What the tests share. Unless a helper is told otherwise, it forecasts 0 at horizon 1.
import bytes { Bytes }
import conformal { Prediction, Settings, Ticket, Tracker, Verdict }
import json { Json }
import random

pub type Format = as_json | as_bytes

// Saves a tracker or a ticket, and loads it again.
pub fn reloaded<T: Json + Bytes<bytes.Anywhere> + Owned>(value: T, format: Format) -> T {
  match format {
    :as_json => json.decode<T>(json.encode(value))
    :as_bytes => bytes.try_decode<T>(bytes.encode(value)) else panic("what was saved loads")
  }
}

pub fn noise(edit rng: random.Rng) -> F64 { 2.0 * rng.normal() }

// Runs through 0 to 499, in a scattered order.
pub fn scattered(time: Int) -> F64 { F64(time * 37 % 500) }

pub fn open_many(edit tracker: Tracker, count: Int) -> ignorable List<Ticket> {
  var tickets = List<Ticket>()
  for _ in 0..count { tickets.push(tracker.predict(0.0, horizon: 1).ticket) }
  tickets
}

// Reports an outcome on time, and returns the lowest level's verdict.
pub fn observe(
  edit tracker: Tracker,
  actual: F64,
  forecast: F64 = 0.0,
  horizon: Int = 1,
  group: Str = "",
) -> ignorable Verdict {
  tracker.report(tracker.predict(forecast, horizon, group).ticket, actual)[0]
}

pub fn observe_each(edit tracker: Tracker, actuals: [F64], horizon: Int = 1, group: Str = "") {
  for actual in actuals { observe(edit tracker, actual, 0.0, horizon, group) }
}

// Returns the prediction that comes next, and withdraws it.
pub fn peek(
  edit tracker: Tracker,
  forecast: F64 = 0.0,
  horizon: Int = 1,
  group: Str = "",
) -> Prediction {
  prediction = tracker.predict(forecast, horizon, group)
  tracker.withdraw(prediction.ticket)
  prediction
}

// Reports noisy outcomes on time, and returns how many were inside.
pub fn observe_noise(
  edit tracker: Tracker,
  edit rng: random.Rng,
  times: Int,
  scale: F64 = 1.0,
) -> ignorable Int {
  var inside = 0
  for _ in 0..times {
    if observe(edit tracker, scale * noise(edit rng)) == :inside { inside += 1 }
  }

  inside
}

// A hundred predictions of 16 with a scale of 16, whose errors go from -0.25 to 0.25.
pub fn after_scaled_history(settings: Settings = Settings {}) -> Tracker {
  var tracker = Tracker.new(settings)
  for time in 0..100 {
    tracker.report(tracker.predict(16.0, 1, scale: 16.0).ticket, F64(12 + time % 5 * 2))
  }

  tracker
}

pub fn ranges(prediction: Prediction) -> Text {
  prediction.intervals.map(each => "{each}").join(", ")
}

// Every call refuses this ticket as unknown, and changes nothing.
pub fn expect_unknown(edit tracker: Tracker, ticket: Ticket) {
  before = bytes.encode(tracker)
  expect tracker.report(ticket, 61.0) fails :unknown_ticket
  expect tracker.withdraw(ticket) fails :unknown_ticket
  expect tracker.open_prediction(ticket) is none
  expect bytes.encode(tracker) == before
}

// How many misses in a row make the upper side of the lowest level unbounded. That's about its
// patience, give or take the balance that it starts with.
pub fn misses_until_unbounded(take tracker: Tracker) -> Int {
  var misses = 0
  while observe(edit tracker, 1000.0 + F64(misses)) == :above { misses += 1 }
  misses
}
