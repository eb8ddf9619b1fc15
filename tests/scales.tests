// A scale fits each range to the size of the error that's expected.
import bytes
import conformal { Settings, Ticket, Tracker }
import json
import random
import ./helpers { Format, after_scaled_history, ranges, reloaded }

test "a range is as wide as its own scale makes it" {
  var tracker = after_scaled_history()
  long = tracker.predict(80.0, 1, scale: 80.0)
  short = tracker.predict(4.0, 1, scale: 4.0)
  expect ranges(long) == "90%: 60 to 100" and ranges(short) == "90%: 3 to 5"
  expect ranges(tracker.predict(80.0, 1)) == "90%: 79.75 to 80.25"
  expect tracker.report(short.ticket, 6.0) == [:above]
  expect tracker.report(long.ticket, 95.0) == [:inside]
}

test "a late outcome's error goes by its own prediction's scale" {
  var tracker = Tracker.new(Settings { levels: [0.5], window: 3 })
  tickets = [1.0, 2.0, 4.0].map(scale => tracker.predict(10.0, 1, scale: scale).ticket)
  tracker.report(tickets[2], 18.0)
  tracker.report(tickets[1], 8.0)
  tracker.report(tickets[0], 10.5)
  expect ranges(tracker.predict(100.0, 1, scale: 10.0)) == "50%: 90 to 120"
}

test "an outcome that repeats exactly is inside, though its error is rounded" {
  (forecast, scale, actual) = each((0.0, 49.0, 1.0), (20.0, 7.0, 0.1))
  var tracker = Tracker.new()
  for _ in 0..1000 {
    expect tracker.report(tracker.predict(forecast, 1, scale: scale).ticket, actual) == [:inside]
  }

  expect tracker.records()[0].coverage[0].unbounded == 19
}

test "an error that's too large for a float makes no limit, however small the next scale is" {
  sign = each(1.0, -1.0)
  (first, next) = each((1e-300, 1e-300), (1e-300, 1.0), (1.0, 1e-300))
  var tracker = Tracker.new(Settings { levels: [0.5] })
  for _ in 0..3 {
    tracker.report(tracker.predict(-sign * 1e308, 1, scale: first).ticket, sign * 1e308)
  }

  expect ranges(tracker.predict(0.0, 1, scale: next)) == "50%: unbounded to unbounded"
}

test "a scale has to be finite, and then above 0" {
  var tracker = Tracker.new()
  bad = each(F64.nan(), F64.infinity(), -F64.infinity())
  expect tracker.predict(1.0, 1, scale: bad) fails :not_finite
  expect tracker.predict(bad, 1, scale: 0.0) fails :not_finite
  expect tracker.predict(1.0, 1, scale: each(0.0, -0.0, -1.0)) fails :scale_not_positive
  expect tracker.records().is_empty()
}

test "a scale is saved with its prediction and its ticket" {
  var tracker = after_scaled_history()
  issued = tracker.predict(80.0, 1, scale: 0.1)
  var loaded = reloaded(tracker, each(Format.all))
  ticket = json.encode(issued.ticket)
  expect issued.scale == 0.1 and loaded.open_prediction(json.decode<Ticket>(ticket)) == issued

  changed = ticket.replace(`,"scale":0.1`, each("", `,"scale":0.2`))
  expect loaded.report(json.decode<Ticket>(changed), 80.0) fails :unknown_ticket
}

test "a scale of 1 is the same as none" {
  var first = after_scaled_history(), second = after_scaled_history()
  expect first.predict(20.0, 1) == second.predict(20.0, 1, scale: 1.0)
  expect bytes.encode(first) == bytes.encode(second)
}

data Trip { forecast: F64, width: F64, is_inside: Bool }

test "short trips and long ones are covered alike, and short ones get narrow ranges" {
  var tracker = Tracker.new(), rng = random.new(each(1, 2, 3)), trips = List<Trip>()
  for _ in 0..20_000 {
    forecast = 3.0 * F64(30).pow(rng.float())
    prediction = tracker.predict(forecast, 1, scale: forecast, floor: 0.0)
    range = prediction.intervals[0]
    width = (range.upper else F64.infinity()) - (range.lower else -F64.infinity())
    verdicts = tracker.report(prediction.ticket, forecast * (0.2 * rng.normal()).exp())
    trips.push(Trip { forecast, width, is_inside: verdicts == [:inside] })
  }

  short = trips.filter(trip => trip.forecast < 10.0)
  middling = trips.filter(trip => 10.0 <= trip.forecast <= 45.0)
  long = trips.filter(trip => trip.forecast > 45.0)
  for band in [short, middling, long] {
    expect 0.88 <= F64(band.count(trip => trip.is_inside)) / F64(band.size) <= 0.92
  }

  expect short.sorted_by(trip => trip.width)[short.size / 2].width < 4.5
}
