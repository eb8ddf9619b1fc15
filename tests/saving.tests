// A tracker that this version saves loads again, just as it was.
import bytes
import conformal { Settings, Ticket, Tracker }
import random
import ./helpers { Format, reloaded }

test "a tracker that was saved and loaded carries on just as the original does" (seed: u32) {
  var settings = Settings { levels: [0.5, 0.8], window: 12 }
  settings.levels_by_horizon[2] = [0.6]
  var original = Tracker.new(settings), loaded = Tracker.new(settings)
  var rng = random.new(seed), open = List<Ticket>()
  for time in 0..120 {
    forecast = rng.normal()
    horizon = 1 + rng.below(2)
    prediction = original.predict(forecast, horizon, "bus")
    expect loaded.predict(forecast, horizon, "bus") == prediction
    open.push(prediction.ticket)

    if open.size > 4 {
      ticket = open.remove(rng.below(open.size))
      actual = rng.normal()
      expect loaded.report(ticket, actual) == original.report(ticket, actual)
    }

    loaded = reloaded(loaded, if time % 2 == 0 { :as_json } else { :as_bytes })
  }

  expect loaded.records() == original.records()
}

test "errors at the ends of the floats can be saved" {
  sizes = [0.0, 5e-324, F64.epsilon(), 0.1, 1.0, 1.1, 1e292, 1e308, F64.max_value()]
  values = sizes.flat_map(size => [size, -size])
  var tracker = Tracker.new()
  for forecast in values {
    for actual in values { tracker.report(tracker.predict(forecast, 1).ticket, actual) }
  }

  expect bytes.encode(reloaded(tracker, :as_json)) == bytes.encode(tracker)
}

test "an error that's too large for a float can be saved" {
  var tracker = Tracker.new()
  tracker.report(tracker.predict(-1e308, 1).ticket, 1e308)
  expect reloaded(tracker, :as_json).records() == tracker.records()
}

type Series = first | second

// A report or a withdrawal picks among the tickets so far, some of which are closed.
type Call = predict(F64, Series) | report(u8, F64) | withdraw(u8) | restart(Series)

// The reader is strict, so this looks for a tracker that it wrongly refuses, or that comes back
// changed. The values are any floats at all.
test "whatever is called, the tracker loads as it was saved" (
  settings: Settings,
  keys: [(Int, Text); 2],
  calls: List<Call>,
) {
  var tracker = Tracker.new(settings), tickets = List<Ticket>()
  for call in calls {
    match call {
      :predict(forecast, series) => {
        (horizon, group) = keys[Int(series)]
        prediction = tracker.predict(forecast, horizon, group) catch _ { continue }
        tickets.push(prediction.ticket)
      }
      :report(_, _) | :withdraw(_) if tickets.is_empty() => continue
      :report(pick, actual) => _ = tracker.report(tickets[pick % tickets.size], actual) catch _ {
        continue
      }
      :withdraw(pick) => tracker.withdraw(tickets[pick % tickets.size]) catch _ { continue }
      :restart(series) => {
        (horizon, group) = keys[Int(series)]
        tracker.restart(horizon, group) catch _ { continue }
      }
    }

    expected = bytes.encode(tracker)
    for format in Format.all { expect bytes.encode(reloaded(tracker, format)) == expected }
  }
}

// The window is small, so that most of these predictions have limits.
test "it loads with scales, floors and ceilings from the ends of the floats" (seed: u32) {
  sizes = [5e-324, 1e-300, 0.1, 1.0, 7.0, 1e300, F64.max_value()]
  values = sizes.flat_map(size => [size, -size]) + [0.0, -0.0]
  var tracker = Tracker.new(Settings { levels: [0.2, 0.5], window: 5 }), rng = random.new(seed)
  for _ in 0..40 {
    (forecast, scale) = (values[rng.below(values.size)], sizes[rng.below(sizes.size)])
    drawn = List.filled_by(3, _ => values[rng.below(values.size)]).sorted_by(value => value)
    floor = if rng.chance(0.5) { drawn.first() } else { none }
    ceiling = if rng.chance(0.5) { drawn.last() } else { none }
    prediction = tracker.predict(forecast, 1, "", scale, floor, ceiling)

    loaded = reloaded(tracker, :as_json)
    ticket = reloaded(prediction.ticket, :as_json)
    expect bytes.encode(loaded) == bytes.encode(tracker)
    expect loaded.open_prediction(ticket) == prediction
    tracker.report(ticket, drawn[1])
  }
}
