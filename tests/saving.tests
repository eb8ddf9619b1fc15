import bytes
import conformal { Settings, Ticket, Tracker }
import json
import random

fn load_json(text: Str) -> Tracker? { json.try_decode<Tracker>(text) }

test "a tracker that was saved and loaded carries on just as the original does" (seed: u32) {
  var settings = Settings { levels: [0.5, 0.8], window: 12 }
  settings.levels_by_horizon[2] = [0.6]
  var original = Tracker.new(settings), loaded = Tracker.new(settings)
  var rng = random.new(seed), open = List<Ticket>()
  for time in 0..120 {
    forecast = rng.normal()
    horizon = 1 + rng.below(2)
    prediction = original.predict(forecast, horizon, "bus")
    expect loaded.predict(forecast, horizon, "bus") == prediction
    open.push(prediction.ticket)

    if open.size > 4 {
      ticket = open.remove(rng.below(open.size))
      actual = rng.normal()
      expect loaded.report(ticket, actual) == original.report(ticket, actual)
    }

    copied = if time % 2 == 0 {
      load_json(json.encode(loaded))
    } else {
      bytes.try_decode<Tracker>(bytes.encode(loaded))
    }

    loaded = copied else panic("a saved tracker loads")
  }

  expect loaded.records() == original.records()
}

test "an error that's too large for a float can be saved" {
  var tracker = Tracker.new()
  tracker.report(tracker.predict(-1e308, 1).ticket, 1e308)
  expect load_json(json.encode(tracker))?.records() == tracker.records()
}

// One outcome has been judged, and one prediction is open. Later versions have to keep reading
// this.
const saved: Str = embed "saved_tracker.json"

test "tickets keep their state across a restart" {
  var tracker = load_json(saved) else panic("it's valid")
  expect tracker.report(Ticket { horizon: 5, group: "bus", number: 0 }, 12.0) fails :already_closed
  expect tracker.report(Ticket { horizon: 5, group: "bus", number: 1 }, 12.0) == [:inside]
  expect tracker.predict(10.0, 5, "bus").ticket.number == 2
}

test "a saved tracker that contradicts itself is refused" {
  expect load_json(saved.replace(`"issued":2`, `"issued":1`)) is none
  expect load_json(saved.replace(`"hits":1`, `"hits":2`)) is none
  expect load_json(saved.replace(`"balance":100000`, `"balance":900000`)) is none
  expect load_json(saved.replace(`[[2,2]]`, `[[2,1]]`)) is none
}
