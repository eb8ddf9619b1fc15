import bytes
import codec
import conformal { Settings, Ticket, Tracker }
import json
import random
import ./helpers { Format, reloaded }

fn load_json(text: Str) -> Tracker? { json.try_decode<Tracker>(text) }

test "a tracker that was saved and loaded carries on just as the original does" (seed: u32) {
  var settings = Settings { levels: [0.5, 0.8], window: 12 }
  settings.levels_by_horizon[2] = [0.6]
  var original = Tracker.new(settings), loaded = Tracker.new(settings)
  var rng = random.new(seed), open = List<Ticket>()
  for time in 0..120 {
    forecast = rng.normal()
    horizon = 1 + rng.below(2)
    prediction = original.predict(forecast, horizon, "bus")
    expect loaded.predict(forecast, horizon, "bus") == prediction
    open.push(prediction.ticket)

    if open.size > 4 {
      ticket = open.remove(rng.below(open.size))
      actual = rng.normal()
      expect loaded.report(ticket, actual) == original.report(ticket, actual)
    }

    loaded = reloaded(loaded, if time % 2 == 0 { :as_json } else { :as_bytes })
  }

  expect loaded.records() == original.records()
}

test "errors at the ends of the floats can be saved" {
  sizes = [0.0, 5e-324, F64.epsilon(), 0.1, 1.0, 1.1, 1e292, 1e308, F64.max_value()]
  values = sizes.flat_map(size => [size, -size])
  var tracker = Tracker.new()
  for forecast in values {
    for actual in values { tracker.report(tracker.predict(forecast, 1).ticket, actual) }
  }

  expect bytes.encode(reloaded(tracker, :as_json)) == bytes.encode(tracker)
}

test "an error that's too large for a float can be saved" {
  var tracker = Tracker.new()
  tracker.report(tracker.predict(-1e308, 1).ticket, 1e308)
  expect reloaded(tracker, :as_json).records() == tracker.records()
}

type Series = first | second

// A report or a withdrawal picks among the tickets so far, some of which are closed.
type Call = predict(F64, Series) | report(u8, F64) | withdraw(u8) | restart(Series)

// The reader is strict, so this looks for a tracker that it wrongly refuses, or that comes back
// changed. The values are any floats at all.
test "whatever is called, the tracker loads as it was saved" (
  settings: Settings,
  keys: [(Int, Text); 2],
  calls: List<Call>,
) {
  var tracker = Tracker.new(settings), tickets = List<Ticket>()
  for call in calls {
    match call {
      :predict(forecast, series) => {
        (horizon, group) = keys[Int(series)]
        prediction = tracker.predict(forecast, horizon, group) catch _ { continue }
        tickets.push(prediction.ticket)
      }
      :report(_, _) | :withdraw(_) if tickets.is_empty() => continue
      :report(pick, actual) => _ = tracker.report(tickets[pick % tickets.size], actual) catch _ {
        continue
      }
      :withdraw(pick) => tracker.withdraw(tickets[pick % tickets.size]) catch _ { continue }
      :restart(series) => {
        (horizon, group) = keys[Int(series)]
        tracker.restart(horizon, group) catch _ { continue }
      }
    }

    expected = bytes.encode(tracker)
    for format in Format.all { expect bytes.encode(reloaded(tracker, format)) == expected }
  }
}

// The window is small, so that most of these predictions have limits.
test "it loads with scales, floors and ceilings from the ends of the floats" (seed: u32) {
  sizes = [5e-324, 1e-300, 0.1, 1.0, 7.0, 1e300, F64.max_value()]
  values = sizes.flat_map(size => [size, -size]) + [0.0, -0.0]
  var tracker = Tracker.new(Settings { levels: [0.2, 0.5], window: 5 }), rng = random.new(seed)
  for _ in 0..40 {
    (forecast, scale) = (values[rng.below(values.size)], sizes[rng.below(sizes.size)])
    drawn = List.filled_by(3, _ => values[rng.below(values.size)]).sorted_by(value => value)
    floor = if rng.chance(0.5) { drawn.first() } else { none }
    ceiling = if rng.chance(0.5) { drawn.last() } else { none }
    prediction = tracker.predict(forecast, 1, "", scale, floor, ceiling)

    loaded = reloaded(tracker, :as_json)
    ticket = reloaded(prediction.ticket, :as_json)
    expect bytes.encode(loaded) == bytes.encode(tracker)
    expect loaded.open_prediction(ticket) == prediction
    tracker.report(ticket, drawn[1])
  }
}

// One outcome has been judged, and one prediction is open. Later versions have to keep reading
// this.
const saved: Str = embed "saved_tracker.json"

test "tickets keep their state when a save is loaded" {
  var tracker = load_json(saved) else panic("it's valid")
  expect tracker.report(Ticket { horizon: 5, group: "bus", number: 0 }, 12.0) fails :already_closed
  expect tracker.report(Ticket { horizon: 5, group: "bus", number: 1 }, 12.0) == [:inside]
  expect tracker.predict(10.0, 5, "bus").ticket.number == 2
}

test "a saved tracker that contradicts itself is refused" {
  expect load_json(saved.replace(`"issued":2`, `"issued":1`)) is none
  expect load_json(saved.replace(`"hits":1`, `"hits":2`)) is none
  expect load_json(saved.replace(`"balance":100000`, `"balance":900000`)) is none
  expect load_json(saved.replace(`[[2,2]]`, `[[2,1]]`)) is none
  expect load_json(saved.replace(`[[2,2]]`, `[[-1000,1000]]`)) is none
}

test "a saved tracker that has a series or a prediction twice is refused" {
  prediction = `[1,{"forecast":10,"intervals":[{"level":0.900000}]}]`
  expect load_json(saved.replace(prediction, prediction + "," + prediction)) is none

  (start, rest) = saved.trim().cut_text(`"series":[`)
  series = (rest else panic("it has a series")).trim_suffix("]}")
  expect load_json(start + `"series":[` + series + "]}") is not none
  expect load_json(start + `"series":[` + series + "," + series + "]}") is none
}

// Both sides are at the median, which is a balance of 4,000,000, but the lower one holds more.
const saved_pushed_back: Str = embed "saved_pushed_back.json"

test "a tracker that was saved with hits saved up loads, and loses them at its next hit" {
  var tracker = load_json(saved_pushed_back) else panic("it's valid")
  expect json.encode(tracker).contains(`"lower":{"balance":7500000,`)

  expect tracker.report(tracker.predict(0.0, 1).ticket, 0.0) == [:inside]
  expect json.encode(tracker).contains(`"lower":{"balance":4000000,`)
}

// The last version without scales saved these, in both formats. A forecast of 20 is open, with 19
// to 24 at 50%.
const unscaled_json: Str = embed "saved_before_scales.json"
const unscaled_hex: Str = embed "saved_before_scales.hex"
const unscaled_ticket_json: Str = embed "ticket_before_scales.json"
const unscaled_ticket_hex: Str = embed "ticket_before_scales.hex"

fn from_hex(hex: Str) -> List<u8> { codec.from_hex(hex.trim()) else panic("it's hex") }

test "a tracker and a ticket from before there were scales still work" {
  var tracker = each(
    json.decode<Tracker>(unscaled_json),
    bytes.try_decode<Tracker>(from_hex(unscaled_hex)) else panic("it loads"),
  )

  ticket = each(
    json.decode<Ticket>(unscaled_ticket_json),
    bytes.try_decode<Ticket>(from_hex(unscaled_ticket_hex)) else panic("it loads"),
  )

  expect json.encode(tracker) == unscaled_json.trim()
  expect json.encode(ticket) == unscaled_ticket_json.trim()
  expect tracker.open_tickets(1) == [ticket]
  expect tracker.report(ticket, 27.0) == [:above]
  expect "{tracker.predict(100.0, 1).intervals[0]}" == "50%: 99 to 107"
}

// The last version without crowds saved these, and would have given 74 to 333 next. Withdrawn
// predictions had raised its patience, and its lower side had saved up hits from before a restart.
const uncrowded_json: Str = embed "saved_before_crowds.json"
const uncrowded_hex: Str = embed "saved_before_crowds.hex"

test "a tracker keeps the hits and the patience that it was saved with" {
  var tracker = each(
    json.decode<Tracker>(uncrowded_json),
    bytes.try_decode<Tracker>(from_hex(uncrowded_hex)) else panic("it loads"),
  )

  expect json.encode(tracker) == uncrowded_json.trim()
  prediction = tracker.predict(0.0, 1)
  expect "{prediction.intervals[0]}" == "50%: 74 to 333"

  tracker.report(prediction.ticket, 100.0)
  expect json.encode(tracker).contains(`"lower":{"balance":26500000,`)
  expect json.encode(tracker).contains(`"last_patience":108}`)
}
