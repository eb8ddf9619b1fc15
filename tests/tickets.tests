// A ticket only works for the prediction that it came with.
import conformal { Settings, Ticket, Tracker }
import json
import ./helpers { Format, expect_unknown, observe, ranges, reloaded }

test "a ticket from after a save isn't taken for the prediction that gets its number" {
  var tracker = Tracker.new()
  for time in 0..100 { observe(edit tracker, F64(18 + time % 5), forecast: 20.0) }
  saved = json.encode(tracker)
  lost = tracker.predict(60.0, horizon: 1)
  expect "{lost.intervals[0]}" == "90%: 58 to 62"

  tracker = json.decode<Tracker>(saved)
  current = tracker.predict(5.0, horizon: 1)
  expect "{current.intervals[0]}" == "90%: 3 to 7"

  expect_unknown(edit tracker, lost.ticket)
  expect tracker.report(current.ticket, 5.0) == [:inside]
  expect tracker.records()[0].coverage[0].judged() == 101

  // Now that the number isn't open, it's refused as any closed one is.
  expect tracker.report(lost.ticket, 61.0) fails :already_closed
  expect tracker.withdraw(lost.ticket) fails :already_closed
}

test "trackers at different levels refuse each other's tickets" {
  var ninety = Tracker.new(), eighty = Tracker.new(Settings { levels: [0.8] })
  (first, second) = (ninety.predict(20.0, 1).ticket, eighty.predict(20.0, 1).ticket)
  expect_unknown(edit ninety, second)
  expect_unknown(edit eighty, first)
}

test "a report is refused for its number first, then its ticket, and then its floor" {
  var first = Tracker.new(), second = Tracker.new()
  foreign = first.predict(5.0, 1, floor: 0.0).ticket
  own = second.predict(6.0, 1, floor: 0.0).ticket
  expect second.report(foreign, F64.nan()) fails :not_finite
  expect second.report(foreign, -1.0) fails :unknown_ticket
  expect second.report(own, -1.0) fails :impossible_outcome

  second.withdraw(own)
  expect second.report(own, F64.nan()) fails :not_finite
  expect second.report(own, -1.0) fails :already_closed
}

test "a tracker accepts its own ticket, whether it was saved or listed" {
  var tracker = Tracker.new(Settings { levels: [each(0.9, 0.8)] })
  issued = tracker.predict(20.0, 1).ticket
  ticket = each(reloaded(issued, :as_json), reloaded(issued, :as_bytes), tracker.open_tickets(1)[0])
  var loaded = reloaded(tracker, :as_json)
  expect ticket == issued and loaded.report(ticket, 21.0) == [:inside]
}

test "inside this package, a ticket can be interpolated" {
  var tracker = Tracker.new()
  expect "{tracker.predict(20.0, 1).ticket}".contains("number: 0")
}

test "tickets can be the keys of a map" {
  var tracker = Tracker.new(), trips = Map<Ticket, Text>()
  trips[tracker.predict(20.0, 1).ticket] = "the 8:15"
  expect trips.get(tracker.open_tickets(1)[0]) == "the 8:15"
}

test "a ticket is refused if just its forecast or one of its limits differs" {
  var tracker = Tracker.new(Settings { levels: [0.5, 0.9] })
  for time in 0..100 { observe(edit tracker, F64(time % 5 - 2)) }
  text = json.encode(tracker.predict(60.0, 1).ticket)
  (from, to) = each(
    (`"forecast":60`, `"forecast":60.00000000000001`),
    (`"lower":58`, `"lower":57`),
    (`"upper":62`, `"upper":63`),
    (`,"upper":62`, ""),
  )

  expect text.contains(from)
  expect_unknown(edit tracker, json.decode<Ticket>(text.replace(from, to)))
}

test "a ticket is refused if just its scale, its floor or its ceiling differs" {
  var trackers = List.filled(5, Tracker.new())
  predictions = [
    trackers[0].predict(20.0, 1),
    trackers[1].predict(20.0, 1, scale: 2.0),
    trackers[2].predict(20.0, 1, floor: 0.0),
    trackers[3].predict(20.0, 1, ceiling: 30.0),
  ]

  for issuer, prediction in predictions {
    expect ranges(prediction) == "90%: unbounded to unbounded"
    expect trackers[issuer].open_tickets(1) == [prediction.ticket]
    for other in 0..4 {
      if other != issuer { expect_unknown(edit trackers[other], prediction.ticket) }
    }
  }

  ticket = trackers[4].predict(20.0, 1, scale: 1.0).ticket
  expect trackers[0].report(ticket, 61.0) == [:inside]
}

test "predictions that are alike in every way can't be told apart" {
  var first = Tracker.new(), second = Tracker.new(Settings { window: 100 })
  expect first.predict(20.0, 1).ticket == second.predict(20.0, 1).ticket
}

test "any ticket can be saved" (forecast: F64, actual: F64) {
  var tracker = Tracker.new(Settings { levels: [0.5] })
  for _ in 0..3 {
    observe(edit tracker, actual) catch _ { return }
  }

  ticket = tracker.predict(forecast, 1).ticket catch _ { return }
  for format in Format.all { expect reloaded(ticket, format) == ticket }
}
