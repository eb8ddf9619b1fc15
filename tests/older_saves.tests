// Trackers and tickets that earlier versions saved still work.
import bytes { Bytes }
import codec
import conformal { Ticket, Tracker }
import json { Json }
import ./helpers { Format, expect_unknown, reloaded }
import ./saves

test "tickets keep their state when a save is loaded" {
  var tracker = json.decode<Tracker>(saves.first_version)
  expect tracker.report(Ticket { horizon: 5, group: "bus", number: 0 }, 12.0) fails :already_closed
  expect tracker.report(Ticket { horizon: 5, group: "bus", number: 1 }, 12.0) == [:inside]
  expect tracker.predict(10.0, 5, "bus").ticket.number == 2
}

fn first_version_ticket(number: Int) -> Ticket {
  json.decode<Ticket>(`{"horizon":5,"group":"bus","number":` + "{number}}")
}

test "the first version's tickets work by number, however often the tracker is saved" {
  var tracker = json.decode<Tracker>(saves.first_version)
  _ = tracker.predict(10.0, 5, "bus")
  tracker = reloaded(tracker, :as_json)

  ticket = each(first_version_ticket(1), tracker.open_tickets(5, "bus")[0])
  expect tracker.open_prediction(ticket)?.forecast == 10.0
  if each(true, false) { tracker.report(ticket, 12.0) } else { tracker.withdraw(ticket) }
  expect tracker.report(first_version_ticket(1), 12.0) fails :already_closed
}

test "one that it issued after its last save isn't taken for a new prediction" {
  var tracker = json.decode<Tracker>(saves.first_version)
  expect tracker.predict(10.0, 5, "bus").ticket.number == 2
  expect_unknown(edit tracker, first_version_ticket(2))
}

test "a number alone doesn't match a prediction that has more than a forecast" {
  more = each(`"scale":2`, `"floor":0`, `"ceiling":99`)
  var tracker =
    json.decode<Tracker>(saves.first_version.replace(`"forecast"`, more + `,"forecast"`))
  expect_unknown(edit tracker, first_version_ticket(1))
}

test "a tracker that was saved with hits saved up loads, and loses them at its next hit" {
  var tracker = json.decode<Tracker>(saves.pushed_back)
  expect json.encode(tracker).contains(`"lower":{"balance":7500000,`)

  expect tracker.report(tracker.predict(0.0, 1).ticket, 0.0) == [:inside]
  expect json.encode(tracker).contains(`"lower":{"balance":4000000,`)
}

// Loads a value that was saved in both formats, from each in turn.
fn load_each<T: Json + Bytes<bytes.Anywhere> + Owned>(text: Str, hex: Str) -> T {
  binary = codec.from_hex(hex.trim()) else panic("it's hex")
  match each(Format.all) {
    :as_json => json.decode<T>(text)
    :as_bytes => bytes.try_decode<T>(binary) else panic("it loads")
  }
}

test "a tracker and a ticket from before there were scales still work" {
  var tracker = load_each<Tracker>(saves.before_scales, saves.before_scales_hex)
  ticket = load_each<Ticket>(saves.before_scales_ticket, saves.before_scales_ticket_hex)
  expect json.encode(tracker) == saves.before_scales.trim()
  expect json.encode(ticket) == saves.before_scales_ticket.trim()
  expect tracker.open_tickets(1) == [ticket]
  expect tracker.report(ticket, 27.0) == [:above]
  expect "{tracker.predict(100.0, 1).intervals[0]}" == "50%: 99 to 107"
}

test "a tracker keeps the hits and the patience that it was saved with" {
  var tracker = load_each<Tracker>(saves.before_crowds, saves.before_crowds_hex)
  expect json.encode(tracker) == saves.before_crowds.trim()
  prediction = tracker.predict(0.0, 1)
  expect "{prediction.intervals[0]}" == "50%: 74 to 333"

  tracker.report(prediction.ticket, 100.0)
  expect json.encode(tracker).contains(`"lower":{"balance":26500000,`)
  expect json.encode(tracker).contains(`"last_patience":108}`)
}
