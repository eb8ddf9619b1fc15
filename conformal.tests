import ./tests/helpers { observe_each, peek, ranges }

test "an interval is the forecast plus its recent errors" {
  var tracker = Tracker.new(Settings { levels: [0.5] })
  expect tracker.predict(20.0, 1).intervals == [Interval { level: 0.5, lower: none, upper: none }]

  observe_each(edit tracker, [-1.0, 4.0, 2.0])
  prediction = tracker.predict(20.0, 1)
  expect prediction.intervals == [Interval { level: 0.5, lower: 19.0, upper: 24.0 }]
  expect tracker.report(prediction.ticket, 25.0) == [:above]

  coverage = Coverage { level: 0.5, inside: 3, below: 0, above: 1, unbounded: 3 }
  record = Record {
    horizon: 1,
    group: "",
    issued: 5,
    withdrawn: 0,
    open: 1,
    most_open: 2,
    coverage: [coverage],
  }

  expect tracker.record(1) == record and tracker.records() == [record]
}

test "levels may be given in any order, and repeated" {
  var tracker = Tracker.new(Settings { levels: [0.95, 0.5, 0.8, 0.5] })
  prediction = tracker.predict(0.0, 1)
  expect prediction.intervals.map(each => each.level) == [0.5, 0.8, 0.95]
  expect prediction.at(0.8) == prediction.intervals[1] and prediction.at(0.9) is none
}

test "each horizon and group has its own errors" {
  var tracker = Tracker.new(Settings { levels: [0.5] })
  observe_each(edit tracker, [1.0, 1.0, 1.0], 1, "bus")
  observe_each(edit tracker, [2.0, 2.0, 2.0], 2, "bus")
  observe_each(edit tracker, [3.0, 3.0, 3.0], 1, "tram")
  expect tracker.predict(0.0, 1, "bus").intervals[0].upper == 1.0
  expect tracker.predict(0.0, 2, "bus").intervals[0].upper == 2.0
  expect tracker.predict(0.0, 1, "tram").intervals[0].upper == 3.0
  expect tracker.record(2, "tram") is none
  expect tracker.predict(0.0, 2, "tram").intervals[0].upper is none
}

test "groups are compared byte for byte, and a horizon can be 0 or below" {
  (composed, decomposed) = ("\u{e9}", "e\u{301}")
  var tracker = Tracker.new(Settings { levels: [0.5] })
  observe_each(edit tracker, [1.0, 2.0, 3.0], 0, composed)
  observe_each(edit tracker, [4.0, 5.0, 6.0], 0, decomposed)
  observe_each(edit tracker, [7.0, 8.0, 9.0], -1, composed)
  expect ranges(peek(edit tracker, 0.0, 0, composed)) == "50%: 1 to 3"
  expect ranges(peek(edit tracker, 0.0, 0, decomposed)) == "50%: 4 to 6"
  expect ranges(peek(edit tracker, 0.0, -1, composed)) == "50%: 7 to 9"
  expect ranges(peek(edit tracker, 0.0, -1, decomposed)) == "50%: unbounded to unbounded"
}

test "an outcome can only be reported once" {
  var tracker = Tracker.new()
  ticket = tracker.predict(5.0, 1).ticket
  tracker.report(ticket, 6.0)
  before = tracker.records()
  expect tracker.report(ticket, each(6.0, 7.0)) fails :already_closed
  expect tracker.records() == before
}

test "a ticket that was never issued is refused" {
  var tracker = Tracker.new()
  ticket = tracker.predict(5.0, 1).ticket
  expect tracker.report(Ticket { ..ticket, number: each(-1, 1) }, 6.0) fails :unknown_ticket
  expect tracker.report(Ticket { ..ticket, horizon: 2 }, 6.0) fails :unknown_ticket
  expect tracker.report(Ticket { ..ticket, group: "bus" }, 6.0) fails :unknown_ticket
}

test "a number that isn't finite is refused, and leaves the ticket open" {
  bad = each(F64.nan(), F64.infinity(), -F64.infinity())
  var tracker = Tracker.new()
  expect tracker.predict(bad, 1) fails :not_finite
  expect tracker.records().is_empty()

  ticket = tracker.predict(5.0, 1).ticket
  expect tracker.report(ticket, bad) fails :not_finite
  expect tracker.report(ticket, 6.0) == [:inside]
}

test "a withdrawn prediction is never judged" {
  var tracker = Tracker.new()
  ticket = tracker.predict(5.0, 1).ticket
  tracker.withdraw(ticket)
  expect tracker.report(ticket, 6.0) fails :already_closed
  expect tracker.withdraw(ticket) fails :already_closed
  expect tracker.withdraw(Ticket { ..ticket, horizon: 2 }) fails :unknown_ticket

  record = tracker.record(1) else panic("a prediction was made")
  expect record.withdrawn == 1 and record.open == 0 and record.coverage[0].judged() == 0
}

test "open predictions can be found again, as they were issued" {
  var tracker = Tracker.new(Settings { levels: [0.5] })
  expect tracker.open_tickets(1).is_empty()

  observe_each(edit tracker, [1.0, 2.0, 3.0])
  first = tracker.predict(10.0, 1)
  second = tracker.predict(20.0, 1)
  third = tracker.predict(30.0, 1)
  tracker.report(first.ticket, 99.0)
  expect tracker.open_tickets(1) == [second.ticket, third.ticket]
  expect tracker.open_prediction(first.ticket) is none
  expect tracker.open_prediction(third.ticket) == third
}

test "records come in the order of their first predictions" {
  var tracker = Tracker.new()
  for (horizon, group) in [(9, "tram"), (1, "bus"), (9, "tram"), (9, "Tram"), (1, "bus")] {
    _ = tracker.predict(0.0, horizon, group)
  }

  expect tracker.records().map(each => "{each.horizon} {each.group}: {each.issued}")
    == ["9 tram: 2", "1 bus: 2", "9 Tram: 1"]
}

test "a horizon can have levels of its own" {
  var settings = Settings { levels: [0.9] }
  settings.levels_by_horizon[60] = [0.8, 0.5]
  var tracker = Tracker.new(settings)
  expect tracker.predict(0.0, 5).intervals.map(each => each.level) == [0.9]
  expect tracker.predict(0.0, 60, each("", "bus")).intervals.map(each => each.level) == [0.5, 0.8]
}

expect "{Refusal.already_closed}" == "that ticket has already been reported or withdrawn"
