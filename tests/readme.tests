// Holds the package to the examples and the numbers that README.md gives.
import conformal { Interval, Level, Settings, Ticket, Tracker }
import json
import ./helpers { observe_each, peek }

test "the first example gives what's printed below it" {
  var tracker = Tracker.new()
  for trip in 0..100 {
    past = tracker.predict(20.0, horizon: 10, group: "route 7")
    tracker.report(past.ticket, F64(18 + trip % 10))
  }

  prediction = tracker.predict(30.0, horizon: 10, group: "route 7")
  expect "{prediction.intervals[0]}" == "90%: 28 to 37"
  expect "{tracker.report(prediction.ticket, 36.0)[0]}" == "inside"
  expect tracker.records()[0].coverage[0].unbounded == 19
}

test "so does the example of saving and loading" {
  var tracker = Tracker.new()
  prediction = tracker.predict(30.0, horizon: 10)
  var loaded = json.decode<Tracker>(json.encode(tracker))
  loaded.report(json.decode<Ticket>(json.encode(prediction.ticket)), 36.0)
  expect json.encode(loaded.records()[0])
    == `{"horizon":10,"group":"","issued":1,"withdrawn":0,"open":0,"most_open":1,`
      + `"coverage":[{"level":0.900000,"inside":1,"below":0,"above":0,"unbounded":1}]}`
}

test "so does the example with scales" {
  var tracker = Tracker.new()
  for trip in 0..100 {
    past = tracker.predict(16.0, horizon: 1, scale: 16.0, floor: 0.0)
    tracker.report(past.ticket, F64(12 + trip % 5 * 2))
  }

  for (minutes, printed) in [(4.0, "90%: 3 to 5"), (80.0, "90%: 60 to 90")] {
    next = tracker.predict(minutes, horizon: 1, scale: minutes, floor: 0.0, ceiling: 90.0)
    expect "{next.intervals[0]}" == printed
  }
}

test "the default is one level of 90%, a window of 500 and a patience of 10" {
  expect Settings {}
    == Settings { levels: [0.9], levels_by_horizon: Map(), window: 500, patience: 10 }

  var tracker = Tracker.new()
  expect tracker.predict(0.0, 1).intervals.map(each => each.level) == [0.9]
}

test "by default, an error is forgotten once there are 500 newer ones" {
  // With this much patience the steering stands still, and 500 errors make 99.6% use the highest.
  var tracker = Tracker.new(Settings { levels: [0.996], patience: 1_000_000_000 })
  observe_each(edit tracker, [9.0])
  observe_each(edit tracker, List.filled(499, 1.0))
  expect peek(edit tracker).intervals[0].upper == 9.0

  observe_each(edit tracker, [1.0])
  expect peek(edit tracker).intervals[0].upper == 1.0
}

const errors_needed: List<(Level, Int)> = [(0.9, 19), (0.99, 199), (0.999, 1999)]

test "a level has limits as soon as it has the errors that it needs" {
  for (level, needed) in errors_needed {
    var tracker = Tracker.new(Settings { levels: [level], window: needed })
    observe_each(edit tracker, List.filled(needed - 1, 1.0))
    expect peek(edit tracker).intervals[0] == Interval { level, lower: none, upper: none }

    observe_each(edit tracker, [1.0])
    expect peek(edit tracker).intervals[0] == Interval { level, lower: 1.0, upper: 1.0 }
  }
}

test "the default window is too small for 99.9%, however many outcomes there are" {
  var tracker = Tracker.new(Settings { levels: [0.999] })
  observe_each(edit tracker, List.filled(3000, 1.0))
  expect peek(edit tracker).intervals[0] == Interval { level: 0.999, lower: none, upper: none }
}
