// A floor and a ceiling keep each range within what's possible.
import bytes
import conformal { Refusal, Settings, Tracker }
import ./helpers { Format, after_scaled_history, ranges, reloaded }

test "a limit that's past the floor or the ceiling becomes it" {
  var tracker = after_scaled_history()
  expect ranges(tracker.predict(2.0, 1, scale: 16.0)) == "90%: -2 to 6"
  expect ranges(tracker.predict(2.0, 1, scale: 16.0, floor: 0.0)) == "90%: 0 to 6"
  expect ranges(tracker.predict(2.0, 1, scale: 16.0, floor: 0.0, ceiling: 5.0)) == "90%: 0 to 5"
}

test "a range that's wholly outside becomes a single point" {
  var tracker = after_scaled_history()
  expect ranges(tracker.predict(80.0, 1, scale: 80.0, ceiling: 50.0)) == "90%: 50 to 50"

  prediction = tracker.predict(-8.0, 1, scale: 16.0, floor: 0.0)
  expect ranges(prediction) == "90%: 0 to 0"
  expect tracker.report(prediction.ticket, 0.0) == [:inside]
}

test "a side that's unbounded stays so" {
  var new = Tracker.new(), trained = after_scaled_history()
  expect ranges(new.predict(2.0, 1, floor: 0.0, ceiling: 5.0)) == "90%: unbounded to unbounded"

  huge = F64.max_value()
  expect ranges(trained.predict(huge, 1, scale: huge, ceiling: 5.0)) == "90%: 5 to unbounded"
}

test "an impossible outcome is refused after a save is loaded, and can be corrected" {
  var original = after_scaled_history(Settings { levels: [0.5, 0.9] })
  issued = original.predict(1.0, 1, scale: 16.0, floor: 0.0, ceiling: 4.0)
  expect ranges(issued) == "50%: 1 to 3, 90%: 0 to 4"
  expect issued.scale == 16.0 and issued.floor == 0.0 and issued.ceiling == 4.0

  var tracker = reloaded(original, each(Format.all))
  ticket = reloaded(issued.ticket, each(Format.all))
  expect tracker.open_prediction(ticket) == issued
  expect tracker.report(ticket, -1.0) fails :impossible_outcome
  expect tracker.report(ticket, 4.5) fails :impossible_outcome
  expect tracker.report(ticket, F64.infinity()) fails :not_finite
  expect bytes.encode(tracker) == bytes.encode(original)

  expect tracker.report(ticket, 4.0) == [:above, :inside]
  expect tracker.report(ticket, -1.0) fails :already_closed
}

test "a prediction can be withdrawn after an impossible outcome" {
  var tracker = Tracker.new()
  ticket = tracker.predict(1.0, 1, floor: 0.0).ticket
  expect tracker.report(ticket, -5e-324) fails :impossible_outcome
  tracker.withdraw(ticket)
  expect tracker.records()[0].withdrawn == 1
}

test "an outcome at the floor or the ceiling is learned from" {
  var tracker = Tracker.new(Settings { levels: [0.5] })
  for actual in [0.0, 2.0, 5.0] {
    tracker.report(tracker.predict(2.0, 1, floor: 0.0, ceiling: 5.0).ticket, actual)
  }

  expect ranges(tracker.predict(100.0, 1)) == "50%: 98 to 103"
}

test "a bad prediction is refused for the first thing that's wrong with it" {
  var tracker = Tracker.new()
  bad = each(F64.infinity(), -F64.infinity(), F64.nan())
  expect tracker.predict(1.0, 1, floor: 3.0, ceiling: 2.0) fails :floor_above_ceiling
  expect tracker.predict(1.0, 1, scale: 0.0, floor: 3.0, ceiling: 2.0) fails :scale_not_positive
  expect tracker.predict(1.0, 1, scale: 0.0, ceiling: bad) fails :not_finite
  expect tracker.predict(1.0, 1, scale: 0.0, floor: bad, ceiling: 2.0) fails :not_finite
  expect tracker.records().is_empty()

  expect tracker.report(tracker.predict(1.0, 1, floor: 2.0, ceiling: 2.0).ticket, 2.0) == [:inside]
}

expect Set.of(Refusal.all.map(reason => "{reason}")).size == Refusal.all.size
