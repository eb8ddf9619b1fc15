// Restarting a horizon and group. Every forecast is 16 unless another is given.
import bytes
import conformal { Refusal, Settings, Ticket, Tracker }
import json
import random
import ./helpers { Format, observe, observe_each, open_many, peek, ranges, reloaded }
import ./twins { Twins }

const unbounded = "90%: unbounded to unbounded"

// Outcomes of 12, 14, 16, 18 and 20 in turn.
fn usual_outcome(time: Int) -> F64 { F64(12 + time % 5 * 2) }

fn give_history(edit tracker: Tracker, horizon: Int = 1, group: Str = "") {
  for time in 0..400 {
    observe(edit tracker, usual_outcome(time), 16.0, horizon, group)
  }
}

fn after_history(settings: Settings = Settings {}) -> Tracker {
  var tracker = Tracker.new(settings)
  give_history(edit tracker)
  tracker
}

// Outcomes of 31 to 49 are all unbounded, and then make the next range, which is left open.
fn expect_new_run(edit tracker: Tracker) {
  for actual in 31..=49 {
    prediction = tracker.predict(16.0, 1)
    expect ranges(prediction) == unbounded
    tracker.report(prediction.ticket, F64(actual))
  }

  expect ranges(tracker.predict(16.0, 1)) == "90%: 31 to 49"
}

fn counts(tracker: Tracker) -> Text {
  record = tracker.records()[0]
  (inside, without_limit) = (record.coverage[0].inside, record.coverage[0].unbounded)
  "{record.issued} issued, {record.open} open, {inside} inside, {without_limit} unbounded"
}

test "after a restart, ranges are learned again and the record carries on" {
  var tracker = after_history()
  tracker.restart(1)
  expect counts(tracker) == "400 issued, 0 open, 400 inside, 19 unbounded"

  expect_new_run(edit tracker)
  expect counts(tracker) == "420 issued, 1 open, 419 inside, 38 unbounded"
}

test "a restart lets a group begin to give scales" {
  (restarts, expected) = each((true, "90%: 60 to 100"), (false, "90%: -240 to 400"))
  var tracker = after_history()
  if restarts { tracker.restart(1) }
  for time in 0..20 {
    tracker.report(tracker.predict(16.0, 1, scale: 16.0).ticket, usual_outcome(time))
  }

  expect ranges(tracker.predict(80.0, 1, scale: 80.0)) == expected
}

test "each level is unbounded until there are enough new errors for it" {
  var tracker = after_history(Settings { levels: [0.5, 0.9] })
  tracker.restart(1)
  for actual in [15.0, 19.0, 17.0] {
    expect ranges(peek(edit tracker, 16.0)) == "50%: unbounded to unbounded, {unbounded}"
    observe(edit tracker, actual, forecast: 16.0)
  }

  expect ranges(peek(edit tracker, 16.0)) == "50%: 15 to 19, {unbounded}"
}

// These forecasts are 0.
test "a horizon keeps its own levels through a restart" {
  var tracker = Tracker.new(Settings { levels_by_horizon: Map.of_pairs([(60, [0.5])]) })
  observe_each(edit tracker, [1.0, 2.0, 3.0], horizon: 60)
  tracker.restart(60)
  expect ranges(peek(edit tracker, horizon: 60)) == "50%: unbounded to unbounded"

  observe_each(edit tracker, [7.0, 8.0, 9.0], horizon: 60)
  expect ranges(peek(edit tracker, horizon: 60)) == "50%: 7 to 9"
}

test "a restart changes no record, and no other horizon or group" {
  var tracker = Tracker.new()
  for (horizon, group) in [(1, "a"), (1, "b"), (2, "a")] {
    give_history(edit tracker, horizon, group)
  }

  before = tracker.records()
  tracker.restart(1, "a")
  expect tracker.records() == before
  expect ranges(tracker.predict(16.0, 1, "a")) == unbounded
  expect ranges(tracker.predict(16.0, 1, "b")) == "90%: 12 to 20"
  expect ranges(tracker.predict(16.0, 2, "a")) == "90%: 12 to 20"
}

test "a horizon and group that has never had a prediction can't be restarted" {
  var tracker = Tracker.new()
  give_history(edit tracker, 1, "a")
  before = (json.encode(tracker), bytes.encode(tracker))
  expect tracker.restart(1, "A") fails :never_predicted
  expect tracker.restart(2, "a") fails :never_predicted
  expect tracker.restart(1) fails :never_predicted
  expect (json.encode(tracker), bytes.encode(tracker)) == before
}

expect "{Refusal.never_predicted}" == "nothing has been predicted for that horizon and group"

test "one prediction is enough, even if it's open or withdrawn, but not if it was refused" {
  var tracker = Tracker.new()
  expect tracker.predict(16.0, 1, scale: 0.0) fails :scale_not_positive
  expect tracker.restart(1) fails :never_predicted

  ticket = tracker.predict(16.0, 1).ticket
  if each(true, false) { tracker.withdraw(ticket) }
  tracker.restart(1)
  expect_new_run(edit tracker)
}

test "restarting twice is the same as once, and survives saving" {
  var once = after_history(), twice = after_history()
  once.restart(1)
  twice.restart(1)
  twice.restart(1)
  expect json.encode(twice) == json.encode(once) and bytes.encode(twice) == bytes.encode(once)

  var loaded = reloaded(twice, each(Format.all))
  expect counts(loaded) == "400 issued, 0 open, 400 inside, 19 unbounded"
  expect_new_run(edit loaded)
  expect counts(loaded) == "420 issued, 1 open, 419 inside, 38 unbounded"
}

test "a second restart forgets what was learned since the first" {
  var tracker = after_history()
  tracker.restart(1)
  for _ in 0..10 { observe(edit tracker, 100.0, forecast: 16.0) }
  tracker.restart(1)
  expect_new_run(edit tracker)
  expect counts(tracker) == "430 issued, 1 open, 429 inside, 48 unbounded"
}

test "a group that owes no misses goes on from a restart just as a new one would" (seed: u32) {
  settings = Settings { levels: [0.5, 0.9] }
  var twins = Twins { trackers: [after_history(settings), Tracker.new(settings)], forecast: 16.0 }
  twins.trackers[0].restart(1)

  var rng = random.new(seed)
  for _ in 0..300 { twins.observe(16.0 + rng.normal()) }
}

test "a prediction that's open at a restart is judged as issued, and its error isn't kept" {
  var tracker = after_history()
  (hit, missed) = (tracker.predict(16.0, 1), tracker.predict(16.0, 1))
  tracker.restart(1)
  tracker = reloaded(tracker, each(Format.all))
  expect tracker.open_prediction(hit.ticket) == hit and ranges(hit) == "90%: 12 to 20"
  expect tracker.report(hit.ticket, 12.0) == [:inside]
  expect_new_run(edit tracker)

  expect tracker.report(missed.ticket, 1000.0) == [:above]
  expect tracker.report(missed.ticket, 1000.0) fails :already_closed
  expect counts(tracker) == "422 issued, 1 open, 420 inside, 38 unbounded"

  // The upper side owes that miss, so it needs two more errors for a limit.
  for _ in 0..2 {
    expect ranges(peek(edit tracker, 16.0)) == "90%: 31 to unbounded"
    observe(edit tracker, 40.0, forecast: 16.0)
  }

  expect ranges(peek(edit tracker, 16.0)) == "90%: 31 to 49"
}

// A side that owes these three misses needs 24 errors for a limit, and not 19.
test "misses are still owed, whether they're reported before a restart or after it" {
  var tracker = after_history(), tickets = List<Ticket>()
  for _ in 0..3 { tickets.push(tracker.predict(16.0, 1).ticket) }
  tracker.restart(1)
  for ticket in tickets { expect tracker.report(ticket, 100.0) == [:above] }
  if each(true, false) { tracker.restart(1) }

  for actual in 31..=49 { observe(edit tracker, F64(actual), forecast: 16.0) }
  expect ranges(peek(edit tracker, 16.0)) == "90%: 31 to unbounded"

  for _ in 0..5 { observe(edit tracker, 40.0, forecast: 16.0) }
  expect ranges(peek(edit tracker, 16.0)) == "90%: 31 to 49"
}

// These forecasts are 0.
test "a hundred misses are still owed after a restart, and hits with no limit pay them off" {
  var tracker = Tracker.new()
  for time in 0..400 { observe(edit tracker, usual_outcome(time)) }
  for ticket in open_many(edit tracker, 100) { tracker.report(ticket, 5.0) }
  tracker.restart(1)

  for count in 1..=2000 {
    prediction = tracker.predict(0.0, 1)
    if count == 500 { expect prediction.intervals[0].lower is none }
    if count == 2000 { expect prediction.intervals[0].is_bounded() }
    tracker.report(prediction.ticket, F64(3 + (count - 1) % 5))
  }
}

// Each outcome is the highest yet, so every upper limit is missed.
test "restarting again and again doesn't let misses run ahead" {
  var tracker = Tracker.new(Settings { levels: [0.5] })
  period = each(5, 10, 20, 40)
  for time in 1..=4000 {
    observe(edit tracker, F64(time))
    if time % period == 0 { tracker.restart(1) }
  }

  expect tracker.records()[0].coverage[0].above <= 1000 + 10 + 2
}
