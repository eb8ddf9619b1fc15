// A day's predictions are all made in the morning, and reported that night.
import conformal { Level, Settings, Tracker }
import random
import ./helpers { noise, open_many }

// Of one day's predictions, how many were inside, and how many had an unbounded side.
data Day { inside: Int, unbounded: Int }

// Predicts each of these outcomes, and then reports them in order. It may restart in between.
fn run_batch(edit tracker: Tracker, outcomes: [F64], restarts: Bool = false) -> Day {
  tickets = open_many(edit tracker, outcomes.size)
  if restarts { tracker.restart(1) }

  before = tracker.records()[0].coverage[0]
  for at, ticket in tickets { tracker.report(ticket, outcomes[at]) }
  after = tracker.records()[0].coverage[0]
  Day { inside: after.inside - before.inside, unbounded: after.unbounded - before.unbounded }
}

// A thousand outcomes of -50 to 49 in turn, divided by this number.
fn run_day(edit tracker: Tracker, divisor: F64 = 1.0, restarts: Bool = false) -> ignorable Day {
  run_batch(edit tracker, List.filled_by(1000, time => F64(time % 100 - 50) / divisor), restarts)
}

// The least and the most of a day's thousand that should be inside.
const targets: List<(Level, Int, Int)> = [(0.5, 480, 540), (0.9, 890, 930)]

test "the day after a new group's unbounded first day meets its level" {
  (level, least, most) = each(targets)
  var tracker = Tracker.new(Settings { levels: [level] })
  expect run_day(edit tracker).unbounded == 1000

  second = run_day(edit tracker)
  expect least <= second.inside <= most and second.unbounded == 0
}

test "so does the first day with limits after a restart that had a day's predictions open" {
  (level, least, most) = each(targets)
  var tracker = Tracker.new(Settings { levels: [level] })
  for _ in 0..30 { run_day(edit tracker) }
  run_day(edit tracker, divisor: 3.0, restarts: true)
  expect run_day(edit tracker, divisor: 3.0).unbounded == 1000

  next = run_day(edit tracker, divisor: 3.0)
  expect least <= next.inside <= most and next.unbounded == 0
}

// Forty days of 2,000 trips, each day's reported shortest first.
fn sorted_days(window: Int, seed: Int) -> List<Day> {
  var tracker = Tracker.new(Settings { window }), rng = random.new(seed)
  List.filled_by(40, _ => {
    run_batch(edit tracker, List.filled_by(2000, _ => noise(edit rng)).sorted_by(actual => actual))
  })
}

test "a batch that's reported in order spoils a window that's smaller than it" {
  days = sorted_days(window: 500, seed: 1)
  expect days.count(day => day.unbounded > 0) >= 35
  expect days.all(day => day.unbounded > 0 or day.inside < 600)
}

test "it doesn't spoil one that holds the whole batch" {
  days = sorted_days(window: 2000, seed: each(1..=3))
  expect days[0].unbounded == 2000
  for day in days[1..] { expect day.unbounded == 0 and day.inside >= 1600 }
}
