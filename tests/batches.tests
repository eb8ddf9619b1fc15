// A day's predictions are all made in the morning, and reported that night.
import conformal { Level, Settings, Tracker }
import ./helpers { open_many }

// Of one day's predictions, how many were inside, and how many had an unbounded side.
data Day { inside: Int, unbounded: Int }

// A thousand outcomes of -50 to 49 in turn, divided by this number. It may restart in between.
fn run_day(edit tracker: Tracker, divisor: F64 = 1.0, restarts: Bool = false) -> ignorable Day {
  tickets = open_many(edit tracker, 1000)
  if restarts { tracker.restart(1) }

  before = tracker.records()[0].coverage[0]
  for time, ticket in tickets { tracker.report(ticket, F64(time % 100 - 50) / divisor) }
  after = tracker.records()[0].coverage[0]
  Day { inside: after.inside - before.inside, unbounded: after.unbounded - before.unbounded }
}

// The least and the most of a day's thousand that should be inside.
const targets: List<(Level, Int, Int)> = [(0.5, 480, 540), (0.9, 890, 930)]

test "the day after a new group's unbounded first day meets its level" {
  (level, least, most) = each(targets)
  var tracker = Tracker.new(Settings { levels: [level] })
  expect run_day(edit tracker).unbounded == 1000

  second = run_day(edit tracker)
  expect least <= second.inside <= most and second.unbounded == 0
}

test "so does the first day with limits after a restart that had a day's predictions open" {
  (level, least, most) = each(targets)
  var tracker = Tracker.new(Settings { levels: [level] })
  for _ in 0..30 { run_day(edit tracker) }
  run_day(edit tracker, divisor: 3.0, restarts: true)
  expect run_day(edit tracker, divisor: 3.0).unbounded == 1000

  next = run_day(edit tracker, divisor: 3.0)
  expect least <= next.inside <= most and next.unbounded == 0
}
