// Levels that are read at run time, that the window barely supports, or that steer past each other.
import conformal { Fraction, Level, Settings, Tracker }
import ./helpers { observe_each, peek, ranges }

test "a level that's read at run time is a fraction above 0 and below 1" {
  for text in ["0.975", "0.000001", "0.999999"] {
    expect Fraction.read(text) is some(fraction) and Level.of(fraction) == fraction
  }

  for text in ["0", "1", "-0.5"] {
    expect Fraction.read(text) is some(fraction) and Level.of(fraction) is none
  }

  for text in ["0.9999999", "90%"] { expect Fraction.read(text) is none }
}

test "eight errors support a 50% range, but not a 90% one" {
  var tracker = Tracker.new(Settings { levels: [0.5, 0.9] })
  for minutes in [21.0, 19.0, 24.0, 22.0, 20.0, 27.0, 21.0, 23.0] {
    tracker.report(tracker.predict(20.0, horizon: 10, group: "route 7").ticket, minutes)
  }

  prediction = tracker.predict(30.0, horizon: 10, group: "route 7")
  expect prediction.intervals.map(each => "{each}")
    == ["50%: 30 to 34", "90%: unbounded to unbounded"]
  expect tracker.report(prediction.ticket, 36.0) == [:above, :inside]
  expect tracker.records()[0].coverage.map(each => (each.inside, each.judged(), each.unbounded))
    == [(7, 9, 3), (9, 9, 9)]
}

fn range_after_two_outcomes(level: Level, window: Int) -> Text {
  var tracker = Tracker.new(Settings { levels: [level], window })
  observe_each(edit tracker, [1.0, 3.0])
  ranges(peek(edit tracker))
}

// A window of 2 supports levels up to a third, and a window of 1 supports none.
test range_after_two_outcomes {
  0.333333, 2 => "33.3333%: 1 to 3"
  0.333334, 2 => "33.3334%: unbounded to unbounded"
  0.000001, 1 => "0.0001%: unbounded to unbounded"
}

test "a higher level is widened to unbounded by a lower one, and is judged by that" {
  var alone = Tracker.new(Settings { levels: [0.6], patience: 1 })
  observe_each(edit alone, [3.0, 3.0, 5.0, 9.0])
  expect ranges(peek(edit alone)) == "60%: 3 to 9"

  // The 50% range misses the 9.
  var both = Tracker.new(Settings { levels: [0.5, 0.6], patience: 1 })
  observe_each(edit both, [3.0, 3.0, 5.0, 9.0])
  prediction = both.predict(0.0, 1)
  expect ranges(prediction) == "50%: 3 to unbounded, 60%: 3 to unbounded"
  expect both.report(prediction.ticket, 1000.0) == [:inside, :inside]

  coverage = both.records()[0].coverage[1]
  expect coverage.inside == 5 and coverage.unbounded == 5
}
