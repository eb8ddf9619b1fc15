// Forecasts that overlap share their errors, so neighbors miss together.
import conformal { Level, Settings, Ticket, Tracker }
import random

// The rule in README.md.
fn settings_for(overlap: Int, levels: List<Level> = [0.9]) -> Settings {
  Settings { levels, window: max(100 * overlap, 500), patience: max(5 * overlap, 10) }
}

data Shares { inside: F64, unbounded: F64 }

// Each hour, a value takes a normal step, is reported for the forecast that's due, and is given as
// the next. Returns the shares of the outcomes from hour 1,000 on.
fn walk(settings: Settings, ahead: Int, seed: Int) -> Shares {
  var tracker = Tracker.new(settings), rng = random.new(seed), open = Deque<(Ticket, Bool)>()
  var value = 0.0, inside = 0, unbounded = 0
  for hour in 0..100_000 {
    value += rng.normal()
    if hour >= ahead and open.pop_front() is some((ticket, is_bounded)) {
      verdicts = tracker.report(ticket, value)
      if hour >= 1000 and verdicts == [:inside] { inside += 1 }
      if hour >= 1000 and not is_bounded { unbounded += 1 }
    }

    prediction = tracker.predict(value, horizon: ahead)
    open.push_back((prediction.ticket, prediction.intervals[0].is_bounded()))
  }

  Shares { inside: F64(inside) / 99_000.0, unbounded: F64(unbounded) / 99_000.0 }
}

test "with the default settings, many of their ranges have an unbounded side" {
  expect walk(Settings {}, ahead: 24, seed: 1).unbounded > 0.33
  expect walk(Settings {}, ahead: 168, seed: 1).unbounded > 0.9
}

test "with the README's rule, they have limits and meet their level" {
  ahead = each(3, 24, 168)
  shares = walk(settings_for(ahead), ahead, seed: each(1, 2))
  expect 0.89 <= shares.inside <= 0.91 and shares.unbounded < 0.01
}

test "the rule is enough for 99% too" {
  ahead = each(12, 24)
  shares = walk(settings_for(ahead, [0.99]), ahead, seed: 1)
  expect 0.985 <= shares.inside <= 0.995 and shares.unbounded < 0.01
}
