// Runs long series of forecasts through the package, and checks the coverage that they end up with.
import conformal { Coverage, Settings, Ticket, Tracker }
import random
import ./helpers { observe }

type World = steady | biased | heavy_tailed | storms | growing | drifting | whole_numbers

fn World.error(self, edit rng: random.Rng, time: Int) -> F64 {
  noise = rng.normal()
  match self {
    :steady => noise
    :biased => 10.0 + noise
    :heavy_tailed => noise / rng.normal()
    :storms => if time % 1500 > 1200 { 20.0 * noise.abs() } else { noise }
    :growing => noise * F64(time)
    :drifting => noise + F64(time) / 100.0
    :whole_numbers => (noise * 2.0).round()
  }
}

const settings = Settings { levels: [0.5, 0.9, 0.99] }

// Makes 6,000 predictions, and reports their outcomes whenever `batch` of them are open.
fn coverage_in(world: World, batch: Int) -> List<Coverage> {
  var tracker = Tracker.new(settings), rng = random.new(1), open = List<Ticket>()
  for time in 0..6000 {
    open.push(tracker.predict(100.0, horizon: 1).ticket)
    if open.size < batch { continue }
    for ticket in open { tracker.report(ticket, 100.0 + world.error(edit rng, time)) }
    open.clear()
  }

  tracker.records()[0].coverage
}

// The first batch has no limits, so it's all inside, and later misses don't make up for that.
fn gap(coverage: Coverage, batch: Int = 1) -> F64 {
  F64(coverage.inside - batch) / F64(coverage.judged() - batch) - F64(coverage.level)
}

fn unbounded_share(coverage: Coverage) -> F64 { F64(coverage.unbounded) / F64(coverage.judged()) }

test "coverage reaches its level, and nearly all intervals have limits" {
  world = each(World.steady, :biased, :heavy_tailed, :whole_numbers)
  batch = each(1, 20)
  for coverage in coverage_in(world, batch) {
    expect gap(coverage, batch).abs() < 0.005 and unbounded_share(coverage) < 0.04
  }
}

test "it reaches its level even if the past errors mislead" {
  for coverage in coverage_in(each(World.growing, :storms), batch: 1) {
    expect gap(coverage).abs() < 0.01
  }
}

// Nearly every error is above the median of those before it, so the lower side has to pass that.
test "it comes close when the errors drift one way for good" {
  for coverage in coverage_in(:drifting, batch: 1) { expect 0.0 <= gap(coverage) < 0.02 }
}

test "an opponent who misses whenever there's a limit gains only a few misses" {
  var tracker = Tracker.new(Settings { levels: [0.9], patience: 10 })
  for _ in 0..2000 {
    prediction = tracker.predict(0.0, horizon: 1)
    tracker.report(prediction.ticket, (prediction.intervals[0].upper else 0.0) + 1.0)
  }

  // The upper side is allowed 99, for the outcomes after the first 19.
  expect tracker.records()[0].coverage[0].above == 109
}

// Only the first batch should be unbounded, since there were no errors when it was issued.
test "the steering doesn't overshoot when a thousand outcomes arrive at once" {
  for coverage in coverage_in(:steady, batch: 1000) {
    expect coverage.unbounded == 1000 and gap(coverage, batch: 1000).abs() < 0.02
  }
}

// This looks only at the limits, so it doesn't share the rule's arithmetic.
test "after a miss, that side's next limit is no tighter" (seed: u32) {
  world = each(World.steady, :heavy_tailed, :drifting)
  var tracker =
    Tracker.new(Settings { levels: [0.2, 0.5, 0.9], window: each(20, 500), patience: 2 })
  var rng = random.new(seed), issued = tracker.predict(0.0, horizon: 1)
  for time in 0..200 {
    verdicts = tracker.report(issued.ticket, world.error(edit rng, time))
    next = tracker.predict(0.0, horizon: 1)
    for at, verdict in verdicts {
      (was, now) = (issued.intervals[at], next.intervals[at])
      if verdict == :below and now.lower is some(lower) {
        expect was.lower is some(missed) and lower <= missed
      }

      if verdict == :above and now.upper is some(upper) {
        expect was.upper is some(missed) and upper >= missed
      }
    }

    issued = next
  }
}

// A forecast of 1 leaves this an error that has to be rounded. So however often it repeats, its
// range isn't quite a single point, and its hits count in full.
const nearly_zero = 1e-20

// Both histories end in a long run of one outcome, which leaves both sides at the median. In the
// second, one side was far past it before that, and has been pushed back by the other's hits.
test "a side that was pushed back answers misses as soon as one that wasn't" {
  direction = each(1.0, -1.0)
  var plain = Tracker.new(), pushed = Tracker.new(), rng = random.new(1)
  for _ in 0..5000 {
    actual = if rng.chance(0.1) { direction * (1.0 + rng.float()) } else { nearly_zero }
    observe(edit pushed, actual, forecast: 1.0)
  }

  for _ in 0..5000 {
    expect observe(edit plain, nearly_zero, forecast: 1.0) == :inside
    expect observe(edit pushed, nearly_zero, forecast: 1.0) == :inside
  }

  expect misses_in_a_row(pushed, -3.0 * direction) == misses_in_a_row(plain, -3.0 * direction)
}

// How many times this outcome is missed before the range takes it in.
fn misses_in_a_row(take tracker: Tracker, actual: F64) -> Int {
  var misses = 0
  while observe(edit tracker, actual, forecast: 1.0) != :inside { misses += 1 }
  misses
}
