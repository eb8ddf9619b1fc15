// A shop that's shut sells exactly its forecast, and its range shrinks to a single point.
import conformal { Settings, Tracker }
import random
import ./helpers { observe, observe_noise }

fn stay_shut(edit tracker: Tracker, times: Int) {
  for _ in 0..times { observe(edit tracker, 0.0) }
}

fn misses_on_opening(take tracker: Tracker, shut_for: Int) -> Int {
  stay_shut(edit tracker, shut_for)
  var misses = 0
  for _ in 0..200 {
    if observe(edit tracker, 10.0) != :inside { misses += 1 }
  }

  misses
}

test "a range widens as soon after a long quiet spell as after a short one" {
  misses = misses_on_opening(Tracker.new(), shut_for: 500)
  expect misses <= 12
  expect misses_on_opening(Tracker.new(), shut_for: each(2000, 20_000)) == misses
}

test "a 99% range covers the noise that follows a very long quiet spell" {
  var tracker = Tracker.new(Settings { levels: [0.99] }), rng = random.new(1)
  stay_shut(edit tracker, 200_000)
  expect observe_noise(edit tracker, edit rng, 1000) >= 970
}

test "after noise, the length of a quiet spell makes no difference either" (seed: u32) {
  var tracker = Tracker.new(Settings { levels: [each(0.5, 0.9)], window: 50 })
  var rng = random.new(seed)
  observe_noise(edit tracker, edit rng, 200)
  expect misses_on_opening(tracker, shut_for: 1000) == misses_on_opening(tracker, shut_for: 300)
}
