// Outcomes that come late make the steering gentler, for as long as they last.
import conformal { Coverage, Settings, Tracker }
import json
import random
import ./helpers { misses_until_unbounded, noise, observe, observe_noise, open_many, ranges }
import ./saves
import ./twins { Twins }

// Opens this many predictions, and then reports them in order.
fn stall(edit tracker: Tracker, edit rng: random.Rng, count: Int) {
  for ticket in open_many(edit tracker, count) { tracker.report(ticket, noise(edit rng)) }
}

fn coverage(tracker: Tracker) -> Coverage { tracker.records()[0].coverage[0] }

test "the steering comes back after a backlog, without lurching" {
  var tracker = Tracker.new(), rng = random.new(each(1..=5))
  observe_noise(edit tracker, edit rng, 1000)
  stall(edit tracker, edit rng, 3000)

  before = coverage(tracker)
  for _ in 0..20 { expect observe_noise(edit tracker, edit rng, 500) >= 425 }
  expect coverage(tracker).unbounded - before.unbounded < 100
  expect observe_noise(edit tracker, edit rng, 300, scale: 3.0) >= 246
}

test "the hits of a huge backlog don't leave the ranges too narrow" {
  var tracker = Tracker.new(), rng = random.new(1)
  stall(edit tracker, edit rng, 100_000)
  expect 17_800 <= observe_noise(edit tracker, edit rng, 20_000) <= 18_200
}

test "outcomes that are always late are steered gently" {
  var tracker = Tracker.new(), rng = random.new(1)
  var open = open_many(edit tracker, 999), before = coverage(tracker)
  for time in 0..40_000 {
    if time == 5000 { before = coverage(tracker) }
    open.push(tracker.predict(0.0, horizon: 1).ticket)
    tracker.report(open[time], noise(edit rng))
  }

  expect 31_150 <= coverage(tracker).inside - before.inside <= 31_850
  expect coverage(tracker).unbounded - before.unbounded < 350
}

test "outcomes that are always a thousand late keep a patience of about 110" {
  var tracker = Tracker.new(), rng = random.new(1), open = open_many(edit tracker, 999)
  is_in_order = each(true, false)
  for _ in 0..10_000 {
    open.push(tracker.predict(0.0, horizon: 1).ticket)
    tracker.report(open.remove(if is_in_order { 0 } else { rng.below(1000) }), noise(edit rng))
  }

  expect 70 <= misses_until_unbounded(tracker) <= 150
}

test "a restart keeps the patience that late outcomes have raised" {
  var tracker = Tracker.new(), rng = random.new(1), open = open_many(edit tracker, 999)
  for time in 0..10_000 {
    open.push(tracker.predict(0.0, horizon: 1).ticket)
    tracker.report(open[time], noise(edit rng))
  }

  tracker.restart(1)
  observe_noise(edit tracker, edit rng, 100)
  expect 70 <= misses_until_unbounded(tracker) <= 150

  observe_noise(edit tracker, edit rng, 4000)
  expect misses_until_unbounded(tracker) <= 20
}

// About 12% of this backlog misses above, which leaves that side some 200 misses in debt.
test "a backlog's misses are paid back without the side going unbounded" {
  var tracker = Tracker.new(), rng = random.new(each(1..=3))
  observe_noise(edit tracker, edit rng, 1000)
  for ticket in open_many(edit tracker, 3000) { tracker.report(ticket, noise(edit rng) + 0.9) }

  before = coverage(tracker)
  for _ in 0..8000 { observe(edit tracker, noise(edit rng) + 0.9) }
  expect coverage(tracker).unbounded - before.unbounded < 80
  expect (coverage(tracker).above - 600).abs() <= 10
  expect misses_until_unbounded(tracker) <= 20
}

test "a tracker that the first version saved after a backlog carries on, and recovers" {
  var twins = Twins { trackers: List.filled(2, json.decode<Tracker>(saves.backlog)) }
  open_many(edit twins.trackers[1], 5000)
  expect ranges(twins.trackers[1].predict(0.0, 1)) == "90%: -3 to 3.5"

  var rng = random.new(1)
  for _ in 0..4000 { twins.observe(noise(edit rng)) }

  expect coverage(twins.trackers[0]).unbounded - 19 < 40
  expect misses_until_unbounded(twins.trackers[0]) <= 20
}

type Order = oldest_first | newest_first | shuffled

// What the outcomes are like once a backlog has passed.
type Afterward = on_time | in_pairs | with_stragglers

type BacklogSize = Int where 500 <= it <= 2000

test "whatever the backlog, the steering comes back" (
  seed: u32,
  size: BacklogSize,
  order: Order,
  afterward: Afterward,
) {
  var tracker = Tracker.new(Settings { levels: [0.8] }), rng = random.new(seed)
  observe_noise(edit tracker, edit rng, 500)
  var backlog = open_many(edit tracker, size)
  match order {
    :oldest_first => {}
    :newest_first => backlog.reverse()
    :shuffled => rng.shuffle(edit backlog)
  }

  stragglers = backlog.split_off(size - if afterward == :with_stragglers { 80 } else { 0 })
  for ticket in backlog { tracker.report(ticket, noise(edit rng)) }
  for round in 0..80 {
    for _ in 0..25 {
      if afterward == :in_pairs {
        stall(edit tracker, edit rng, 2)
      } else {
        observe_noise(edit tracker, edit rng, 2)
      }
    }

    if stragglers.get(round) is some(ticket) { tracker.report(ticket, noise(edit rng)) }
  }

  expect misses_until_unbounded(tracker) <= 30
}
