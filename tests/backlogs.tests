// Outcomes that come late, and predictions whose outcomes never come.
import conformal { Coverage, Ticket, Tracker }
import random
import ./helpers { noise, observe_noise }

fn open_many(edit tracker: Tracker, count: Int) -> ignorable List<Ticket> {
  var tickets = List<Ticket>()
  for _ in 0..count { tickets.push(tracker.predict(0.0, horizon: 1).ticket) }
  tickets
}

// Opens this many predictions, and then reports them in order.
fn stall(edit tracker: Tracker, edit rng: random.Rng, count: Int) {
  for ticket in open_many(edit tracker, count) { tracker.report(ticket, noise(edit rng)) }
}

fn coverage(tracker: Tracker) -> Coverage { tracker.records()[0].coverage[0] }

test "predictions that are withdrawn or never closed change no other's intervals" {
  var plain = Tracker.new(), withdrawing = Tracker.new(), leaking = Tracker.new()
  for ticket in open_many(edit withdrawing, 100_000) { withdrawing.withdraw(ticket) }

  var rng = random.new(1)
  for time in 0..20_000 {
    open_many(edit leaking, 9)
    (first, second, third) =
      (plain.predict(0.0, 1), withdrawing.predict(0.0, 1), leaking.predict(0.0, 1))
    expect second.intervals == first.intervals and third.intervals == first.intervals

    actual = noise(edit rng) + F64(time) / 100.0
    plain.report(first.ticket, actual)
    withdrawing.report(second.ticket, actual)
    leaking.report(third.ticket, actual)
  }

  expect withdrawing.records()[0].most_open == 100_000
}

test "the steering comes back after a backlog, without lurching" {
  var tracker = Tracker.new(), rng = random.new(each(1..=5))
  observe_noise(edit tracker, edit rng, 1000)
  stall(edit tracker, edit rng, 3000)

  before = coverage(tracker)
  for _ in 0..20 { expect observe_noise(edit tracker, edit rng, 500) >= 425 }
  expect coverage(tracker).unbounded - before.unbounded < 100
  expect observe_noise(edit tracker, edit rng, 300, scale: 3.0) >= 246
}

test "the hits of a huge backlog don't leave the ranges too narrow" {
  var tracker = Tracker.new(), rng = random.new(1)
  stall(edit tracker, edit rng, 100_000)
  expect 17_800 <= observe_noise(edit tracker, edit rng, 20_000) <= 18_200
}

test "outcomes that are always late are steered gently" {
  var tracker = Tracker.new(), rng = random.new(1)
  var open = open_many(edit tracker, 999), before = coverage(tracker)
  for time in 0..40_000 {
    if time == 5000 { before = coverage(tracker) }
    open.push(tracker.predict(0.0, horizon: 1).ticket)
    tracker.report(open[time], noise(edit rng))
  }

  expect 31_150 <= coverage(tracker).inside - before.inside <= 31_850
  expect coverage(tracker).unbounded - before.unbounded < 350
}
