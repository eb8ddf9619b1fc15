// Predictions that are withdrawn or never closed make no difference to the others.
import conformal { Settings, Ticket, Tracker }
import random
import ./helpers { Format, misses_until_unbounded, noise, open_many, scattered }
import ./twins { Twins }

// A new tracker that has made this many predictions, and withdrawn them all.
fn after_withdrawing(count: Int) -> Tracker {
  var tracker = Tracker.new()
  for ticket in open_many(edit tracker, count) { tracker.withdraw(ticket) }
  tracker
}

test "predictions that are withdrawn or never closed change no other's intervals" {
  var twins = Twins { trackers: [Tracker.new(), after_withdrawing(100_000), Tracker.new()] }
  var rng = random.new(1)
  for time in 0..20_000 {
    open_many(edit twins.trackers[2], 9)
    twins.observe(noise(edit rng) + F64(time) / 100.0)
  }

  expect twins.trackers[1].records()[0].most_open == 100_000
}

test "one very late outcome doesn't make withdrawn predictions count" {
  var twins = Twins { trackers: [Tracker.new(), after_withdrawing(5000)] }, rng = random.new(1)
  waiting = twins.predict()
  for _ in 0..5000 { twins.observe(noise(edit rng)) }

  twins.report(waiting, 0.0)
  expect misses_until_unbounded(twins.trackers[1]) == misses_until_unbounded(twins.trackers[0])
}

test "they don't slow the steering when other outcomes come late, long afterward" {
  var leaking = Tracker.new()
  open_many(edit leaking, 10_000)

  format: Format? = each(none, :as_json, :as_bytes)
  var twins = Twins { trackers: [Tracker.new(), after_withdrawing(10_000), leaking] }
  twins.reload(format)
  for time in 0..1000 { twins.observe(scattered(time)) }

  twins.reload(format)
  waiting = List.filled_by(100, _ => twins.predict())
  for time in 0..10_000 { twins.observe(scattered(time)) }

  twins.reload(format)
  for time, tickets in waiting { twins.report(tickets, scattered(time)) }

  twins.reload(format)
  verdicts = List.filled_by(300, time => twins.observe(3.0 * scattered(time) - 500.0))
  expect verdicts.count(verdict => verdict == :inside) >= 235
}

test "nor when some are left open each day, and some outcomes wait for its end" {
  var twins = Twins { trackers: [Tracker.new(), Tracker.new()] }, rng = random.new(1)
  for day in 0..60 {
    deviation = if day % 2 == 0 { 1.0 } else { 3.0 }
    open_many(edit twins.trackers[1], 100)

    var waiting = List<List<Ticket>>()
    for trip in 0..2000 {
      if trip % 20 == 0 {
        waiting.push(twins.predict())
      } else {
        twins.observe(deviation * rng.normal())
      }
    }

    for tickets in waiting { twins.report(tickets, deviation * rng.normal()) }
  }
}

type Burst = Int where 1 <= it <= 120
type Pick = oldest | newest | any_one

fn Pick.among(self, count: Int, edit rng: random.Rng) -> Int {
  match self {
    :oldest => 0
    :newest => count - 1
    :any_one => rng.below(count)
  }
}

type Step =
  | observe(Burst)
  | leave_waiting(Burst)
  | report_waiting(Burst, Pick)
  | abandon(Burst)
  | withdraw_abandoned(Burst)
  | restart
  | reload(Format?)

type SmallWindow = Int where 5 <= it <= 60
type SmallPatience = Int where 1 <= it <= 10

// The second tracker gets the first one's calls, and abandons others in between.
test "whenever they're made, and however late the outcomes come, no interval changes" (
  seed: u32,
  window: SmallWindow,
  patience: SmallPatience,
  steps: [Step; 16],
) {
  settings = Settings { levels: [0.2, 0.5, 0.9], window, patience }
  var twins = Twins { trackers: [Tracker.new(settings), Tracker.new(settings)] }
  var rng = random.new(seed), abandoned = List<Ticket>()
  var waiting: List<List<Ticket>> = [twins.predict()]
  for step in steps {
    match step {
      :observe(count) => for _ in 0..5 * count { twins.observe(noise(edit rng)) }
      :leave_waiting(count) => for _ in 0..count { waiting.push(twins.predict()) }
      :report_waiting(count, pick) => for _ in 0..min(count, waiting.size) {
        twins.report(waiting.remove(pick.among(waiting.size, edit rng)), noise(edit rng))
        twins.observe(noise(edit rng))
      }
      :abandon(count) => abandoned.append(open_many(edit twins.trackers[1], 5 * count))
      :withdraw_abandoned(count) => for _ in 0..min(5 * count, abandoned.size) {
        twins.trackers[1].withdraw(abandoned.swap_remove(rng.below(abandoned.size)))
      }
      :restart => for edit tracker in twins.trackers { tracker.restart(1) }
      :reload(format) => twins.reload(format)
    }
  }

  for tickets in waiting { twins.report(tickets, noise(edit rng)) }
  for _ in 0..50 { twins.observe(noise(edit rng)) }
}
