// Predictions that are withdrawn or never closed make no difference to the others.
import bytes
import conformal { Ticket, Tracker, Verdict }
import json
import random
import ./helpers { open_many, scattered }

// Trackers that differ only in the predictions that they've abandoned.
data Twins { trackers: List<Tracker> }

// Makes a prediction in each, which has to get the same intervals, and returns their tickets.
fn Twins.predict(edit self) -> List<Ticket> {
  predictions = List.filled_by(@trackers.size, at => @trackers[at].predict(0.0, horizon: 1))
  for prediction in predictions { expect prediction.intervals == predictions[0].intervals }
  predictions.map(prediction => prediction.ticket)
}

// Returns the lowest level's verdict.
fn Twins.report(edit self, tickets: [Ticket], actual: F64) -> ignorable Verdict {
  List.filled_by(tickets.size, at => @trackers[at].report(tickets[at], actual))[0][0]
}

fn Twins.observe(edit self, actual: F64) -> ignorable Verdict { @report(@predict(), actual) }

type Saving = unsaved | as_json | as_bytes

fn Twins.reload(edit self, saving: Saving) {
  @trackers = @trackers.map(tracker => match saving {
    :unsaved => tracker
    :as_json => json.decode<Tracker>(json.encode(tracker))
    :as_bytes => bytes.try_decode<Tracker>(bytes.encode(tracker)) else panic("it loads")
  })
}

test "they don't slow the steering when other outcomes come late, long afterward" {
  var withdrawing = Tracker.new(), leaking = Tracker.new()
  for ticket in open_many(edit withdrawing, 10_000) { withdrawing.withdraw(ticket) }
  open_many(edit leaking, 10_000)

  saving = each(Saving.all)
  var twins = Twins { trackers: [Tracker.new(), withdrawing, leaking] }
  twins.reload(saving)
  for time in 0..1000 { twins.observe(scattered(time)) }

  twins.reload(saving)
  waiting = List.filled_by(100, _ => twins.predict())
  for time in 0..10_000 { twins.observe(scattered(time)) }

  twins.reload(saving)
  for time, tickets in waiting { twins.report(tickets, scattered(time)) }

  twins.reload(saving)
  verdicts = List.filled_by(300, time => twins.observe(3.0 * scattered(time) - 500.0))
  expect verdicts.count(verdict => verdict == :inside) >= 235
}

test "nor when some are left open each day, and some outcomes wait for its end" {
  var twins = Twins { trackers: [Tracker.new(), Tracker.new()] }, rng = random.new(1)
  for day in 0..60 {
    deviation = if day % 2 == 0 { 1.0 } else { 3.0 }
    open_many(edit twins.trackers[1], 100)

    var waiting = List<List<Ticket>>()
    for trip in 0..2000 {
      if trip % 20 == 0 {
        waiting.push(twins.predict())
      } else {
        twins.observe(deviation * rng.normal())
      }
    }

    for tickets in waiting { twins.report(tickets, deviation * rng.normal()) }
  }
}
