// A range widens after misses, however late they come.
import conformal { Interval, Settings, Tracker }
import ./helpers { observe, open_many, scattered }

// Makes a prediction, and withdraws it.
fn peek(edit tracker: Tracker) -> List<Interval> {
  prediction = tracker.predict(0.0, horizon: 1)
  tracker.withdraw(prediction.ticket)
  prediction.intervals
}

fn upper(interval: Interval) -> F64 { interval.upper else F64.infinity() }

test "the upper limit never falls while late outcomes keep missing it" {
  var tracker = Tracker.new(Settings { levels: [0.5] })

  // The lag can rise faster if there has been a backlog before.
  for time, ticket in open_many(edit tracker, each(0, 1000)) {
    tracker.report(ticket, scattered(time))
  }

  for time in 0..500 { observe(edit tracker, scattered(time)) }
  waiting = open_many(edit tracker, 1000)
  for time in 0..3000 { observe(edit tracker, scattered(time)) }

  for ticket in waiting {
    before = peek(edit tracker)[0]
    expect tracker.report(ticket, 1000.0) == [:above]
    expect upper(peek(edit tracker)[0]) >= upper(before)
  }
}
