// Laws about several calls. This file is only here for its proofs, and users can't import it.
import ./conformal { Ticket, Tracker }

pub type Call = predict(F64, Int, Text) | report(Ticket, F64) | withdraw(Ticket)

fn make(edit tracker: Tracker, call: Call) {
  match call {
    :predict(forecast, horizon, group) => _ = tracker.predict(forecast, horizon, group)
    :report(ticket, actual) => tracker.report(ticket, actual)
    :withdraw(ticket) => tracker.withdraw(ticket)
  }
}

// Whatever else is called, a prediction is judged at most once, and by the intervals that it was
// given. Returns whether that held for this one.
pub fn is_judged_once_as_issued(
  edit tracker: Tracker,
  forecast: F64,
  horizon: Int,
  group: Str,
  calls: [Call],
) -> Bool {
  claim result

  prediction = tracker.predict(forecast, horizon, group) catch _ { return true }
  var was_judged = false
  for call in calls {
    invariant tracker.has_issued(prediction.ticket)
    invariant if tracker.issued_for(prediction.ticket) is some(kept) {
      not was_judged and identical(kept.intervals, prediction.intervals)
    }

    if call is :report(ticket, actual) and ticket == prediction.ticket {
      verdicts = tracker.report(ticket, actual) catch _ { continue }
      if was_judged or verdicts != prediction.intervals.map(each => each.judge(actual)) {
        return false
      }

      was_judged = true
    } else {
      make(edit tracker, call) catch _ { continue }
    }
  }

  true
}
