// Laws about several calls. This file is only here for its proofs, and users can't import it.
import ./conformal { Finite, Prediction, Ticket, Tracker }
import ./core/basis { Basis }
import ./core/series { interval_is_confined }
import ./core/track { is_supported }

// The arguments of a call to `predict`. They aren't a Basis, since the laws cover those that it
// refuses too.
pub data Request {
  forecast: F64,
  horizon: Int,
  group: Text,
  scale: F64,
  floor: F64?,
  ceiling: F64?,
}

fn predict(edit tracker: Tracker, request: Request) -> Prediction {
  Request { forecast, horizon, group, scale, floor, ceiling } = request
  tracker.predict(forecast, horizon, group, scale, floor, ceiling)
}

pub type Call = predict(Request) | report(Ticket, F64) | withdraw(Ticket) | restart(Int, Text)

fn make(edit tracker: Tracker, call: Call) {
  match call {
    :predict(request) => _ = predict(edit tracker, request)
    :report(ticket, actual) => tracker.report(ticket, actual)
    :withdraw(ticket) => tracker.withdraw(ticket)
    :restart(horizon, group) => tracker.restart(horizon, group)
  }
}

// Whatever else is called, a prediction is judged at most once, and by the intervals that it was
// given. Returns whether that held for this one.
pub fn is_judged_once_as_issued(edit tracker: Tracker, request: Request, calls: [Call]) -> Bool {
  claim result

  prediction = predict(edit tracker, request) catch _ { return true }
  var was_judged = false
  for call in calls {
    invariant tracker.has_issued(prediction.ticket)
    invariant if tracker.open_at(prediction.ticket) is some(kept) {
      not was_judged and identical(kept.intervals, prediction.intervals)
    }

    if call is :report(ticket, actual) and ticket.has_number_of(prediction.ticket) {
      verdicts = tracker.report(ticket, actual) catch _ { continue }
      if was_judged or verdicts != prediction.intervals.map(each => each.judge(actual)) {
        return false
      }

      was_judged = true
    } else {
      make(edit tracker, call) catch _ { continue }
    }
  }

  true
}

// Any tracker at all may be shown a ticket, such as an older save or one with other settings. It
// only takes the ticket for a prediction that has the same forecast, scale, floor, ceiling and
// intervals. Returns whether that held for this one.
pub fn is_never_mistaken(
  edit issuer: Tracker,
  request: Request,
  edit other: Tracker,
  outcome: F64?,
) -> Bool {
  claim result

  prediction = predict(edit issuer, request) catch _ { return true }
  found = other.open_prediction(prediction.ticket)
  if found is some(kept) and kept != prediction { return false }

  if outcome is some(actual) {
    verdicts = other.report(prediction.ticket, actual) catch _ { return true }
    if verdicts != prediction.intervals.map(each => each.judge(actual)) { return false }
  } else {
    other.withdraw(prediction.ticket) catch _ { return true }
  }

  found is not none
}

// If a possible outcome misses a range, it would have missed without the floor and the ceiling too.
// Returns whether that held for this one.
pub fn loses_no_possible_outcome(tracker: Tracker, request: Request, actual: Finite) -> Bool {
  claim result

  if actual < (request.floor else actual) or actual > (request.ceiling else actual) { return true }

  var first = copy tracker, second = copy tracker
  without = Request { ..request, floor: none, ceiling: none }
  confined = predict(edit first, request) catch _ { return true }
  free = predict(edit second, without) catch _ { return false }
  for at, now in confined.intervals {
    if now.contains(actual) { continue }

    was = free.intervals.get(at) else return false
    prove confined.basis().confines(was, now) by {
      if first.series_at(request.horizon, request.group) is some(one)
          and second.series_at(request.horizon, request.group) is some(other) {
        interval_is_confined(one, other, confined.basis(), confined.intervals, free.intervals, at)
      }
    }

    if was.level != now.level or was.contains(actual) { return false }
  }

  true
}

// Whatever is called after a restart, a prediction's limits only come from the errors of those that
// were made since. Returns the last prediction, and the outcomes of those others.
pub fn takes_no_limit_from_before_restart(
  edit tracker: Tracker,
  calls: [Call],
  request: Request,
) -> (Prediction, List<(Basis, Finite)>) {
  claim if succeeds {
    (last, outcomes) = result
    tracker.series_at(request.horizon, request.group) is some(found)
      and found.errors.are_from(outcomes)
      and every each in last.intervals { is_supported(each, found.errors, last.basis()) }
  }

  issued_before = tracker.record(request.horizon, request.group)?.issued else 0
  tracker.restart(request.horizon, request.group)

  var new_outcomes = List<(Basis, Finite)>()
  for call in calls {
    invariant has_only_learned(tracker, request, issued_before, new_outcomes)

    make_and_note(edit tracker, call, request, issued_before, edit new_outcomes)
  }

  (predict(edit tracker, request), new_outcomes)
}

// Makes a call. If it reports the outcome of a prediction that's in the request's horizon and
// group, and isn't one of those that were issued before, this adds that to the outcomes.
fn make_and_note(
  edit tracker: Tracker,
  call: Call,
  request: Request,
  issued_before: Int,
  edit outcomes: List<(Basis, Finite)>,
) {
  proved require has_only_learned(tracker, request, issued_before, outcomes)
  claim has_only_learned(tracker, request, issued_before, outcomes)

  if call is :report(ticket, actual) {
    given = tracker.find_open(ticket)?.basis()
    tracker.report(ticket, actual) catch _ { return }
    if ticket.horizon == request.horizon
        and ticket.group == request.group
        and ticket.number >= issued_before {
      outcomes.push((given else panic("it was reported"), actual))
    }
  } else {
    make(edit tracker, call) catch _ { return }
  }
}

// The request's horizon and group only holds errors of these outcomes, and won't keep that of any
// prediction that was issued before.
spec fn has_only_learned(
  tracker: Tracker,
  request: Request,
  issued_before: Int,
  outcomes: [(Basis, Finite)],
) -> Bool {
  tracker.series_at(request.horizon, request.group) is some(found)
    and found.restarted_at() >= issued_before
    and found.errors.are_from(outcomes)
}
