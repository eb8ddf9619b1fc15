// Drives several trackers with the same calls, and expects the same intervals from them all.
import conformal { Ticket, Tracker, Verdict }
import ./helpers { Format, reloaded }

pub data Twins { trackers: List<Tracker>, forecast: F64 = 0.0 }

// Makes a prediction in each, which has to get the same intervals, and returns their tickets.
pub fn Twins.predict(edit self) -> List<Ticket> {
  predictions = List.filled_by(@trackers.size, at => @trackers[at].predict(@forecast, horizon: 1))
  for prediction in predictions { expect prediction.intervals == predictions[0].intervals }
  predictions.map(prediction => prediction.ticket)
}

// Returns the lowest level's verdict.
pub fn Twins.report(edit self, tickets: [Ticket], actual: F64) -> ignorable Verdict {
  List.filled_by(tickets.size, at => @trackers[at].report(tickets[at], actual))[0][0]
}

pub fn Twins.observe(edit self, actual: F64) -> ignorable Verdict { @report(@predict(), actual) }

// With no format, they aren't saved.
pub fn Twins.reload(edit self, format: Format?) {
  if format is some(chosen) {
    @trackers = @trackers.map(tracker => reloaded(tracker, chosen))
  }
}
