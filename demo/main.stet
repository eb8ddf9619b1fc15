// Wraps a bus timetable's estimates in ranges. Roadworks slow the buses down in the second month,
// and nobody updates the timetable, but the ranges follow.
import conformal { Interval, Prediction, Settings, Tracker }
import random

const route = "route 7"
const trips_per_month = 1000

// The horizon is the number of stops that the bus has left to go.
const horizons = [3, 12]

fn timetable_minutes(stops: Int) -> F64 { 2.0 * F64(stops) }

// Stands in for the real world. A bus can be very late, but it can't be very early.
fn actual_minutes(edit rng: random.Rng, stops: Int, has_roadworks: Bool) -> F64 {
  delay = (0.5 * rng.normal()).exp() * if has_roadworks { 0.6 } else { 0.2 }
  timetable_minutes(stops) * (0.85 + delay)
}

fn describe(interval: Interval) -> Text {
  match (interval.lower, interval.upper) {
    (some(lower), some(upper)) => "{lower.to_fixed(1)} to {upper.to_fixed(1)} min"
    (some(lower), none) => "at least {lower.to_fixed(1)} min"
    (none, some(upper)) => "at most {upper.to_fixed(1)} min"
    (none, none) => "can't say"
  }
}

fn percent(share: F64) -> Text { "{(100.0 * share).to_fixed(1)}%" }

fn print_prediction(prediction: Prediction) {
  ranges = prediction.intervals.map(each => "{percent(F64(each.level))} {describe(each)}")
  stops = prediction.ticket.horizon
  Console.print("  {stops} stops, timetable {prediction.forecast} min: {ranges.join(", ")}")
}

fn print_coverage(tracker: Tracker) {
  for record in tracker.records() {
    for coverage in record.coverage {
      achieved = coverage.achieved() else continue
      aim = "{record.horizon} stops, aiming at {percent(F64(coverage.level))}"
      Console.print("  {aim}: {percent(achieved)}, with {coverage.unbounded} unbounded")
    }
  }
}

fn main() {
  var tracker = Tracker.new(Settings { levels: [0.5, 0.9], window: 200 })
  var rng = random.new(7)
  for (month, has_roadworks) in [
    ("March", false),
    ("April, with roadworks", true),
    ("May", false),
  ] {
    Console.print("The last trip of {month}")
    for trip in 1..=trips_per_month {
      for stops in horizons {
        prediction = tracker.predict(timetable_minutes(stops), horizon: stops, group: route)
        if trip == trips_per_month { print_prediction(prediction) }

        // A real program would keep the ticket until the bus arrives.
        tracker.report(prediction.ticket, actual_minutes(edit rng, stops, has_roadworks))
      }
    }
  }

  Console.print("Coverage achieved")
  print_coverage(tracker)
}
