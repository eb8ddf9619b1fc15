// Checks that the time to load a tracker goes by its size, and not by how many levels it has.
import bytes
import conformal { Fraction, Level, Settings, Tracker }

const open_intervals = 300_000

// The best of three, so that a busy machine's pauses don't count.
fn load_time(level_count: Int) -> Duration {
  levels = List.filled_by(level_count, at => Level(Fraction.units(1000 * (at + 1))))
  var tracker = Tracker.new(Settings { levels })
  for _ in 0..open_intervals / level_count { _ = tracker.predict(0.0, horizon: 1) }
  saved = bytes.encode(tracker)

  var best: Duration = forever
  for _ in 0..3 {
    start = Clock.monotonic()
    _ = bytes.try_decode<Tracker>(saved) else panic("a saved tracker loads")
    best = min(best, Clock.monotonic() - start)
  }

  best
}

fn main() -> u8 {
  few = load_time(3)
  many = load_time(199)
  Console.print("{open_intervals} open intervals load in {few} with 3 levels, and {many} with 199")
  if many <= few * 4 { 0 } else { 1 }
}
