// A range widens after misses, however late they come.
import conformal { Interval, Settings, Tracker }
import random
import ./helpers { noise, observe, observe_noise, open_many, peek, scattered }

fn lower(interval: Interval) -> F64 { interval.lower else -F64.infinity() }

fn upper(interval: Interval) -> F64 { interval.upper else F64.infinity() }

test "the upper limit never falls while late outcomes keep missing it" {
  var tracker = Tracker.new(Settings { levels: [0.5] })

  // The lag can rise faster if there has been a backlog before.
  for time, ticket in open_many(edit tracker, each(0, 1000)) {
    tracker.report(ticket, scattered(time))
  }

  for time in 0..500 { observe(edit tracker, scattered(time)) }
  waiting = open_many(edit tracker, 1000)
  for time in 0..3000 { observe(edit tracker, scattered(time)) }

  for ticket in waiting {
    before = peek(edit tracker).intervals[0]
    expect tracker.report(ticket, 1000.0) == [:above]
    expect upper(peek(edit tracker).intervals[0]) >= upper(before)
  }
}

type Backlog = Int where 1 <= it <= 300
type Wait = Int where 0 <= it <= 600
type SmallPatience = Int where 1 <= it <= 10

// This looks only at the limits. Each miss is the most extreme error yet, so keeping that error
// can't tighten its side either. The patience rises with the late outcomes, and falls in the waits.
test "however late a miss is, that side's next limit is no tighter at any level" (
  seed: u32,
  patience: SmallPatience,
  stalls: [(Backlog, Wait); 4],
) {
  var tracker = Tracker.new(Settings { levels: [0.2, 0.5, 0.9], window: 100, patience })
  var rng = random.new(seed), extreme = 100.0
  observe_noise(edit tracker, edit rng, 100)
  for (size, wait) in stalls {
    var waiting = open_many(edit tracker, size)
    observe_noise(edit tracker, edit rng, wait)
    rng.shuffle(edit waiting)

    (miss_chance, above_chance) = (rng.float(), rng.float())
    for ticket in waiting {
      if not rng.chance(miss_chance) {
        tracker.report(ticket, noise(edit rng))
        continue
      }

      extreme += 1.0
      before = peek(edit tracker).intervals
      verdicts = tracker.report(ticket, if rng.chance(above_chance) { extreme } else { -extreme })
      for at, now in peek(edit tracker).intervals {
        if verdicts[at] == :below { expect lower(now) <= lower(before[at]) }
        if verdicts[at] == :above { expect upper(now) >= upper(before[at]) }
      }
    }
  }
}
