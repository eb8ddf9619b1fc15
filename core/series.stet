// The predictions for one horizon and group, from when they're issued until they're judged.
import bytes { Bytes }
import json { Json }
import ./errors { Errors, Window }
import ./interval { Finite, Interval, Level, Verdict }
import ./steering { Side, are_enough, one_miss, patience_at, raised_patience }
import ./track { Coverage, Track, counts_once, is_possible, is_supported }

// Levels from the lowest to the highest, with none repeated.
pub type Levels = List<Level>
  where every i in 0..it.size {
    every j in 0..i { it[j] < it[i] }
  }

// What was issued for a prediction that's waiting for its outcome.
pub data Issued { forecast: Finite, intervals: List<Interval> }

pub type Series {
  pub readonly window: Window,
  pub readonly patience: Int,
  pub readonly errors: Errors,
  pub readonly tracks: List<Track>,

  // Predictions are numbered from 0, and a number is never used again.
  pub readonly issued: Size = 0,
  pub readonly withdrawn: Size = 0,
  pub readonly open: Map<Int, Issued> = Map(),

  // The most predictions that have been open at once.
  pub readonly most_open: Size = 0,
} where patience >= 1
  claim every number, _ in @open { 0 <= number < @issued }

  // A reader tests every claim, so these keep a saved copy from bringing in a bad interval.
  // allow(slow-guard): it looks at each interval once.
  claim every _, prediction in @open { has_levels_of(prediction.intervals, @tracks) }

  // allow(slow-guard): it only compares each prediction's levels, and a caller chooses just a few.
  claim every _, prediction in @open { are_nested(prediction.intervals) }
  claim every _, prediction in @open {
    every interval in prediction.intervals { is_possible(interval, @errors.size()) }
  }

  // allow(slow-guard): it only compares the levels, and a caller chooses just a few.
  claim every i in 0..@tracks.size {
    every j in 0..i { @tracks[j].level < @tracks[i].level }
  }

  // Every prediction is open, or withdrawn, or counted once at each level.
  claim every track in @tracks {
    @issued == @open.size + @withdrawn + track.hits + track.lower.misses + track.upper.misses
  }

  // There's an error for each outcome, as far as the window has room.
  claim @errors.size() == min(@issued - @open.size - @withdrawn, @window)
  claim @errors.are_exact()

  // A level that has never had enough errors has never had a limit to miss.
  claim every track in @tracks {
    are_enough(@errors.size(), track.level)
      or (track.lower.misses == 0 and track.upper.misses == 0 and track.unbounded == track.hits)
  }

  // A higher level never has more misses than a lower one, or fewer unbounded intervals.
  claim every at in 1..@tracks.size {
    @tracks[at].lower.misses <= @tracks[at - 1].lower.misses
      and @tracks[at].upper.misses <= @tracks[at - 1].upper.misses
      and @tracks[at].unbounded >= @tracks[at - 1].unbounded
  }

  claim @open.size <= @most_open <= @issued
  claim every pub method { @most_open == max(old @most_open, @open.size) }

  // Even if every open prediction that has a limit goes on to miss it, no side gets far into debt.
  // allow(slow-guard): it looks at each interval once for each side.
  claim every at, track in @tracks {
    @can_afford(track.lower, @open.count((_, prediction) => has_lower(prediction, at)))
      and @can_afford(track.upper, @open.count((_, prediction) => has_upper(prediction, at)))
  }

pub Series is Json, Bytes

pub fn Series.new(levels: Levels, window: Window, patience: Int) -> Series {
  require patience >= 1
  claim result.issued == 0 and result.most_open == 0 and result.levels() == levels

  Series { window, patience, errors: Errors.new(), tracks: levels.map(level => Track.new(level)) }
}

// Returns an interval for each level. Levels are steered separately, so a lower one can choose a
// wider limit than a higher one does. The higher one then gives way, since widening can't add a
// miss.
pub fn Series.intervals(self, forecast: Finite) -> List<Interval> {
  claim result.size == @tracks.size
  claim every i, interval in result { interval.level == @tracks[i].level }
  claim are_nested(result)
  claim every interval in result { is_supported(interval, @errors, forecast) }
  claim @chooses(result, forecast, @most_open)
  claim every i, interval in result { @may_issue(@tracks[i], interval) }

  var intervals = List<Interval>()
  for at, track in @tracks {
    invariant intervals.size == at and are_nested(intervals)
    invariant every i, interval in intervals { interval.level == @tracks[i].level }
    invariant every interval in intervals { is_supported(interval, @errors, forecast) }

    own = track.propose(@errors, forecast, patience_at(track.level, @patience, @most_open))
    intervals.push(if intervals.last() is some(inner) { own.widened_around(inner) } else { own })
  }

  intervals
}

// Each interval is its level's own choice, widened just enough to enclose the one before it.
pub spec fn Series.chooses(self, intervals: [Interval], forecast: Finite, most_open: Size) -> Bool {
  intervals.size <= @tracks.size and every at, interval in intervals {
    track = @tracks[at]
    own = track.choice(@errors, forecast, raised_patience(track.level, @patience, most_open))
    interval.just_encloses(own, if at == 0 { own } else { intervals[at - 1] })
  }
}

pub spec fn are_nested(intervals: [Interval]) -> Bool {
  every i in 0..intervals.size {
    every j in 0..i {
      intervals[j].level < intervals[i].level and intervals[i].encloses(intervals[j])
    }
  }
}

spec fn has_levels_of(intervals: [Interval], tracks: [Track]) -> Bool {
  intervals.size == tracks.size and every at, track in tracks { intervals[at].level == track.level }
}

// Opens a prediction, and returns its number and its intervals.
pub fn Series.issue(edit self, forecast: Finite) -> (Int, List<Interval>) {
  claim result.0 == old @issued and @issued == old @issued + 1
  claim @open.get(result.0) is some(kept)
    and identical(kept, Issued { forecast, intervals: result.1 })
  claim @keeps_others_open(old self, result.0)
  claim @has_learned_nothing(old self) and are_nested(result.1)
  claim @chooses(result.1, forecast, old @most_open)
  claim result.1.map(interval => interval.level) == @levels()
  claim every interval in result.1 { is_supported(interval, @errors, forecast) }

  number = @issued
  intervals = @intervals(forecast)
  @open[number] = Issued { forecast, intervals }
  @issued += 1
  @most_open = max(@most_open, @open.size)
  (number, intervals)
}

// Closes a prediction, and returns a verdict for each level. Returns none if it isn't open.
pub fn Series.judge(edit self, number: Int, actual: Finite) -> List<Verdict>? {
  claim (result is not none) == (old @open).has(number)
  claim if result is none { identical(self, old self) }
  claim not @open.has(number) and @keeps_others_open(old self, number) and @issued == old @issued
  claim @levels() == (old self).levels()
  claim if result is some(verdicts) and (old @open).get(number) is some(prediction) {
    verdicts.size == prediction.intervals.size and every at, interval in prediction.intervals {
      verdicts[at] == interval.judge(actual)
        and counts_once((old @tracks)[at].coverage(), @tracks[at].coverage(), interval, actual)
    }
  }

  claim if (old @open).get(number) is some(prediction) {
    every at, interval in prediction.intervals { @has_steered(old self, at, interval, actual) }
  }

  claim if (old @open).get(number) is some(prediction) {
    @errors.has_added(old @errors, prediction.forecast, actual, @window)
  }

  prediction = try @open.swap_remove(number)
  var verdicts = List<Verdict>()
  for at, interval in prediction.intervals {
    invariant verdicts.size == at and @tracks.size == old @tracks.size
    invariant every i in at..@tracks.size { identical(@tracks[i], (old @tracks)[i]) }
    invariant every i in 0..at {
      verdicts[i] == prediction.intervals[i].judge(actual)
        and counts_once(
          (old @tracks)[i].coverage(),
          @tracks[i].coverage(),
          prediction.intervals[i],
          actual,
        )
    }

    invariant every i, verdict in verdicts {
      patience = raised_patience(@tracks[i].level, @patience, @most_open)
      @tracks[i].has_steered((old @tracks)[i], prediction.intervals[i], verdict, patience)
        and @tracks[i].has_moved_ranks((old @tracks)[i], verdict, patience)
        and @tracks[i].has_saved_up_nothing((old @tracks)[i], verdict, patience)
        and @tracks[i].has_saved_no_point_hit((old @tracks)[i], prediction.intervals[i], actual)
    }

    patience = patience_at(@tracks[at].level, @patience, @most_open)
    verdicts.push(@tracks[at].record(interval, actual, patience))
  }

  @errors.add(prediction.forecast, actual, @window)
  verdicts
}

// Closes a prediction without judging it. Returns false if it isn't open.
pub fn Series.withdraw(edit self, number: Int) -> Bool {
  claim result == (old @open).has(number)
  claim if not result { identical(self, old self) }
  claim not @open.has(number) and @keeps_others_open(old self, number) and @issued == old @issued
  claim @has_learned_nothing(old self)

  if @open.swap_remove(number) is none { return false }
  @withdrawn += 1
  true
}

pub fn Series.coverage(self) -> List<Coverage> { @tracks.map(track => track.coverage()) }

pub spec fn Series.levels(self) -> [Level] { @tracks.map(track => track.level) }

// Apart from this number, the same predictions are open as before, with the same intervals.
pub spec fn Series.keeps_others_open(self, before: Series, number: Int) -> Bool {
  every other: Int {
    other == number or identical(@open.get(other), before.open.get(other))
  }
}

// The level at this position has steered by its verdict, with the patience that it had before.
pub spec fn Series.has_steered(
  self,
  before: Series,
  at: Int,
  issued: Interval,
  actual: Finite,
) -> Bool {
  verdict = issued.judge(actual)
  was = before.tracks.get(at) else return false
  now = @tracks.get(at) else return false
  patience = raised_patience(was.level, before.patience, before.most_open)
  @most_open == before.most_open
    and now.has_steered(was, issued, verdict, patience)
    and now.has_moved_ranks(was, verdict, patience)
    and now.has_saved_up_nothing(was, verdict, patience)
    and now.has_saved_no_point_hit(was, issued, actual)
}

// The errors, the steering and the coverage are all as they were, and so is each level's patience.
pub spec fn Series.has_learned_nothing(self, before: Series) -> Bool {
  identical(@errors, before.errors)
    and identical(@tracks, before.tracks)
    and every track in @tracks { @patience_of(track) == before.patience_of(track) }
}

spec fn Series.patience_of(self, track: Track) -> Int {
  raised_patience(track.level, @patience, @most_open)
}

// How far the misses on one side can run ahead of its allowance.
pub spec fn Series.leeway(self) -> Int { @patience + 2 * @most_open }

spec fn Series.can_afford(self, side: Side, misses: Int) -> Bool {
  side.balance - misses * one_miss >= -@leeway() * one_miss
}

// A side only has a limit if it could afford to miss on every open prediction.
spec fn Series.may_issue(self, track: Track, interval: Interval) -> Bool {
  (interval.lower is none or @can_afford(track.lower, @most_open))
    and (interval.upper is none or @can_afford(track.upper, @most_open))
}

spec fn has_lower(prediction: Issued, at: Int) -> Bool {
  prediction.intervals.get(at) is some(interval) and interval.lower is not none
}

spec fn has_upper(prediction: Issued, at: Int) -> Bool {
  prediction.intervals.get(at) is some(interval) and interval.upper is not none
}
