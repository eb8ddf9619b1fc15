// The predictions for one horizon and group, from when they're issued until they're judged.
import bytes { Bytes }
import json { Json }
import ./basis { Basis, Scale, leave_room, stays_within }
import ./errors { Errors, Window }
import ./interval { Finite, Interval, Level, Verdict }
import ./lateness { Crowd, Lateness }
import ./older_saves
import ./outcome { Outcome }
import ./steering { Side, allowance, are_enough, one_miss, raised_patience }
import ./track { Coverage, Occasion, Track, choice_is_confined, is_possible, is_supported }

// Levels from the lowest to the highest, with none repeated.
pub type Levels = List<Level>
  where every i in 0..it.size {
    every j in 0..i { it[j] < it[i] }
  }

// What was issued for a prediction that's waiting for its outcome. Saves have the fields of its
// Basis side by side with the others, so it's held that way too. `new` and `basis` convert.
pub data Issued {
  forecast: Finite,
  intervals: List<Interval>,

  // How many outcomes had been judged by then. Only an older save leaves this out.
  judged_before: Size? = none,
  scale: Scale = 1.0,
  floor: Finite? = none,
  ceiling: Finite? = none,
} where leave_room(floor, ceiling)

pub Issued is Json { omits_defaults = true }

fn Issued.new(basis: Basis, take intervals: List<Interval>, judged_before: Size) -> Issued {
  Basis { forecast, scale, floor, ceiling } = basis
  Issued { forecast, intervals, judged_before, scale, floor, ceiling }
}

pub fn Issued.basis(self) -> Basis {
  Basis { forecast: @forecast, scale: @scale, floor: @floor, ceiling: @ceiling }
}

// How many other outcomes were reported while it was open, if its own comes after `judged` of them.
fn Issued.late_by(self, judged: Size) -> Int? { judged - try @judged_before }

data Restart {
  // How many predictions were made before it.
  issued: Size,

  // How many of those have been judged, before it or since. None of their errors is held.
  forgotten: Size,
}

// Returns whether the prediction with this number was made before the restart, if there has been
// one. If so, its outcome is counted as forgotten.
fn count_if_before(edit last_restart: Restart?, number: Int) -> Bool {
  if edit last_restart is some(restart) and number < restart.issued {
    restart.forgotten += 1
    return true
  }

  false
}

pub type Series {
  pub readonly window: Window,
  pub readonly patience: Int,
  pub readonly errors: Errors,
  pub readonly tracks: List<Track>,

  // Predictions are numbered from 0, and a number is never used again.
  pub readonly issued: Size = 0,
  pub readonly withdrawn: Size = 0,
  pub readonly open: Map<Int, Issued> = Map(),

  // The most predictions that have been open at once.
  pub readonly most_open: Size = 0,

  // Every series starts with one. Only an older save has none.
  lateness: Lateness? = none,
  last_restart: Restart? = none,
} where patience >= 1
  claim every number, _ in @open { 0 <= number < @issued }

  // A reader tests every claim, so these keep a saved copy from bringing in a bad interval.
  // allow(slow-guard): it looks at each interval once.
  claim every _, prediction in @open { has_levels_of(prediction.intervals, @tracks) }

  // allow(slow-guard): it only compares each prediction's levels, and a caller chooses just a few.
  claim every _, prediction in @open { are_nested(prediction.intervals) }
  claim every number, prediction in @open {
    every interval in prediction.intervals { is_possible(interval, @most_errors_for(number)) }
  }

  claim every _, prediction in @open {
    every interval in prediction.intervals {
      stays_within(interval, prediction.floor, prediction.ceiling)
    }
  }

  // allow(slow-guard): it only compares the levels, and a caller chooses just a few.
  claim every i in 0..@tracks.size {
    every j in 0..i { @tracks[j].level < @tracks[i].level }
  }

  // Every prediction is open, or withdrawn, or counted once at each level.
  claim every track in @tracks {
    @issued == @open.size + @withdrawn + track.hits + track.lower.misses + track.upper.misses
  }

  // The predictions that are judged or open fit on their own sides of the last restart.
  claim @restarted_at() <= @issued
  claim 0 <= @restarted_at() - @forgotten() - @open_from_before_restart() <= @withdrawn
  claim every pub method except [restart] { @restarted_at() == (old self).restarted_at() }

  // No hit is still saved up from before it.
  // allow(slow-guard): it looks at each open prediction once for each level.
  claim every track in @tracks {
    max(track.lower.balance, track.upper.balance)
      <= @most_outcomes_since_restart() * allowance(track.level)
  }

  // There's an error for each outcome that isn't forgotten, as far as the window has room.
  claim @errors.size() == min(@learned_from(), @window)
  claim @errors.are_exact()

  // A level had no limit to miss while its errors were too few.
  claim every track in @tracks {
    @outcomes_without_limits(track.level) <= min(track.hits, track.unbounded)
  }

  // A higher level never has more misses than a lower one, or fewer unbounded intervals.
  claim every at in 1..@tracks.size {
    @tracks[at].lower.misses <= @tracks[at - 1].lower.misses
      and @tracks[at].upper.misses <= @tracks[at - 1].upper.misses
      and @tracks[at].unbounded >= @tracks[at - 1].unbounded
  }

  claim @open.size <= @most_open <= @issued
  claim every pub method { @most_open == max(old @most_open, @open.size) }

  // Nothing has been later than the counts allow, or has raised a patience by more than they do.
  claim every _, prediction in @open {
    (prediction.judged_before else 0) <= @issued - @open.size - @withdrawn
  }

  claim if @lateness is some(lateness) {
    lateness.lag_limit() <= @most_open and lateness.round_start <= @issued - @open.size - @withdrawn
  }

  // A crowd was open all at once, along with the predictions that are still to join it.
  claim if @lateness?.crowd is some(crowd) {
    crowd.start < @issued - @open.size - @withdrawn
      and crowd.size + @still_to_join(crowd) <= @most_open
  }

  claim every track in @tracks { track.last_patience <= @patience + @most_open }

  // Even if every open prediction that has a limit goes on to miss it, no side gets far into debt.
  // allow(slow-guard): it looks at each interval once for each side.
  claim every at, track in @tracks {
    @can_afford(track.lower, @open.count((_, prediction) => has_lower(prediction, at)))
      and @can_afford(track.upper, @open.count((_, prediction) => has_upper(prediction, at)))
  }

pub Series is Json, Bytes

pub fn Series.new(levels: Levels, window: Window, patience: Int) -> Series {
  require patience >= 1
  claim result.issued == 0 and result.most_open == 0 and result.levels() == levels

  Series {
    window,
    patience,
    errors: Errors.new(),
    tracks: levels.map(level => Track.new(level)),
    lateness: Lateness.new(lag: 0, judged: 0),
  }
}

pub fn Series.judged(self) -> Size { @issued - @open.size - @withdrawn }

pub fn Series.lateness_or_assumed(self) -> Lateness {
  @lateness else older_saves.assumed_lateness(@most_open, @judged())
}

// Gives an older save the lateness that's assumed for it, which then no longer follows `most_open`.
fn Series.fill_in_lateness(edit self) {
  if @lateness is none { @lateness = @lateness_or_assumed() }
}

// The patience that a level steers with, while its series has this lag.
fn patience_in_use(track: Track, chosen: Int, lag: Size) -> Int {
  require chosen >= 1
  claim result == expected_patience(track, chosen, lag)

  older_saves.assumed_patience(track, chosen, lag) else track.patience(chosen)
}

// Returns an interval for each level. Levels are steered separately, so a lower one can choose a
// wider limit than a higher one does. The higher one then gives way, since widening can't add a
// miss.
pub fn Series.intervals(self, basis: Basis) -> List<Interval> {
  claim result.size == @tracks.size
  claim every i, interval in result { interval.level == @tracks[i].level }
  claim are_nested(result)
  claim every interval in result { is_supported(interval, @errors, basis) }
  claim @would_issue(result, basis)
  claim every i, interval in result { @may_issue(@tracks[i], interval) }

  lag = @lateness_or_assumed().lag
  var intervals = List<Interval>()
  for at, track in @tracks {
    invariant intervals.size == at and are_nested(intervals)
    invariant every i, interval in intervals { interval.level == @tracks[i].level }
    invariant every interval in intervals { is_supported(interval, @errors, basis) }

    own = track.propose(@errors, basis, patience_in_use(track, @patience, lag))
    intervals.push(if intervals.last() is some(inner) { own.widened_around(inner) } else { own })
  }

  intervals
}

// Each interval is its level's own choice, widened just enough to enclose the one before it.
pub spec fn Series.would_issue(self, intervals: [Interval], basis: Basis) -> Bool {
  intervals.size <= @tracks.size and every at, interval in intervals {
    track = @tracks[at]
    own = track.choice(@errors, basis, @patience_of(track))
    interval.just_encloses(own, if at == 0 { own } else { intervals[at - 1] })
  }
}

// Each level is confined before it's widened, which comes to the same as confining it afterward.
// The two series are alike but for their open predictions.
pub proof fn interval_is_confined(
  first: Series,
  second: Series,
  basis: Basis,
  confined: [Interval],
  free: [Interval],
  at: Size,
) {
  require first.has_learned_nothing(second), at < confined.size, at < free.size
  require first.would_issue(confined, basis), second.would_issue(free, basis.unconfined())
  claim basis.confines(free[at], confined[at])

  if at > 0 {
    interval_is_confined(first, second, basis, confined, free, at - 1)
  }

  choice_is_confined(first.tracks[at], first.errors, basis, first.patience_of(first.tracks[at]))
}

pub spec fn are_nested(intervals: [Interval]) -> Bool {
  every i in 0..intervals.size {
    every j in 0..i {
      intervals[j].level < intervals[i].level and intervals[i].encloses(intervals[j])
    }
  }
}

spec fn has_levels_of(intervals: [Interval], tracks: [Track]) -> Bool {
  intervals.size == tracks.size and every at, track in tracks { intervals[at].level == track.level }
}

// Opens a prediction, and returns its number and its intervals.
pub fn Series.issue(edit self, basis: Basis) -> (Int, List<Interval>) {
  claim result.0 == old @issued and @issued == old @issued + 1
  claim @open.get(result.0) is some(kept)
    and identical(kept.basis(), basis)
    and identical(kept.intervals, result.1)
    and kept.judged_before == @judged()
  claim @keeps_others_open(old self, result.0)
  claim @has_learned_nothing(old self) and are_nested(result.1)
  claim @would_issue(result.1, basis)
  claim result.1.map(interval => interval.level) == @levels()
  claim every interval in result.1 { is_supported(interval, @errors, basis) }

  @fill_in_lateness()
  number = @issued
  intervals = @intervals(basis)
  @open[number] = Issued.new(basis, intervals, judged_before: @judged())
  @issued += 1
  @most_open = max(@most_open, @open.size)
  (number, intervals)
}

// Closes a prediction, and returns a verdict for each level. Returns none if it isn't open.
pub fn Series.judge(edit self, number: Int, actual: Finite) -> List<Verdict>? {
  claim (result is not none) == (old @open).has(number)
  claim if result is none { identical(self, old self) }
  claim not @open.has(number) and @keeps_others_open(old self, number) and @issued == old @issued
  claim @levels() == (old self).levels()
  claim if result is some(verdicts) and (old @open).get(number) is some(prediction) {
    outcome = Outcome { was: old self, now: self, number, prediction, actual }
    outcome.is_judged_as_issued(verdicts)
      and outcome.keeps_its_error()
      and outcome.raises_patience_only_if_late()
      and every step in outcome.steps() { step.keeps_every_rule((old @errors).size()) }
  }

  spec most_outcomes = @most_outcomes_since_restart()
  judged = @judged()
  before = @lateness_or_assumed()
  prediction = try @open.swap_remove(number)

  var lateness = before
  late_by = prediction.late_by(judged) else older_saves.assumed_late_by(before)
  round_peak = lateness.add(late_by, judged)
  @lateness = lateness

  is_before_restart = count_if_before(edit @last_restart, number)
  occasion = Occasion {
    chosen: @patience,
    timing: if late_by == 0 { :on_time } else { :late(lateness.lag) },
    round_peak,
    error_count: @errors.size(),
    is_before_restart,
  }

  verdicts = learn_at_each_level(edit @tracks, before.lag, prediction.intervals, actual, occasion)
  if not is_before_restart { @errors.add(prediction.basis(), actual, @window) }

  // Neither lag is more than `most_open`, so neither has raised a patience by more.
  prove max(before.lag, lateness.lag) <= @most_open
  prove every track in @tracks {
    raised_patience(track.level, @patience, max(before.lag, lateness.lag)) <= @patience + @most_open
  }

  // Each side has gained one allowance at most, and there has been one more outcome to earn it.
  prove @learned_from() + @most_open - @open_from_before_restart() == most_outcomes + 1
  prove most_outcomes >= 0
  prove every track in @tracks {
    max(track.lower.balance, track.upper.balance)
      <= most_outcomes * allowance(track.level) + allowance(track.level)
  }

  verdicts
}

// The lag is the one from before this outcome.
fn learn_at_each_level(
  edit tracks: List<Track>,
  lag: Size,
  intervals: [Interval],
  actual: Finite,
  occasion: Occasion,
) -> List<Verdict> {
  require intervals.size == tracks.size
  claim result.size == intervals.size and tracks.size == intervals.size
  claim every at, interval in intervals {
    (was, now) = ((old tracks)[at], tracks[at])
    from = expected_patience(was, occasion.chosen, lag)
    result[at] == interval.judge(actual)
      and occasion.allows_patience(now.level, from, to: now.last_patience)
      and occasion.step(was, now, from, interval, actual).keeps_every_rule(occasion.error_count)
  }

  var verdicts = List<Verdict>()
  for at, interval in intervals {
    from = patience_in_use(tracks[at], occasion.chosen, lag)
    verdicts.push(tracks[at].learn(from, interval, actual, occasion))
  }

  verdicts
}

// Closes a prediction without judging it. Returns false if it isn't open.
pub fn Series.withdraw(edit self, number: Int) -> Bool {
  claim result == (old @open).has(number)
  claim if not result { identical(self, old self) }
  claim not @open.has(number) and @keeps_others_open(old self, number) and @issued == old @issued
  claim @has_learned_nothing(old self)

  if @open.swap_remove(number) is none { return false }
  @withdrawn += 1
  true
}

// Forgets the errors and the hits that were saved up. Predictions that are open stay open, but
// their errors won't be kept.
pub fn Series.restart(edit self) {
  claim @has_restarted(old self)

  @last_restart = Restart { issued: @issued, forgotten: @judged() }
  @errors = Errors.new()
  @tracks = @tracks.map(track => track.restarted())
}

pub fn Series.coverage(self) -> List<Coverage> { @tracks.map(track => track.coverage()) }

pub spec fn Series.levels(self) -> [Level] { @tracks.map(track => track.level) }

// Apart from this number, the same predictions are open as before, with the same intervals.
pub spec fn Series.keeps_others_open(self, before: Series, number: Int) -> Bool {
  every other: Int {
    other == number or identical(@open.get(other), before.open.get(other))
  }
}

// The errors, the steering and the coverage are all as they were, and so is each level's patience.
pub spec fn Series.has_learned_nothing(self, before: Series) -> Bool {
  identical(@errors, before.errors)
    and identical(@tracks, before.tracks)
    and @lateness_or_assumed() == before.lateness_or_assumed()
    and @judged() == before.judged()
    and every track in @tracks { @patience_of(track) == before.patience_of(track) }
}

// Every prediction so far is from before the restart, and no error or saved-up hit is left. The
// counts, the open predictions, the debts, the lateness and each level's patience are as they were.
pub spec fn Series.has_restarted(self, before: Series) -> Bool {
  @restarted_at() == before.issued
    and @errors.size() == 0
    and (@issued, @withdrawn, @most_open) == (before.issued, before.withdrawn, before.most_open)
    and identical(@open, before.open)
    and @lateness_or_assumed() == before.lateness_or_assumed()
    and @tracks.size == before.tracks.size
    and every at, was in before.tracks {
      now = @tracks[at]
      now.coverage() == was.coverage()
        and now.lower.balance == min(was.lower.balance, 0)
        and now.upper.balance == min(was.upper.balance, 0)
        and @patience_of(now) == before.patience_of(was)
    }
}

// Predictions with lower numbers than this were made before the last restart.
pub spec fn Series.restarted_at(self) -> Size { @last_restart?.issued else 0 }

spec fn Series.forgotten(self) -> Size { @last_restart?.forgotten else 0 }

spec fn Series.open_from_before_restart(self) -> Int {
  restart = @last_restart else return 0
  @open.count((number, _) => number < restart.issued)
}

// How many of the open predictions had been made by this crowd's start.
spec fn Series.still_to_join(self, crowd: Crowd) -> Int {
  @open.count((_, prediction) => (prediction.judged_before else 0) <= crowd.start)
}

// How many of the predictions since the last restart have been judged.
spec fn Series.learned_from(self) -> Int { @issued - @open.size - @withdrawn - @forgotten() }

// The only other outcomes since then are of the predictions that were open at the time.
spec fn Series.most_outcomes_since_restart(self) -> Int {
  @learned_from() + @most_open - @open_from_before_restart()
}

// The outcomes on each side of the last restart, if they're too few to have supported this level.
spec fn Series.outcomes_without_limits(self, level: Level) -> Int {
  before = if are_enough(min(@forgotten(), @window), level) { 0 } else { @forgotten() }
  since = if are_enough(@errors.size(), level) { 0 } else { @learned_from() }
  before + since
}

// The most errors that can have been held when the prediction with this number was made.
spec fn Series.most_errors_for(self, number: Int) -> Size {
  if number < @restarted_at() { min(@forgotten(), @window) } else { @errors.size() }
}

pub spec fn Series.patience_of(self, track: Track) -> Int {
  expected_patience(track, @patience, @lateness_or_assumed().lag)
}

// The patience that a level's last outcome left it with, or else the one that the lag calls for.
spec fn expected_patience(track: Track, chosen: Int, lag: Size) -> Int {
  if track.last_patience > 0 { return max(track.last_patience, chosen) }
  raised_patience(track.level, chosen, lag)
}

// How far the misses on one side can run ahead of its allowance.
pub spec fn Series.leeway(self) -> Int { @patience + 2 * @most_open }

spec fn Series.can_afford(self, side: Side, misses: Int) -> Bool {
  side.balance - misses * one_miss >= -@leeway() * one_miss
}

// A side only has a limit if it could afford to miss on every open prediction.
spec fn Series.may_issue(self, track: Track, interval: Interval) -> Bool {
  (interval.lower is none or @can_afford(track.lower, @most_open))
    and (interval.upper is none or @can_afford(track.upper, @most_open))
}

spec fn has_lower(prediction: Issued, at: Int) -> Bool {
  prediction.intervals.get(at) is some(interval) and interval.lower is not none
}

spec fn has_upper(prediction: Issued, at: Int) -> Bool {
  prediction.intervals.get(at) is some(interval) and interval.upper is not none
}
