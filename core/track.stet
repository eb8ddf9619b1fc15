// What a series keeps for one of its levels: the steering of both sides, and the coverage achieved.
import bytes { Bytes }
import json { Json }
import ./basis { Basis }
import ./errors { Errors, limits_are_in_order }
import ./interval { Finite, Interval, Level, Verdict }
import ./outcome { Step, miss_never_tightens, ranks_follow_balances }
import ./steering {
  Side, Steering, allowance, are_enough, eased_balance, meeting_holds_further_in, one_miss,
  patience_at, raised_patience, rank_without_crossing,
}

// How the intervals at one level have done.
pub data Coverage {
  level: Level,
  inside: Size,
  below: Size,
  above: Size,

  // How many of the judged intervals had an unbounded side. Those are easy to be right with, so
  // read this beside the coverage.
  unbounded: Size,
}

pub fn Coverage.judged(self) -> Int { @inside + @below + @above }

// Returns the share of outcomes that fell inside their intervals, or none before the first outcome.
pub fn Coverage.achieved(self) -> F64? {
  if @judged() == 0 { none } else { F64(@inside) / F64(@judged()) }
}

pub type Track {
  pub readonly level: Level,
  pub readonly lower: Side = Side.new(),
  pub readonly upper: Side = Side.new(),
  pub readonly hits: Size = 0,
  pub readonly unbounded: Size = 0,

  // The patience that its last outcome left it with, or 0 until an outcome has set one.
  pub readonly last_patience: Size = 0,
}
  claim @is_accounted_for(@lower) and @is_accounted_for(@upper)
  claim @unbounded <= @hits + @lower.misses + @upper.misses

pub Track is Json, Bytes

// A side's balance is never more than it has been allowed, less its misses. Only misses put it in
// debt.
spec fn Track.is_accounted_for(self, side: Side) -> Bool {
  judged = @hits + @lower.misses + @upper.misses
  earned = side.balance + side.misses * one_miss
  side.misses * allowance(@level) <= earned <= judged * allowance(@level)
}

// An outcome is late if others were reported while its prediction was open. The lag counts this
// one.
pub type Timing = on_time | late(lag: Size)

// What a series knows as an outcome comes, which is the same for all of its levels.
pub data Occasion {
  // The patience in the settings.
  chosen: Int,
  timing: Timing,

  // The round's highest lag, if this outcome ends it.
  round_peak: Size?,
  error_count: Size,
  is_before_restart: Bool,
} where chosen >= 1

pub fn Track.new(level: Level) -> Track { Track { level } }

// The patience that this level steers with. It starts as the chosen one.
pub fn Track.patience(self, chosen: Int) -> Int { max(@last_patience, chosen) }

// Returns how far a patience can come down toward what this lag calls for. A side that's in debt
// keeps half of the chosen patience between it and losing its limit.
pub fn Track.eased_patience(self, from: Int, chosen: Int, lag: Size, error_count: Size) -> Int {
  require 1 <= chosen <= from
  claim min(from, raised_patience(@level, chosen, lag)) <= result <= from
  claim if @lower.balance >= 0 and @upper.balance >= 0 {
    result == min(from, raised_patience(@level, chosen, lag))
  }

  claim if result < from { @can_bear_debts(result, error_count) }

  steering = Steering { level: @level, patience: from }
  wanted = min(patience_at(@level, chosen, lag), from)
  spare = chosen.ceil_div(2)
  max(
    @lower.eased_patience(steering, wanted, spare, error_count),
    @upper.eased_patience(steering, wanted, spare, error_count),
  )
}

// Returns the patience to steer by, from an outcome with this verdict on. A late outcome raises it
// with the lag, the end of a round brings it down, and neither may outweigh a miss.
fn Track.next_patience(self, from: Int, verdict: Verdict, occasion: Occasion) -> Int {
  require from >= occasion.chosen
  claim occasion.allows_patience(@level, from, to: result)
  claim if result < from { @can_bear_debts(result, occasion.error_count) }
  claim @may_change_patience(verdict, from, to: result)

  Occasion { chosen, timing, round_peak, error_count, .. } = occasion
  raised = match timing {
    :on_time => from
    :late(lag) => max(from, patience_at(@level, chosen, lag))
  }

  wanted = if round_peak is some(peak) {
    @eased_patience(raised, chosen, peak, error_count)
  } else {
    raised
  }

  if wanted == from { return from }

  steering = Steering { level: @level, patience: from }
  match verdict {
    :below => @lower.patience_after_miss(steering, wanted, opposite: @upper)
    :above => @upper.patience_after_miss(steering, wanted, opposite: @lower)
    :inside => wanted
  }
}

// Returns this track as it stands once its patience has changed.
pub fn Track.with_patience(self, from: Int, to: Size) -> Track {
  require from >= 1, to >= 1
  claim result.last_patience == to and result.coverage() == @coverage()
  claim result.lower.balance == eased_balance(@lower.balance, from, to)
  claim result.upper.balance == eased_balance(@upper.balance, from, to)

  if to >= from { return Track { ..self, last_patience: to } }
  Track { ..self, lower: @lower.eased(from, to), upper: @upper.eased(from, to), last_patience: to }
}

pub fn Track.restarted(self) -> Track {
  Track { ..self, lower: @lower.restarted(), upper: @upper.restarted() }
}

// Returns the interval that this level would choose by itself.
pub fn Track.propose(self, errors: Errors, basis: Basis, patience: Int) -> Interval {
  require patience >= 1
  claim result.level == @level and is_supported(result, errors, basis)
  claim result == @choice(errors, basis, patience)
  claim if result.lower is not none { @lower.balance > -patience * one_miss }
  claim if result.upper is not none { @upper.balance > -patience * one_miss }

  steering = Steering { level: @level, patience }
  count = errors.size()
  lower = @lower.rank(steering, count)
  upper = @upper.rank(steering, count)
  lower_rank = rank_without_crossing(lower, upper, count)
  upper_rank = rank_without_crossing(upper, lower, count)
  proof limits_are_in_order(errors, basis, lower_rank, upper_rank)
  Interval {
    level: @level,
    lower: errors.lower_limit(basis, lower_rank),
    upper: errors.upper_limit(basis, upper_rank),
  }
}

// Settles the patience, which was `from`, and then records the outcome.
pub fn Track.learn(
  edit self,
  from: Int,
  issued: Interval,
  actual: Finite,
  occasion: Occasion,
) -> Verdict {
  require from >= occasion.chosen
  claim result == issued.judge(actual)
    and occasion.allows_patience(@level, from, to: @last_patience)
  claim occasion.step(old self, self, from, issued, actual).keeps_every_rule(occasion.error_count)

  spec was = self
  patience = @next_patience(from, issued.judge(actual), occasion)
  self = @with_patience(from, to: patience)
  verdict = @record(issued, actual, patience, occasion.is_before_restart)
  proof ranks_follow_balances(occasion.step(was, self, from, issued, actual))
  proof miss_never_tightens(occasion.step(was, self, from, issued, actual))
  verdict
}

// Judges an outcome against the interval that was issued for it, counts it, and steers by it.
pub fn Track.record(
  edit self,
  issued: Interval,
  actual: Finite,
  patience: Size,
  is_before_restart: Bool = false,
) -> Verdict {
  require patience >= 1
  claim result == issued.judge(actual) and @last_patience == old @last_patience
  claim {
    step = Step {
      was: old self,
      now: self,
      from: patience,
      to: patience,
      issued,
      actual,
      is_before_restart,
    }

    step.counts_once()
      and step.moves_balances()
      and step.saves_no_idle_hit()
      and step.saves_no_hit_past_meeting()
      and step.adds_at_most_one_miss()
  }

  verdict = issued.judge(actual)
  steering = Steering { level: @level, patience }

  // A hit says nothing about how wide a side should be if it had no limit, if that came from errors
  // that a restart has forgotten, or if the interval can't be any narrower.
  are_idle = is_before_restart or (verdict == :inside and issued.is_point())
  (lower, upper) = (@lower, @upper)
  @lower.record(steering, verdict == :below, upper, is_idle: are_idle or issued.lower is none)
  @upper.record(steering, verdict == :above, lower, is_idle: are_idle or issued.upper is none)

  if verdict == :inside {
    @hits += 1
    @lower.give_way(steering, opposite: @upper)
    @upper.give_way(steering, opposite: @lower)
  }

  proof meeting_holds_further_in(steering)
  if not issued.is_bounded() { @unbounded += 1 }
  verdict
}

pub fn Track.coverage(self) -> Coverage {
  Coverage {
    level: @level,
    inside: @hits,
    below: @lower.misses,
    above: @upper.misses,
    unbounded: @unbounded,
  }
}

// The interval is possible with these errors, and any limit comes from one of them.
pub spec fn is_supported(interval: Interval, errors: Errors, basis: Basis) -> Bool {
  is_possible(interval, errors.size())
    and (interval.lower is not some(lower) or errors.can_make(basis, lower))
    and (interval.upper is not some(upper) or errors.can_make(basis, upper))
}

// The interval isn't empty, and it only has a limit if there are enough errors. That stays true of
// an open prediction, even once the errors that made its limits have left the window.
pub spec fn is_possible(interval: Interval, error_count: Size) -> Bool {
  not interval.is_empty()
    and (are_enough(error_count, interval.level)
      or (interval.lower is none and interval.upper is none))
}

// Which error makes a side's limit. It's the one that the side wants, but past the median it stops
// at the opposite side's.
spec fn Track.rank_of(self, side: Side, opposite: Side, patience: Int, error_count: Size) -> Int {
  claim 0 <= result <= error_count

  wanted = side.wanted_rank(@level, patience, error_count)
  room = error_count + 1 - opposite.wanted_rank(@level, patience, error_count)
  median = (error_count + 1) / 2
  if wanted <= median or wanted <= room { wanted } else { max(median, room) }
}

// The ranks of the lower side and the upper.
pub spec fn Track.ranks(self, patience: Int, error_count: Size) -> (Int, Int) {
  (@rank_of(@lower, @upper, patience, error_count), @rank_of(@upper, @lower, patience, error_count))
}

// The interval whose limits come from the errors of those ranks.
pub spec fn Track.choice(self, errors: Errors, basis: Basis, patience: Int) -> Interval {
  opaque
  count = errors.size()
  Interval {
    level: @level,
    lower: errors.plus_lowest(basis, @rank_of(@lower, @upper, patience, count)),
    upper: errors.plus_highest(basis, @rank_of(@upper, @lower, patience, count)),
  }
}

pub proof fn choice_is_confined(track: Track, errors: Errors, basis: Basis, patience: Int) {
  claim basis.confines(
    track.choice(errors, basis.unconfined(), patience),
    track.choice(errors, basis, patience),
  )
}

// With this patience, each side that's in debt has a limit.
pub spec fn Track.can_bear_debts(self, patience: Int, error_count: Size) -> Bool {
  (@lower.balance >= 0 or @lower.wanted_rank(@level, patience, error_count) > 0)
    and (@upper.balance >= 0 or @upper.wanted_rank(@level, patience, error_count) > 0)
}

// A miss outweighs any change in the patience.
pub spec fn Track.may_change_patience(self, verdict: Verdict, from: Int, to: Int) -> Bool {
  if not (1 <= from <= Int.max_value()) { return false }
  steering = Steering { level: @level, patience: from }
  to == from or match verdict {
    :below => steering.outweighs_change(@lower, @upper, to)
    :above => steering.outweighs_change(@upper, @lower, to)
    :inside => true
  }
}

// The step that took a track from `was` to `now` on this occasion.
pub spec fn Occasion.step(
  self,
  was: Track,
  now: Track,
  from: Int,
  issued: Interval,
  actual: Finite,
) -> Step {
  Step {
    was,
    now,
    from,
    to: now.last_patience,
    issued,
    actual,
    is_before_restart: @is_before_restart,
  }
}

// The new patience is at least the chosen one. It only rises for a late outcome, and no further
// than the lag calls for.
pub spec fn Occasion.allows_patience(self, level: Level, from: Int, to: Int) -> Bool {
  to >= @chosen
    and (to <= from or (@timing is :late(lag) and to <= raised_patience(level, @chosen, lag)))
}
