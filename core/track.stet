// What a series keeps for one of its levels: the steering of both sides, and the coverage achieved.
import bytes { Bytes }
import json { Json }
import ./basis { Basis }
import ./errors { Errors, limits_are_in_order }
import ./interval { Finite, Interval, Level, Verdict }
import ./steering {
  Side, Steering, allowance, are_enough, eased_balance, meeting_holds_further_in, met_ranks_touch,
  one_miss, outweighed_side_moves_out, patience_at, raised_patience, rank_follows_balance,
  rank_without_crossing,
}

// How the intervals at one level have done.
pub data Coverage {
  level: Level,
  inside: Size,
  below: Size,
  above: Size,

  // How many of the judged intervals had an unbounded side. Those are easy to be right with, so
  // read this beside the coverage.
  unbounded: Size,
}

pub fn Coverage.judged(self) -> Int { @inside + @below + @above }

// Returns the share of outcomes that fell inside their intervals, or none before the first outcome.
pub fn Coverage.achieved(self) -> F64? {
  if @judged() == 0 { none } else { F64(@inside) / F64(@judged()) }
}

pub type Track {
  pub readonly level: Level,
  pub readonly lower: Side = Side.new(),
  pub readonly upper: Side = Side.new(),
  pub readonly hits: Size = 0,
  pub readonly unbounded: Size = 0,

  // The patience that its last outcome left it with, or 0 if that isn't known.
  pub readonly last_patience: Size = 0,
}
  claim @is_accounted_for(@lower) and @is_accounted_for(@upper)
  claim @unbounded <= @hits + @lower.misses + @upper.misses

pub Track is Json, Bytes

// A side's balance is never more than it has been allowed, less its misses. Only misses put it in
// debt.
spec fn Track.is_accounted_for(self, side: Side) -> Bool {
  judged = @hits + @lower.misses + @upper.misses
  earned = side.balance + side.misses * one_miss
  side.misses * allowance(@level) <= earned <= judged * allowance(@level)
}

// What a series knows as an outcome comes, which is the same for all of its levels.
pub data Occasion {
  // The patience in the settings.
  chosen: Int,

  // The lag before this outcome, and the one that the patience should rise with. That's 0 for an
  // outcome that's on time.
  last_lag: Size,
  lag: Size,

  // The round's highest lag, if this outcome ends it.
  round_peak: Size?,
  error_count: Size,
  is_before_restart: Bool,
} where chosen >= 1

pub fn Track.new(level: Level) -> Track { Track { level } }

// The patience that this level steers with. The first version didn't save one, and went by the lag.
pub fn Track.patience(self, chosen: Int, lag: Size) -> Int {
  require chosen >= 1
  claim result == @patience_in_use(chosen, lag)

  if @last_patience == 0 { patience_at(@level, chosen, lag) } else { max(@last_patience, chosen) }
}

// Returns how far a patience can come down toward what this lag calls for. A side that's in debt
// keeps half of the chosen patience between it and losing its limit.
pub fn Track.eased_patience(self, from: Int, chosen: Int, lag: Size, error_count: Size) -> Int {
  require 1 <= chosen <= from
  claim min(from, raised_patience(@level, chosen, lag)) <= result <= from
  claim if @lower.balance >= 0 and @upper.balance >= 0 {
    result == min(from, raised_patience(@level, chosen, lag))
  }

  claim if result < from { @can_bear_debts(result, error_count) }

  steering = Steering { level: @level, patience: from }
  wanted = min(patience_at(@level, chosen, lag), from)
  spare = chosen.ceil_div(2)
  max(
    @lower.eased_patience(steering, wanted, spare, error_count),
    @upper.eased_patience(steering, wanted, spare, error_count),
  )
}

// Returns the patience to steer by, from an outcome with this verdict on.
fn Track.next_patience(self, from: Int, verdict: Verdict, occasion: Occasion) -> Int {
  require from >= occasion.chosen
  claim occasion.chosen
    <= result
    <= max(from, raised_patience(@level, occasion.chosen, occasion.lag))
  claim if result < from { @can_bear_debts(result, occasion.error_count) }
  claim @may_change_patience(verdict, from, to: result)

  Occasion { chosen, lag, round_peak, error_count, .. } = occasion
  raised = max(from, patience_at(@level, chosen, lag))
  wanted = if round_peak is some(peak) {
    @eased_patience(raised, chosen, peak, error_count)
  } else {
    raised
  }

  if wanted == from { return from }

  steering = Steering { level: @level, patience: from }
  match verdict {
    :below => @lower.patience_after_miss(steering, wanted, opposite: @upper)
    :above => @upper.patience_after_miss(steering, wanted, opposite: @lower)
    :inside => wanted
  }
}

// Returns this track as it stands once its patience has changed.
pub fn Track.with_patience(self, from: Int, to: Size) -> Track {
  require from >= 1, to >= 1
  claim result.last_patience == to and result.coverage() == @coverage()
  claim result.lower.balance == eased_balance(@lower.balance, from, to)
  claim result.upper.balance == eased_balance(@upper.balance, from, to)

  if to >= from { return Track { ..self, last_patience: to } }
  Track { ..self, lower: @lower.eased(from, to), upper: @upper.eased(from, to), last_patience: to }
}

pub fn Track.restarted(self) -> Track {
  Track { ..self, lower: @lower.restarted(), upper: @upper.restarted() }
}

// Returns the interval that this level would choose by itself.
pub fn Track.propose(self, errors: Errors, basis: Basis, patience: Int) -> Interval {
  require patience >= 1
  claim result.level == @level and is_supported(result, errors, basis)
  claim result == @choice(errors, basis, patience)
  claim if result.lower is not none { @lower.balance > -patience * one_miss }
  claim if result.upper is not none { @upper.balance > -patience * one_miss }

  steering = Steering { level: @level, patience }
  count = errors.size()
  lower = @lower.rank(steering, count)
  upper = @upper.rank(steering, count)
  lower_rank = rank_without_crossing(lower, upper, count)
  upper_rank = rank_without_crossing(upper, lower, count)
  proof limits_are_in_order(errors, basis, lower_rank, upper_rank)
  Interval {
    level: @level,
    lower: errors.lower_limit(basis, lower_rank),
    upper: errors.upper_limit(basis, upper_rank),
  }
}

// Settles the patience, and then records the outcome.
pub fn Track.learn(edit self, issued: Interval, actual: Finite, occasion: Occasion) -> Verdict {
  claim result == issued.judge(actual) and @has_taken(old self, issued, actual, occasion)

  spec before = self
  from = @patience(occasion.chosen, occasion.last_lag)
  patience = @next_patience(from, issued.judge(actual), occasion)
  self = @with_patience(from, to: patience)
  verdict = @record(issued, actual, patience, occasion.is_before_restart)
  proof miss_never_tightens(before, self, issued, verdict, from, occasion.is_before_restart)
  verdict
}

// Judges an outcome against the interval that was issued for it, counts it, and steers by it.
pub fn Track.record(
  edit self,
  issued: Interval,
  actual: Finite,
  patience: Int,
  is_before_restart: Bool = false,
) -> Verdict {
  require patience >= 1
  claim result == issued.judge(actual)
  claim counts_once((old self).coverage(), @coverage(), issued, actual)
  claim @has_steered(old self, issued, result, patience, is_before_restart)
  claim @has_moved_ranks(old self, result, patience) by {
    steering_moves_ranks(old self, self, issued, result, patience, is_before_restart)
  }

  claim @has_saved_up_nothing(old self, result, patience)
  claim @has_saved_no_point_hit(old self, issued, actual) and @last_patience == old @last_patience
  claim @has_saved_no_idle_hit(old self, issued, is_before_restart)
  claim @lower.balance >= min(old @lower.balance, 0) - one_miss * one_if(issued.lower is not none)
  claim @upper.balance >= min(old @upper.balance, 0) - one_miss * one_if(issued.upper is not none)

  verdict = issued.judge(actual)
  steering = Steering { level: @level, patience }

  // A hit says nothing about how wide a side should be if it had no limit, if that came from errors
  // that a restart has forgotten, or if the interval can't be any narrower.
  are_idle = is_before_restart or (verdict == :inside and issued.is_point())
  (lower, upper) = (@lower, @upper)
  @lower.record(steering, verdict == :below, upper, is_idle: are_idle or issued.lower is none)
  @upper.record(steering, verdict == :above, lower, is_idle: are_idle or issued.upper is none)

  if verdict == :inside {
    @hits += 1
    @lower.give_way(steering, opposite: @upper)
    @upper.give_way(steering, opposite: @lower)
  }

  proof meeting_holds_further_in(steering)
  if not issued.is_bounded() { @unbounded += 1 }
  verdict
}

pub fn Track.coverage(self) -> Coverage {
  Coverage {
    level: @level,
    inside: @hits,
    below: @lower.misses,
    above: @upper.misses,
    unbounded: @unbounded,
  }
}

// The patience that its last outcome left it with, or the one that the lag calls for if that isn't
// known.
pub spec fn Track.patience_in_use(self, chosen: Int, lag: Size) -> Int {
  if @last_patience == 0 {
    raised_patience(@level, chosen, lag)
  } else {
    max(@last_patience, chosen)
  }
}

// The interval is possible with these errors, and any limit comes from one of them.
pub spec fn is_supported(interval: Interval, errors: Errors, basis: Basis) -> Bool {
  is_possible(interval, errors.size())
    and (interval.lower is not some(lower) or errors.can_make(basis, lower))
    and (interval.upper is not some(upper) or errors.can_make(basis, upper))
}

// The interval isn't empty, and it only has a limit if there are enough errors. That stays true of
// an open prediction, even once the errors that made its limits have left the window.
pub spec fn is_possible(interval: Interval, error_count: Size) -> Bool {
  not interval.is_empty()
    and (are_enough(error_count, interval.level)
      or (interval.lower is none and interval.upper is none))
}

// Which error makes a side's limit. It's the one that the side wants, but past the median it stops
// at the opposite side's.
spec fn Track.rank_of(self, side: Side, opposite: Side, patience: Int, error_count: Size) -> Int {
  claim 0 <= result <= error_count

  wanted = side.wanted_rank(@level, patience, error_count)
  room = error_count + 1 - opposite.wanted_rank(@level, patience, error_count)
  median = (error_count + 1) / 2
  if wanted <= median or wanted <= room { wanted } else { max(median, room) }
}

// The interval whose limits come from the errors of those ranks.
pub spec fn Track.choice(self, errors: Errors, basis: Basis, patience: Int) -> Interval {
  opaque
  count = errors.size()
  Interval {
    level: @level,
    lower: errors.plus_lowest(basis, @rank_of(@lower, @upper, patience, count)),
    upper: errors.plus_highest(basis, @rank_of(@upper, @lower, patience, count)),
  }
}

pub proof fn choice_is_confined(track: Track, errors: Errors, basis: Basis, patience: Int) {
  claim basis.confines(
    track.choice(errors, basis.unconfined(), patience),
    track.choice(errors, basis, patience),
  )
}

// With this patience, each side that's in debt has a limit.
pub spec fn Track.can_bear_debts(self, patience: Int, error_count: Size) -> Bool {
  (@lower.balance >= 0 or @lower.wanted_rank(@level, patience, error_count) > 0)
    and (@upper.balance >= 0 or @upper.wanted_rank(@level, patience, error_count) > 0)
}

// All that a series relies on when one of its levels takes an outcome.
pub spec fn Track.has_taken(
  self,
  before: Track,
  issued: Interval,
  actual: Finite,
  occasion: Occasion,
) -> Bool {
  Occasion { chosen, last_lag, lag, error_count, is_before_restart, .. } = occasion
  from = before.patience_in_use(chosen, last_lag)
  counts_once(before.coverage(), @coverage(), issued, actual)
    and chosen <= @last_patience <= max(from, raised_patience(@level, chosen, lag))
    and @has_learned(before, from, issued, actual, error_count, is_before_restart)
    and @has_not_tightened(before, issued.judge(actual), from, to: @last_patience)
    and @lower.balance >= min(before.lower.balance, 0) - one_miss * one_if(issued.lower is not none)
    and @upper.balance >= min(before.upper.balance, 0) - one_miss * one_if(issued.upper is not none)
}

// A miss outweighs any change in the patience.
spec fn Track.may_change_patience(self, verdict: Verdict, from: Int, to: Int) -> Bool {
  if not (1 <= from <= Int.max_value()) { return false }
  steering = Steering { level: @level, patience: from }
  to == from or match verdict {
    :below => steering.outweighs_change(@lower, @upper, to)
    :above => steering.outweighs_change(@upper, @lower, to)
    :inside => true
  }
}

// Its patience has gone from `from` to `last_patience`, which took no limit away from a side in
// debt. Then it has steered by the outcome.
pub spec fn Track.has_learned(
  self,
  before: Track,
  from: Int,
  issued: Interval,
  actual: Finite,
  error_count: Size,
  is_before_restart: Bool,
) -> Bool {
  if not (1 <= from <= Int.max_value()) or @last_patience < 1 { return false }
  start = before.with_patience(from, to: @last_patience)
  verdict = issued.judge(actual)
  (@last_patience >= from or before.can_bear_debts(@last_patience, error_count))
    and @has_steered(start, issued, verdict, @last_patience, is_before_restart)
    and @has_moved_ranks(start, verdict, @last_patience)
    and @has_saved_up_nothing(start, verdict, @last_patience)
    and @has_saved_no_point_hit(before, issued, actual)
    and @has_saved_no_idle_hit(before, issued, is_before_restart)
}

// The side that was missed has paid for it, and a side that wasn't has earned its allowance, unless
// the two have met. A hit has only paid off debt if it was on a single point, on a side with no
// limit or from before a restart.
pub spec fn Track.has_steered(
  self,
  before: Track,
  issued: Interval,
  verdict: Verdict,
  patience: Int,
  is_before_restart: Bool,
) -> Bool {
  if not (1 <= patience <= Int.max_value()) { return false }
  steering = Steering { level: @level, patience }
  is_on_point = verdict == :inside and issued.lower is some(lower) and issued.upper == lower
  is_lower_idle = is_on_point or issued.lower is none or is_before_restart
  is_upper_idle = is_on_point or issued.upper is none or is_before_restart
  @level == before.level
    and if verdict == :inside {
      steering.earns_or_meets(before.lower, @lower, @upper, is_lower_idle)
        and steering.earns_or_meets(before.upper, @upper, @lower, is_upper_idle)
    } else {
      steering.moves(before.lower, @lower, verdict == :below, before.upper, is_lower_idle)
        and steering.moves(before.upper, @upper, verdict == :above, before.lower, is_upper_idle)
    }
}

// The same, by its effect. Whatever errors are held, a side that was missed hasn't moved inward.
// One that wasn't hasn't moved outward, unless the sides have met and the other is pushing it.
pub spec fn Track.has_moved_ranks(self, before: Track, verdict: Verdict, patience: Int) -> Bool {
  opaque
  every count: Size { @has_moved_ranks_among(count, before, verdict, patience) }
}

spec fn Track.has_moved_ranks_among(
  self,
  count: Size,
  before: Track,
  verdict: Verdict,
  patience: Int,
) -> Bool {
  lower_was = before.rank_of(before.lower, before.upper, patience, count)
  upper_was = before.rank_of(before.upper, before.lower, patience, count)
  lower = @rank_of(@lower, @upper, patience, count)
  upper = @rank_of(@upper, @lower, patience, count)
  match verdict {
    :below => lower <= lower_was and upper >= upper_was
    :above => upper <= upper_was and lower >= lower_was
    :inside => (lower >= lower_was and upper >= upper_was) or lower + upper >= count
  }
}

// Whatever errors are held, a side that was missed hasn't moved inward, though the patience may
// have changed.
pub spec fn Track.has_not_tightened(
  self,
  before: Track,
  verdict: Verdict,
  from: Int,
  to: Int,
) -> Bool {
  opaque
  every count: Size {
    match verdict {
      :below => @rank_of(@lower, @upper, to, count)
        <= before.rank_of(before.lower, before.upper, from, count)
      :above => @rank_of(@upper, @lower, to, count)
        <= before.rank_of(before.upper, before.lower, from, count)
      :inside => true
    }
  }
}

// A hit leaves neither side with a hit saved up, and a miss doesn't give either of them one.
pub spec fn Track.has_saved_up_nothing(
  self,
  before: Track,
  verdict: Verdict,
  patience: Int,
) -> Bool {
  opaque
  not @has_hit_saved_up(patience) or (verdict != :inside and before.has_hit_saved_up(patience))
}

// If the interval held this value and no other, neither side has more in hand for later misses.
pub spec fn Track.has_saved_no_point_hit(
  self,
  before: Track,
  issued: Interval,
  actual: Finite,
) -> Bool {
  if issued.lower != actual or issued.upper != actual { return true }
  @lower.balance <= max(before.lower.balance, 0) and @upper.balance <= max(before.upper.balance, 0)
}

// A side has no more in hand for later misses if it had no limit, or if the prediction was made
// before a restart.
pub spec fn Track.has_saved_no_idle_hit(
  self,
  before: Track,
  issued: Interval,
  is_before_restart: Bool,
) -> Bool {
  (@lower.balance <= max(before.lower.balance, 0)
      or (issued.lower is not none and not is_before_restart))
    and (@upper.balance <= max(before.upper.balance, 0)
      or (issued.upper is not none and not is_before_restart))
}

spec fn Track.has_hit_saved_up(self, patience: Int) -> Bool {
  if not (1 <= patience <= Int.max_value()) { return false }
  steering = Steering { level: @level, patience }
  steering.has_hit_saved_up(@lower, @upper) or steering.has_hit_saved_up(@upper, @lower)
}

proof fn steering_moves_ranks(
  before: Track,
  now: Track,
  issued: Interval,
  verdict: Verdict,
  patience: Int,
  is_before_restart: Bool,
) {
  require now.has_steered(before, issued, verdict, patience, is_before_restart)
  claim now.has_moved_ranks(before, verdict, patience)

  steering = Steering { level: now.level, patience }

  // Each side's rank follows its balance, and a hit only lowers a balance once the sides have met.
  prove every count: Size { now.has_moved_ranks_among(count, before, verdict, patience) } by {
    if now.lower.balance < before.lower.balance {
      // A balance that has fallen can't have moved the lower side inward.
      rank_follows_balance(now.lower, before.lower, steering, count)
    } else {
      rank_follows_balance(before.lower, now.lower, steering, count)
    }

    if now.upper.balance < before.upper.balance {
      // Nor can one have moved the upper side inward.
      rank_follows_balance(now.upper, before.upper, steering, count)
    } else {
      // This completes the argument: the upper side has the same two cases as the lower.
      rank_follows_balance(before.upper, now.upper, steering, count)
    }

    met_ranks_touch(now.lower, now.upper, steering, count)
    met_ranks_touch(now.upper, now.lower, steering, count)
  }
}

proof fn miss_never_tightens(
  before: Track,
  now: Track,
  issued: Interval,
  verdict: Verdict,
  from: Int,
  is_before_restart: Bool,
) {
  require 1 <= from <= Int.max_value(), now.last_patience >= 1
  require before.may_change_patience(verdict, from, to: now.last_patience)
  require now.has_steered(
    before.with_patience(from, to: now.last_patience),
    issued,
    verdict,
    now.last_patience,
    is_before_restart,
  )
  claim now.has_not_tightened(before, verdict, from, to: now.last_patience)

  to = now.last_patience
  steering = Steering { level: now.level, patience: from }
  if to == from {
    steering_moves_ranks(before, now, issued, verdict, from, is_before_restart)
  } else if verdict == :below {
    outweighed_side_moves_out(before.lower, now.lower, before.upper, steering, to)
  } else if verdict == :above {
    outweighed_side_moves_out(before.upper, now.upper, before.lower, steering, to)
  }
}

// The coverage has gained just this one outcome.
pub spec fn counts_once(was: Coverage, now: Coverage, issued: Interval, actual: Finite) -> Bool {
  verdict = issued.judge(actual)
  now.level == was.level
    and now.inside == was.inside + one_if(verdict == :inside)
    and now.below == was.below + one_if(verdict == :below)
    and now.above == was.above + one_if(verdict == :above)
    and now.unbounded == was.unbounded + one_if(issued.lower is none or issued.upper is none)
}

spec fn one_if(condition: Bool) -> Int {
  if condition { 1 } else { 0 }
}
