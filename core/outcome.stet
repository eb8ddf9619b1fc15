// What one outcome does to its series, with each rule under one name. Only claims use this file,
// and `Tracker.report` claims all of these rules.
import ./interval { Finite, Interval, Verdict }
import ./series { Issued, Series }
import ./steering {
  Steering, met_ranks_touch, one_miss, outweighed_side_moves_out, rank_follows_balance,
}
import ./track { Track }

// The outcome of the prediction with this number, and its series before and after it was judged.
pub spec data Outcome { was: Series, now: Series, number: Int, prediction: Issued, actual: Finite }

// What an outcome did at one level.
pub spec data Step {
  was: Track,
  now: Track,

  // The patience that the level steered with before the outcome, and the one that it does now.
  from: Int,
  to: Int,

  // The interval that was issued at this level.
  issued: Interval,
  actual: Finite,
  is_before_restart: Bool,
}

// Each level's step, from the lowest level to the highest.
pub spec fn Outcome.steps(self) -> [Step] {
  count = min(@prediction.intervals.size, min(@was.tracks.size, @now.tracks.size))
  range_list(0, count).map(at => Step {
    was: @was.tracks[at],
    now: @now.tracks[at],
    from: @was.patience_of(@was.tracks[at]),
    to: @now.patience_of(@now.tracks[at]),
    issued: @prediction.intervals[at],
    actual: @actual,
    is_before_restart: @is_before_restart(),
  })
}

spec fn Outcome.is_before_restart(self) -> Bool { @number < @was.restarted_at() }

// Every interval that was issued gets its own verdict and its own step, and no level is left out.
pub spec fn Outcome.is_judged_as_issued(self, verdicts: [Verdict]) -> Bool {
  count = @prediction.intervals.size
  (verdicts.size, @was.tracks.size, @now.tracks.size) == (count, count, count)
    and @now.most_open == @was.most_open
    and every at, interval in @prediction.intervals { verdicts[at] == interval.judge(@actual) }
}

// Its error is kept, in place of the oldest if the window is full, unless there has been a restart
// since it was predicted.
pub spec fn Outcome.keeps_its_error(self) -> Bool {
  if @is_before_restart() { return identical(@now.errors, @was.errors) }
  @now.errors.has_added(@was.errors, @prediction.basis(), @actual, @was.window)
}

// If no other outcome was reported while its prediction was open, no level's patience rises.
pub spec fn Outcome.raises_patience_only_if_late(self) -> Bool {
  @prediction.judged_before != @was.judged() or every step in @steps() { step.to <= step.from }
}

// The coverage gains just this one outcome.
pub spec fn Step.counts_once(self) -> Bool {
  (was, now) = (@was.coverage(), @now.coverage())
  now.level == was.level
    and now.inside == was.inside + one_if(@verdict() == :inside)
    and now.below == was.below + one_if(@verdict() == :below)
    and now.above == was.above + one_if(@verdict() == :above)
    and now.unbounded == was.unbounded + one_if(@issued.lower is none or @issued.upper is none)
}

// The level keeps its new patience. That's only lower if each side that's in debt still has a limit
// among this many errors.
pub spec fn Step.settles_patience(self, error_count: Size) -> Bool {
  @has_patiences()
    and @now.last_patience == @to
    and (@to >= @from or @was.can_bear_debts(@to, error_count))
}

// The side that was missed pays for it. One that wasn't earns its allowance, unless the two have
// met, or only pays off debt if its hit is idle.
pub spec fn Step.moves_balances(self) -> Bool {
  if not @has_patiences() { return false }
  (start, now, verdict) = (@start(), @now, @verdict())
  steering = Steering { level: now.level, patience: @to }
  (is_lower_idle, is_upper_idle) = (@is_idle(@issued.lower), @is_idle(@issued.upper))
  now.level == start.level
    and if verdict == :inside {
      steering.earns_or_meets(start.lower, now.lower, now.upper, is_lower_idle)
        and steering.earns_or_meets(start.upper, now.upper, now.lower, is_upper_idle)
    } else {
      steering.moves(start.lower, now.lower, verdict == :below, start.upper, is_lower_idle)
        and steering.moves(start.upper, now.upper, verdict == :above, start.lower, is_upper_idle)
    }
}

// At the new patience, and whatever errors are held, a side that was missed doesn't move inward.
// One that wasn't doesn't move outward, unless the sides have met and the other is pushing it.
pub spec fn Step.moves_ranks(self) -> Bool {
  opaque
  @has_patiences() and every count: Size { @moves_ranks_among(count) }
}

spec fn Step.moves_ranks_among(self, count: Size) -> Bool {
  if not @has_patiences() { return false }
  (lower_was, upper_was) = @start().ranks(@to, count)
  (lower, upper) = @now.ranks(@to, count)
  match @verdict() {
    :below => lower <= lower_was and upper >= upper_was
    :above => upper <= upper_was and lower >= lower_was
    :inside => (lower >= lower_was and upper >= upper_was) or lower + upper >= count
  }
}

// A side that was missed is no further in than it was at the old patience either.
pub spec fn Step.never_tightens_missed_side(self) -> Bool {
  opaque
  every count: Size {
    (lower_was, upper_was) = @was.ranks(@from, count)
    (lower, upper) = @now.ranks(@to, count)
    match @verdict() {
      :below => lower <= lower_was
      :above => upper <= upper_was
      :inside => true
    }
  }
}

// A side whose hit is idle has no more in hand for later misses than it had.
pub spec fn Step.saves_no_idle_hit(self) -> Bool {
  (not @is_idle(@issued.lower) or @now.lower.balance <= max(@was.lower.balance, 0))
    and (not @is_idle(@issued.upper) or @now.upper.balance <= max(@was.upper.balance, 0))
}

// A hit leaves neither side past the point where they meet, and a miss doesn't take either there.
pub spec fn Step.saves_no_hit_past_meeting(self) -> Bool {
  opaque
  @has_patiences()
    and (not @is_past_meeting(@now) or (@verdict() != :inside and @is_past_meeting(@start())))
}

// A side only goes further into debt if it had a limit, and then by at most one miss.
pub spec fn Step.adds_at_most_one_miss(self) -> Bool {
  @now.lower.balance >= min(@was.lower.balance, 0) - one_miss * one_if(@issued.lower is not none)
    and @now.upper.balance
      >= min(@was.upper.balance, 0) - one_miss * one_if(@issued.upper is not none)
}

// This is how the functions below `report` pass the rules of a step up to it.
pub spec fn Step.keeps_every_rule(self, error_count: Size) -> Bool {
  @counts_once()
    and @settles_patience(error_count)
    and @moves_balances()
    and @moves_ranks()
    and @never_tightens_missed_side()
    and @saves_no_idle_hit()
    and @saves_no_hit_past_meeting()
    and @adds_at_most_one_miss()
}

// The rules above are written in these terms.

spec fn Step.verdict(self) -> Verdict { @issued.judge(@actual) }

// A hit on the side with this limit says nothing about how wide it should be. That's so if it had
// no limit, if the prediction was made before a restart, or if the interval held just the outcome.
spec fn Step.is_idle(self, limit: Finite?) -> Bool {
  limit is none or @is_before_restart or (@issued.lower == @actual and @issued.upper == @actual)
}

spec fn Step.has_patiences(self) -> Bool {
  1 <= @from <= Int.max_value() and Size.of(@to) is some(to) and to >= 1
}

// The track once it has its new patience, and before it steers by the outcome.
spec fn Step.start(self) -> Track {
  if @has_patiences() { @was.with_patience(@from, @to) } else { @was }
}

spec fn Step.is_past_meeting(self, track: Track) -> Bool {
  if not @has_patiences() { return false }
  steering = Steering { level: track.level, patience: @to }
  steering.is_past_meeting(track.lower, track.upper)
    or steering.is_past_meeting(track.upper, track.lower)
}

spec fn one_if(condition: Bool) -> Int {
  if condition { 1 } else { 0 }
}

pub proof fn ranks_follow_balances(step: Step) {
  require step.moves_balances()
  claim step.moves_ranks()

  (start, now) = (step.start(), step.now)
  steering = Steering { level: now.level, patience: step.to }

  // Each side's rank follows its balance, and a hit only lowers a balance once the sides have met.
  prove every count: Size { step.moves_ranks_among(count) } by {
    if now.lower.balance < start.lower.balance {
      // A balance that has fallen can't have moved the lower side inward.
      rank_follows_balance(now.lower, start.lower, steering, count)
    } else {
      rank_follows_balance(start.lower, now.lower, steering, count)
    }

    if now.upper.balance < start.upper.balance {
      // Nor can one have moved the upper side inward.
      rank_follows_balance(now.upper, start.upper, steering, count)
    } else {
      // This completes the argument: the upper side has the same two cases as the lower.
      rank_follows_balance(start.upper, now.upper, steering, count)
    }

    met_ranks_touch(now.lower, now.upper, steering, count)
    met_ranks_touch(now.upper, now.lower, steering, count)
  }
}

pub proof fn miss_never_tightens(step: Step) {
  require step.moves_balances(), step.was.may_change_patience(step.verdict(), step.from, step.to)
  claim step.never_tightens_missed_side()

  Step { was, now, from, to, .. } = step
  steering = Steering { level: now.level, patience: from }
  if to == from {
    ranks_follow_balances(step)
  } else if step.verdict() == :below {
    outweighed_side_moves_out(was.lower, now.lower, was.upper, steering, to)
  } else if step.verdict() == :above {
    outweighed_side_moves_out(was.upper, now.upper, was.lower, steering, to)
  }
}
