// Chooses the percentile of the errors that one side of an interval uses, from that side's misses.
//
// At a level of 90%, each side is allowed 0.05 misses for each outcome. It keeps a balance, which
// starts at 0, gains that allowance with each outcome, and loses one for each miss. Below 0 the
// side is in debt, and above 0 it has hits saved up. The share of the errors that it leaves outside
// its limit is
//
//     allowance * (1 + balance / patience)
//
// That's the update of Gibbs and Candès (2021), with a step of allowance / patience. A step that
// didn't shrink with the allowance would leave a 99% interval unbounded after every miss. Balances
// are integers, so no rounding builds up however long a series runs.
//
// Debt is only ever paid off by the allowance, but there are four limits on saving up hits.
// - An idle hit, which says nothing about how wide the side should be, isn't saved up (`record`).
// - None is saved up past the point where the two sides meet (`record` and `give_way`).
// - They shrink when the patience comes down (`eased`).
// - A restart drops them (`restarted`).
import bytes { Bytes }
import json { Json }
import ./interval { Level }

// One miss, in the units of a balance. They're small enough that every allowance is a whole number.
pub const one_miss = 2_000_000

// The misses that one side is allowed for each outcome, in those units.
pub fn allowance(level: Level) -> Int {
  claim 0 < result < one_miss / 2

  // Each side gets half of 1 - level.
  claim 2 * result * 1_000_000 == (1_000_000 - level.units) * one_miss

  1_000_000 - level.units
}

// Whether there are enough errors to say anything at this level. The next error is above all of n
// others one time in n + 1, and a side has to be allowed to miss that often.
pub fn can_support(level: Level, error_count: Size) -> Bool {
  error_count + 1 >= one_miss.ceil_div(allowance(level))
}

// Late outcomes go on pushing a percentile after it has moved far enough. If they're very late, it
// would swing from the median to unbounded and back. So the patience grows by the misses that are
// expected among `lag` outcomes.
pub fn patience_at(level: Level, patience: Int, lag: Size) -> Int {
  require patience >= 1
  claim patience <= result <= patience + lag
  claim result == raised_patience(level, patience, lag)

  patience + Int(i128(lag) * 2 * allowance(level) / one_miss)
}

// A side is unbounded once its misses are `patience` ahead of its allowance.
pub data Steering { level: Level, patience: Int } where patience >= 1

pub type Side { pub readonly balance: Int = 0, pub readonly misses: Size = 0 }

pub Side is Json, Bytes

pub fn Side.new() -> Side { Side {} }

// Returns which error makes this side's limit, where 1 is the most extreme, or 0 for no limit.
pub fn Side.rank(self, steering: Steering, error_count: Size) -> Size {
  claim result <= error_count
  claim result == @wanted_rank(steering.level, steering.patience, error_count)
  claim if result > 0 { @balance > -steering.patience * one_miss }
  claim if result > 0 { (error_count + 1) * allowance(steering.level) >= one_miss }

  // Only misses or too few errors leave a side without a limit.
  claim if @balance >= 0 and (error_count + 1) * allowance(steering.level) >= one_miss {
    result > 0
  }

  reserve = i128(steering.patience) * one_miss
  left = reserve + @balance
  if left <= 0 or not can_support(steering.level, error_count) { return 0 }
  rank = i128(error_count + 1) * allowance(steering.level) * left / (reserve * one_miss)
  Int(min(rank, i128(error_count)))
}

// A side may pass the median, as it has to when errors keep drifting away from it, but it stops
// where it meets the opposite side.
pub fn rank_without_crossing(rank: Size, opposite: Size, error_count: Size) -> Size {
  min(rank, max((error_count + 1) / 2, error_count + 1 - opposite))
}

// An idle hit is one that says nothing about how wide this side should be. It only pays off debt.
pub fn Side.record(
  edit self,
  steering: Steering,
  is_miss: Bool,
  opposite: Side,
  is_idle: Bool = false,
) {
  claim @misses == old @misses + if is_miss { 1 } else { 0 }
  claim steering.moves(old self, self, is_miss, opposite, is_idle)

  if is_miss {
    @misses += 1
    @balance += allowance(steering.level) - one_miss
  } else if is_idle {
    if @balance < 0 { @balance = min(@balance + allowance(steering.level), 0) }
  } else if @balance < steering.highest_balance(opposite) {
    // Once the sides have met, a hit can't narrow the interval. Saving those hits up would only
    // leave the side deaf to the next run of misses.
    @balance += allowance(steering.level)
  }
}

// Past the median, a side is pushed back by the opposite side's hits. Its balance has to follow, or
// its next misses would be spent on the difference.
pub fn Side.give_way(edit self, steering: Steering, opposite: Side) {
  claim @misses == old @misses and min(old @balance, 0) <= @balance <= old @balance
  claim @balance == old @balance or steering.has_met(@balance, opposite.balance)
  claim not steering.is_past_meeting(self, opposite)

  @balance = Int(min(i128(@balance), steering.highest_balance(opposite)))
}

// Returns how far the patience can come down toward `wanted`. Debt counts for more as it does, so a
// side that has any has to be left able to take `spare` more misses, and still have a limit.
pub fn Side.eased_patience(
  self,
  steering: Steering,
  wanted: Int,
  spare: Size,
  error_count: Size,
) -> Int {
  require 1 <= wanted <= steering.patience
  claim wanted <= result <= steering.patience
  claim if @balance >= 0 { result == wanted }
  claim every patience in result..steering.patience {
    @balance >= 0 or @wanted_rank(steering.level, patience, error_count) > 0
  }

  if @balance >= 0 { return wanted }

  // This is a new side's rank, in the units of a balance. At a rank of 1, any debt is too much.
  start = i128(error_count + 1) * allowance(steering.level)
  if start <= one_miss { return steering.patience }

  debt = i128(spare) * one_miss - @balance
  divisor = (start - one_miss) * one_miss
  needed = (debt * start + divisor - 1) / divisor
  proof keeps_limit(self, steering.level, error_count, start, needed)
  Int(needed.clamp(wanted, steering.patience))
}

// Returns how far the patience can go toward `wanted` as this side is missed. Debt counts for less
// as the patience rises, which mustn't outweigh the miss.
pub fn Side.patience_after_miss(self, steering: Steering, wanted: Int, opposite: Side) -> Int {
  require wanted >= 1
  claim result == steering.patience or result == wanted or steering.patience < result < wanted
  claim result == steering.patience or steering.outweighs_change(self, opposite, result)

  // Where the sides have met, it's the opposite one that holds this limit, and that mustn't move.
  if @balance >= steering.highest_balance(opposite) { return steering.patience }
  if @balance >= 0 { return wanted }

  debt = -i128(@balance)
  most = steering.patience * (debt + one_miss - allowance(steering.level)) / debt
  Int(min(most, wanted))
}

// Hits that were saved up shrink along with the patience, or they'd pull the limit far inward. Debt
// stays, since misses are paid back in full.
pub fn Side.eased(self, from: Int, to: Int) -> Side {
  require 1 <= to <= from
  claim result.misses == @misses and min(@balance, 0) <= result.balance <= @balance
  claim result.balance == eased_balance(@balance, from, to)

  // Neither hits nor misses take the side further inward than it was.
  claim result.balance * from <= @balance * to

  if @balance <= 0 { self } else { Side { ..self, balance: Int(i128(@balance) * to / from) } }
}

// Returns this side with no hits saved up. Its debt stays, or restarts could let misses run ahead
// without limit.
pub fn Side.restarted(self) -> Side { Side { ..self, balance: min(@balance, 0) } }

// The balance at which `rank_without_crossing` stops a side.
fn Steering.highest_balance(self, opposite: Side) -> i128 {
  claim result >= 0
  claim every balance: Int { @has_met(balance, opposite.balance) == (balance >= result) }

  // Both divisions round up, so that a side isn't stopped just short.
  reserve = i128(@patience) * one_miss
  sum_when_met = (2 * reserve * @level.units + allowance(@level) - 1) / allowance(@level)
  at_median = (sum_when_met + 1) / 2
  max(at_median, sum_when_met - max(i128(opposite.balance), -reserve))
}

// The patience, plus (1 - level) * lag.
pub spec fn raised_patience(level: Level, patience: Int, lag: Int) -> Int {
  patience + lag * (1_000_000 - level.units) / 1_000_000
}

// There are at least (1 + level) / (1 - level) errors.
pub spec fn are_enough(error_count: Size, level: Level) -> Bool {
  error_count * (1_000_000 - level.units) >= 1_000_000 + level.units
}

// The share at the top of this file, of the places that the next error could take among the others.
pub spec fn Side.wanted_rank(self, level: Level, patience: Int, error_count: Size) -> Int {
  claim 0 <= result <= error_count

  reserve = patience * one_miss
  if patience < 1 or @balance <= -reserve or not are_enough(error_count, level) { return 0 }
  places = error_count + 1
  min(
    places * (1_000_000 - level.units) * (reserve + @balance) / (reserve * 2_000_000),
    error_count,
  )
}

// Hits that are saved up fall in proportion to the patience. Nothing else changes with it.
pub spec fn eased_balance(balance: Int, from: Int, to: Int) -> Int {
  if balance > 0 and 0 < to < from { balance * to / from } else { balance }
}

// A miss costs one, and every outcome earns the allowance, until this side has met the opposite.
// An idle hit earns no more than the side owes.
pub spec fn Steering.moves(
  self,
  was: Side,
  now: Side,
  is_miss: Bool,
  opposite: Side,
  is_idle: Bool,
) -> Bool {
  earned = was.balance + allowance(@level)
  if is_miss { return now.balance == earned - one_miss }
  if is_idle { return now.balance == paid_off(was.balance, @level) }
  now.balance == if @has_met(was.balance, opposite.balance) { was.balance } else { earned }
}

// The side hasn't met the opposite one, and after a miss at the new patience, its balance is no
// greater a share of that patience.
pub spec fn Steering.outweighs_change(self, side: Side, opposite: Side, to: Int) -> Bool {
  missed = eased_balance(side.balance, @patience, to) + allowance(@level) - one_miss
  not @has_met(side.balance, opposite.balance) and missed * @patience <= side.balance * to
}

// The balance has gained its allowance, or its debt if that's less.
pub spec fn paid_off(balance: Int, level: Level) -> Int {
  balance + min(allowance(level), max(-balance, 0))
}

// After a hit on both sides, this one has earned its allowance, or else stands where they meet. If
// the hit is idle, it earns no more than it owes.
pub spec fn Steering.earns_or_meets(
  self,
  was: Side,
  now: Side,
  opposite: Side,
  is_idle: Bool,
) -> Bool {
  earned = if is_idle { paid_off(was.balance, @level) } else { was.balance + allowance(@level) }
  now.balance == earned or (now.balance < earned and @has_met(now.balance, opposite.balance))
}

// The side would have met the opposite one with a hit less. Its next miss would be spent on that
// hit, and not on moving its limit.
pub spec fn Steering.is_past_meeting(self, side: Side, opposite: Side) -> Bool {
  @has_met(side.balance - allowance(@level), opposite.balance)
}

// A side with this balance leaves out half of the errors or more, and the opposite side the rest.
spec fn Steering.has_met(self, balance: Int, opposite: Int) -> Bool {
  opaque
  whole = 2_000_000 * @patience * one_miss
  2 * @share(balance) >= whole and @share(balance) + @share(opposite) >= whole
}

// The share at the top of this file, as a numerator over that `whole`.
spec fn Steering.share(self, balance: Int) -> Int {
  (1_000_000 - @level.units) * max(@patience * one_miss + balance, 0)
}

// With the same errors and patience, a higher balance never chooses a more extreme error. So a miss
// can only move a side's rank outward, and a hit can only move it inward.
pub proof fn rank_follows_balance(low: Side, high: Side, steering: Steering, error_count: Size) {
  require low.balance <= high.balance
  claim low.wanted_rank(steering.level, steering.patience, error_count)
    <= high.wanted_rank(steering.level, steering.patience, error_count)
}

// A side that hasn't met the opposite one has the rank that it wants, and wants no higher a rank
// once its balance is a smaller share of the patience.
pub proof fn outweighed_side_moves_out(
  was: Side,
  now: Side,
  opposite: Side,
  steering: Steering,
  to: Int,
) {
  require to >= 1, steering.outweighs_change(was, opposite, to)
  require now.balance
    == eased_balance(was.balance, steering.patience, to) + allowance(steering.level) - one_miss
  claim every count: Size {
    rank = was.wanted_rank(steering.level, steering.patience, count)
    now.wanted_rank(steering.level, to, count) <= rank
      and (rank <= (count + 1) / 2
        or rank + opposite.wanted_rank(steering.level, steering.patience, count) <= count + 1)
  } by {
    rank_follows_share(now, was, steering, to, count)
    unmet_ranks_fit(was, opposite, steering, count)
  }
}

proof fn rank_follows_share(low: Side, high: Side, steering: Steering, to: Int, error_count: Size) {
  require to >= 1, low.balance * steering.patience <= high.balance * to
  claim low.wanted_rank(steering.level, to, error_count)
    <= high.wanted_rank(steering.level, steering.patience, error_count)

  if low.wanted_rank(steering.level, to, error_count) == 0 { return }

  start = (error_count + 1) * (1_000_000 - steering.level.units)
  low_reserve = to * one_miss
  high_reserve = steering.patience * one_miss
  low_left = low_reserve + low.balance
  high_left = high_reserve + high.balance
  quotient_follows_ratio(
    start * low_left,
    low_reserve * 2_000_000,
    start * high_left,
    high_reserve * 2_000_000,
  )
}

proof fn quotient_follows_ratio(a: Int, b: Int, c: Int, d: Int) {
  require a >= 0, b > 0, c >= 0, d > 0, a * d <= c * b
  claim a / b <= c / d

  prove (a / b) * b * d <= a * d
}

proof fn unmet_ranks_fit(side: Side, opposite: Side, steering: Steering, error_count: Size) {
  require not steering.has_met(side.balance, opposite.balance)
  claim side.wanted_rank(steering.level, steering.patience, error_count) <= (error_count + 1) / 2
    or side.wanted_rank(steering.level, steering.patience, error_count)
        + opposite.wanted_rank(steering.level, steering.patience, error_count)
      <= error_count + 1

  places = error_count + 1
  whole = steering.patience * one_miss * 2_000_000
  own = places * steering.share(side.balance)
  other = places * steering.share(opposite.balance)

  // This side's rank is at most its share of the places.
  prove side.wanted_rank(steering.level, steering.patience, error_count) <= own / whole

  // The opposite side's rank is at most its share of the places too.
  prove opposite.wanted_rank(steering.level, steering.patience, error_count) <= other / whole
  if 2 * steering.share(side.balance) < whole {
    prove 2 * (own / whole) <= places
  } else {
    prove own / whole + other / whole <= places
  }
}

// Sides that have met leave no room between their errors.
pub proof fn met_ranks_touch(side: Side, opposite: Side, steering: Steering, error_count: Size) {
  claim if steering.has_met(side.balance, opposite.balance)
      and are_enough(error_count, steering.level) {
    side.wanted_rank(steering.level, steering.patience, error_count)
        + opposite.wanted_rank(steering.level, steering.patience, error_count)
      >= error_count
  }

  if not (steering.has_met(side.balance, opposite.balance)
      and are_enough(error_count, steering.level)) {
    return
  }

  places = error_count + 1
  whole = steering.patience * one_miss * 2_000_000
  own = places * steering.share(side.balance)
  other = places * steering.share(opposite.balance)
  prove own + other >= places * whole
  prove own / whole + other / whole >= error_count
}

// If the sides have met, they still have when this one's balance and their sum are no lower.
pub proof fn meeting_holds_further_in(steering: Steering) {
  claim every low: Int, low_opposite: Int, high: Int, high_opposite: Int {
    if low <= high
        and low + low_opposite <= high + high_opposite
        and steering.has_met(low, low_opposite) {
      steering.has_met(high, high_opposite)
    }
  }
}

// A side has a limit with any patience that's large enough beside its debt.
proof fn keeps_limit(side: Side, level: Level, error_count: Size, start: Int, needed: Int) {
  require start == (error_count + 1) * allowance(level), start > one_miss, side.balance < 0
  require -side.balance * start <= needed * ((start - one_miss) * one_miss)
  claim every patience: Int {
    patience < needed or side.wanted_rank(level, patience, error_count) > 0
  } by {
    if patience >= needed {
      prove needed * (start - one_miss) <= patience * (start - one_miss)
    }
  }
}
