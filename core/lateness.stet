// How late a series' recent outcomes have been. Time is counted in outcomes, so one is late by the
// number of others that were reported while it was open. Only outcomes reach this module, so a
// prediction that's withdrawn or never closed can't affect it.
import bytes { Bytes }
import json { Json }
import ./older_saves

// A round ends with the first outcome that was predicted at least this far into it. Going by the
// prediction keeps a batch in one round, so that its first outcomes aren't taken for a recovery.
const round_length = 200

// Counts the outcomes of the predictions that were open at one moment. That many were open at once,
// whichever of the others turn out to have no outcome.
pub data Crowd {
  // The moment is just before the outcome that came after this many others.
  start: Size,
  size: Size = 0,

  // The largest that any crowd has been.
  largest: Size = 0,
} where size <= largest

// Counts the outcome of a prediction that was made after `judged_before` outcomes. A new crowd
// starts once half of the outcomes since this one's start are of later predictions.
fn Crowd.after(self, judged_before: Int, judged: Size) -> Crowd {
  if judged_before <= @start {
    return Crowd { start: @start, size: @size + 1, largest: max(@largest, @size + 1) }
  }

  if judged + 1 - @start < 2 * @size { return self }
  Crowd { start: judged, size: 1, largest: max(@largest, 1) }
}

pub type Lateness {
  // A running average of their lateness.
  pub readonly lag: Size,

  // How many outcomes came before this round, and the highest that the lag has been in it.
  pub readonly round_start: Size,
  pub readonly peak: Size,

  // There's none before the first outcome, or in an older save.
  pub readonly crowd: Crowd? = none,
}
  claim @lag <= @peak

pub Lateness is Json, Bytes

pub fn Lateness.new(lag: Size, judged: Size) -> Lateness {
  Lateness { lag, round_start: judged, peak: lag }
}

fn Lateness.largest_crowd(self) -> Size { @crowd?.largest else 0 }

// The limit on misses goes by how many predictions were open at once, so the lag mustn't pass a
// number that are known to have been.
pub fn Lateness.lag_limit(self) -> Size { max(@largest_crowd(), older_saves.assumed_crowd(self)) }

// Counts an outcome that comes after `judged` others. If it ends a round, this returns that round's
// peak.
pub fn Lateness.add(edit self, late_by: Size, judged: Size) -> Size? {
  claim @lag <= max(old @lag, late_by)
  claim @lag <= max(@crowd?.largest else 0, old @peak)
  claim if old @lag < min(late_by, @lag_limit()) { old @lag < @lag <= old @lag + old @lag / 10 + 1 }

  claim if late_by < old @lag { late_by <= @lag < old @lag }
  claim (result is not none) == (judged - late_by >= old @round_start + round_length)
  claim if result is some(peak) {
    peak == max(old @peak, @lag) and @peak == @lag and @round_start == judged + 1
  } else {
    @peak == max(old @peak, @lag) and @round_start == old @round_start
  }

  @crowd = (@crowd else Crowd { start: judged }).after(judged - late_by, judged)

  // The lag rises by about a tenth at most, so that a few stragglers hardly move it.
  most = @lag_limit()
  step = (late_by - @lag).abs().ceil_div(100)
  @lag = if late_by < @lag { @lag - step } else { min(@lag + min(step, @lag / 10 + 1), most) }

  @peak = max(@peak, @lag)
  if judged - late_by < @round_start + round_length { return none }

  peak = @peak
  @round_start = judged + 1
  @peak = @lag
  peak
}
