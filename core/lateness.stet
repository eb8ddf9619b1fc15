// How late a series' recent outcomes have been. Time is counted in outcomes, so one is late by the
// number of others that were reported while it was open.
import bytes { Bytes }
import json { Json }

// A round ends with the first outcome that was predicted at least this far into it. Going by the
// prediction keeps a batch in one round, so that its first outcomes aren't taken for a recovery.
const round_length = 200

pub type Lateness {
  // A running average of their lateness.
  pub readonly lag: Size,

  // How many outcomes came before this round, and the highest that the lag has been in it.
  pub readonly round_start: Size,
  pub readonly peak: Size,
}
  claim @lag <= @peak

pub Lateness is Json, Bytes

pub fn Lateness.new(lag: Size, judged: Size) -> Lateness {
  Lateness { lag, round_start: judged, peak: lag }
}

// Counts an outcome that comes after `judged` others. If it ends a round, this returns that round's
// peak.
pub fn Lateness.add(edit self, late_by: Size, judged: Size, most_open: Size) -> Size? {
  claim @lag <= max(old @lag, min(late_by, most_open))
  claim if old @lag < min(late_by, most_open) { old @lag < @lag <= old @lag + old @lag / 10 + 1 }
  claim if late_by < old @lag { late_by <= @lag < old @lag }
  claim (result is not none) == (judged - late_by >= old @round_start + round_length)
  claim if result is some(peak) {
    peak == max(old @peak, @lag) and @peak == @lag and @round_start == judged + 1
  } else {
    @peak == max(old @peak, @lag) and @round_start == old @round_start
  }

  // The lag rises by about a tenth at most, so that a few stragglers hardly move it. The limit on
  // misses goes by most_open, so it mustn't pass that.
  step = (late_by - @lag).abs().ceil_div(100)
  @lag = if late_by < @lag { @lag - step } else { min(@lag + min(step, @lag / 10 + 1), most_open) }

  @peak = max(@peak, @lag)
  if judged - late_by < @round_start + round_length { return none }

  peak = @peak
  self = Lateness.new(@lag, judged + 1)
  peak
}
