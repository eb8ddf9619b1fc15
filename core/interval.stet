// An interval around a forecast, and how an actual value is judged against it.
import bytes { Bytes }
import json { Json }

pub type Fraction = Decimal(6)

// The share of outcomes that should fall inside their intervals, such as 0.9.
pub type Level = Fraction where 0 < it < 1

pub type Finite = F64 where it.is_finite()

// The limits are part of the interval. A limit that's none means that its side is unbounded.
pub data Interval { level: Level, lower: Finite?, upper: Finite? }

pub Interval is Json, Bytes

// Where an actual value fell.
pub type Verdict = below | inside | above

pub fn Interval.contains(self, value: Finite) -> Bool {
  (@lower is not some(lower) or lower <= value) and (@upper is not some(upper) or value <= upper)
}

pub fn Interval.judge(self, actual: Finite) -> Verdict {
  claim (result == :inside) == @contains(actual)
  claim (result == :below) == (@lower is some(lower) and actual < lower)

  if @lower is some(lower) and actual < lower { return :below }
  if @upper is some(upper) and actual > upper { return :above }
  :inside
}

pub fn Interval.is_bounded(self) -> Bool { @lower is not none and @upper is not none }

pub fn Interval.is_point(self) -> Bool { @is_bounded() and @lower == @upper }

// Moves each limit out just far enough to enclose the inner interval.
pub fn Interval.widened_around(self, inner: Interval) -> Interval {
  claim result.level == @level and result.just_encloses(self, inner)

  Interval {
    level: @level,
    lower: if @lower is some(own) and inner.lower is some(other) { min(own, other) } else { none },
    upper: if @upper is some(own) and inner.upper is some(other) { max(own, other) } else { none },
  }
}

pub spec fn Interval.is_empty(self) -> Bool {
  @lower is some(lower) and @upper is some(upper) and lower > upper
}

pub spec fn Interval.encloses(self, inner: Interval) -> Bool {
  (@lower is not some(own) or (inner.lower is some(other) and own <= other))
    and (@upper is not some(own) or (inner.upper is some(other) and other <= own))
}

// It encloses both intervals, and is no wider than that takes.
pub spec fn Interval.just_encloses(self, first: Interval, second: Interval) -> Bool {
  @encloses(first)
    and @encloses(second)
    and (@lower == first.lower or @lower == second.lower)
    and (@upper == first.upper or @upper == second.upper)
}

// No proof needs this. It checks `encloses` itself: the claims about nested intervals only compare
// limits, and this shows that a higher level then contains every value that a lower one does.
pub proof fn enclosing_loses_no_value(outer: Interval, inner: Interval, value: Finite) {
  require outer.encloses(inner), inner.contains(value)
  claim outer.contains(value)
}

Interval is Shown {
  fn text(self) -> Text {
    percent = (@level * 100).text().without_trailing_zeros()
    "{percent}%: {limit_text(@lower)} to {limit_text(@upper)}"
  }
}

fn limit_text(limit: Finite?) -> Text {
  if limit is some(value) { "{value}" } else { "unbounded" }
}
