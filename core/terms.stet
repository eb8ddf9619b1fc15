// The forecast and the intervals that a ticket was issued with. They're held in full, since two
// predictions could share a hash.
import bytes { Bytes }
import json { Json }
import ./interval { Finite, Interval, Level }

// A float that's held as its bits, so that a ticket can be the key of a Map.
data Bits { bits: u64 }

fn Bits.new(value: F64) -> Bits { Bits { bits: value.bits() } }

fn Bits.value(self) -> F64 { F64.from_bits(@bits) }

// It's saved as the float, since many readers of JSON would round so large an integer.
pub Bits is StandIn {
  fn stand_in(self) -> F64 { @value() }
  fn from_stand_in(take value: F64) -> Bits? { Bits.new(value) }
}

data IntervalBits { level: Level, lower: Bits?, upper: Bits? }

fn IntervalBits.new(interval: Interval) -> IntervalBits {
  claim result.matches(interval)

  IntervalBits {
    level: interval.level,
    lower: interval.lower.map(limit => Bits.new(limit)),
    upper: interval.upper.map(limit => Bits.new(limit)),
  }
}

fn IntervalBits.matches(self, interval: Interval) -> Bool {
  @level == interval.level
    and @lower?.value() == interval.lower
    and @upper?.value() == interval.upper
}

pub type Terms { forecast: Bits, intervals: List<IntervalBits> }

pub Terms is Equal
pub Terms is Json, Bytes

pub fn Terms.new(forecast: Finite, intervals: [Interval]) -> Terms {
  claim result.matches(forecast, intervals)

  Terms { forecast: Bits.new(forecast), intervals: intervals.map(each => IntervalBits.new(each)) }
}

pub fn Terms.matches(self, forecast: Finite, intervals: [Interval]) -> Bool {
  @forecast.value() == forecast
    and @intervals.size == intervals.size
    and every at, interval in intervals { @intervals[at].matches(interval) }
}

// This keeps a ticket printable.
pub Terms is Shown {
  fn text(self) -> Text { json.encode(self) }
}
