// The basis and the intervals that a ticket was issued with. They're held in full, since two
// predictions could share a hash.
import bytes { Bytes }
import json { Json }
import ./basis { Basis }
import ./interval { Interval, Level }

// A float that's held as its bits, so that a ticket can be the key of a Map.
data Bits { bits: u64 }

fn Bits.new(value: F64) -> Bits { Bits { bits: value.bits() } }

fn Bits.value(self) -> F64 { F64.from_bits(@bits) }

// It's saved as the float, since many readers of JSON would round so large an integer.
pub Bits is StandIn {
  fn stand_in(self) -> F64 { @value() }
  fn from_stand_in(take value: F64) -> Bits? { Bits.new(value) }
}

data IntervalBits { level: Level, lower: Bits?, upper: Bits? }

fn IntervalBits.new(interval: Interval) -> IntervalBits {
  claim result.matches(interval)

  IntervalBits {
    level: interval.level,
    lower: interval.lower.map(limit => Bits.new(limit)),
    upper: interval.upper.map(limit => Bits.new(limit)),
  }
}

fn IntervalBits.matches(self, interval: Interval) -> Bool {
  @level == interval.level
    and @lower?.value() == interval.lower
    and @upper?.value() == interval.upper
}

// This can't hold a Basis, since a key can't hold floats, and saved tickets have these fields side
// by side. A scale of 1 is left out, as it is in the tickets from before there were scales.
pub type Terms {
  forecast: Bits,
  intervals: List<IntervalBits>,
  scale: Bits? = none,
  floor: Bits? = none,
  ceiling: Bits? = none,
}

pub Terms is Equal
pub Terms is Json, Bytes

// This and `are_terms_of` aren't methods, since callers can see Terms, and Basis is private.
pub fn terms_of(basis: Basis, intervals: [Interval]) -> Terms {
  claim are_terms_of(result, basis, intervals)

  Basis { forecast, scale, floor, ceiling } = basis
  Terms {
    forecast: Bits.new(forecast),
    intervals: intervals.map(each => IntervalBits.new(each)),
    scale: if scale == 1.0 { none } else { Bits.new(scale) },
    floor: floor.map(least => Bits.new(least)),
    ceiling: ceiling.map(most => Bits.new(most)),
  }
}

pub fn are_terms_of(terms: Terms, basis: Basis, intervals: [Interval]) -> Bool {
  terms.forecast.value() == basis.forecast
    and (terms.scale?.value() else 1.0) == basis.scale
    and terms.floor?.value() == basis.floor
    and terms.ceiling?.value() == basis.ceiling
    and terms.intervals.size == intervals.size
    and every at, interval in intervals { terms.intervals[at].matches(interval) }
}

// Terms print as their JSON. That lets this package's own code interpolate a ticket, but a program
// that imports the package still can't, and prints one with `json.encode`.
pub Terms is Shown {
  fn text(self) -> Text { json.encode(self) }
}
