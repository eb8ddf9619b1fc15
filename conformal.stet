// Wraps point forecasts in intervals that correct themselves, by adaptive conformal prediction.
//
// Give a Tracker each forecast, and it returns intervals and a ticket. Report the actual value with
// that ticket when it's known. Each horizon and group learns from its own errors and misses.

pub module

import bytes { Bytes }
import json { Json }
import ./core/basis { Basis }
import ./core/errors
import ./core/interval
import ./core/older_saves
import ./core/outcome { Outcome }
import ./core/series { Issued, Levels, Series }
import ./core/terms { are_terms_of, terms_of }
import ./core/track

pub type Coverage = track.Coverage
pub type Finite = interval.Finite
pub type Fraction = interval.Fraction
pub type Interval = interval.Interval
pub type Level = interval.Level
pub type Scale = basis.Scale
pub type Terms = terms.Terms
pub type Verdict = interval.Verdict
pub type Window = errors.Window

pub type ChosenLevels = List<Level> where it.size >= 1, "needs a level"

// The upper limit keeps the steering's exact arithmetic from overflowing.
pub type Patience = Int where 1 <= it <= 1_000_000_000

pub data Settings {
  // The long-run coverages to steer toward, in any order. Each prediction has an interval for each.
  levels: ChosenLevels = [0.9],

  // The horizons that have levels of their own, in place of those.
  levels_by_horizon: Map<Int, ChosenLevels> = Map(),

  // How many recent errors each horizon and group keeps. A level needs at least
  // (1 + level) / (1 - level) of them to have any limits, which is 19 for 90% and 199 for 99%.
  // They're the last to be reported, so this has to hold at least a whole batch of outcomes.
  window: Window = 500,

  // How many misses beyond its allowance make a side unbounded. A small number corrects quickly,
  // and a large one gives steadier intervals. It's raised for as long as outcomes come late.
  // If n forecasts overlap, choose at least 5 * n, and a window of at least 100 * n.
  patience: Patience = 10,
}

// Names one prediction. Keep all of it, since an older save or another Tracker may give the same
// number to a different prediction.
pub data Ticket {
  horizon: Int,
  group: Text,
  number: Int,

  // The rest of the prediction that it came with. Only the oldest saved tickets lack this, as
  // core/older_saves.stet explains.
  terms: Terms? = none,
}

pub Ticket is Json, Bytes

fn ticket_for(
  horizon: Int,
  group: Str,
  number: Int,
  given: Basis,
  intervals: [Interval],
) -> Ticket {
  Ticket { horizon, group, number, terms: terms_of(given, intervals) }
}

// Whether the prediction that's open at this ticket's number is the one that it came with.
fn Ticket.matches(self, issued: Issued) -> Bool {
  own = @terms else return older_saves.is_from_first_version(issued)
  are_terms_of(own, issued.basis(), issued.intervals)
}

// The intervals go from the lowest level to the highest, and each contains those before it.
// Callers read `prediction.forecast` and its neighbors, so those aren't wrapped in a Basis.
pub data Prediction {
  ticket: Ticket,
  forecast: Finite,
  scale: Scale = 1.0,
  floor: Finite? = none,
  ceiling: Finite? = none,
  intervals: List<Interval>,
}

pub Prediction is Json

fn prediction_of(take ticket: Ticket, given: Basis, take intervals: List<Interval>) -> Prediction {
  Basis { forecast, scale, floor, ceiling } = given
  Prediction { ticket, forecast, scale, floor, ceiling, intervals }
}

internal spec fn Prediction.basis(self) -> Basis {
  Basis { forecast: @forecast, scale: @scale, floor: @floor, ceiling: @ceiling }
}

// Returns the interval at a level, or none if that isn't one of the chosen levels.
pub fn Prediction.at(self, level: Level) -> Interval? {
  claim (result is not none) == @intervals.any(each => each.level == level)
  claim if result is some(found) { found.level == level and @intervals.has(found) }

  try @intervals.first_where(each => each.level == level)
}

pub type Refusal =
  | not_finite
  | unknown_ticket
  | already_closed
  | scale_not_positive
  | floor_above_ceiling
  | impossible_outcome
  | never_predicted

Refusal is Shown {
  fn text(self) -> Text {
    match self {
      :not_finite => "a forecast, scale, floor, ceiling or actual value has to be a finite number"
      :unknown_ticket => "this tracker didn't issue that ticket"
      :already_closed => "that ticket has already been reported or withdrawn"
      :scale_not_positive => "a scale has to be above 0"
      :floor_above_ceiling => "a floor can't be above its ceiling"
      :impossible_outcome => "that outcome is below its prediction's floor or above its ceiling"
      :never_predicted => "nothing has been predicted for that horizon and group"
    }
  }
}

data SeriesKey { horizon: Int, group: Text }

fn Ticket.key(self) -> SeriesKey { SeriesKey { horizon: @horizon, group: @group } }

pub type Tracker { settings: Settings, series: Map<SeriesKey, Series> }
  // Each series was started by a prediction, and is set up as the settings say.
  claim every _, found in @series {
    found.issued >= 1 and found.patience == @settings.patience and found.window == @settings.window
  }

  // allow(slow-guard): it only compares each series' levels, and a caller chooses just a few.
  claim every key, found in @series { @settings.gives_levels(key.horizon, found.levels()) }
  claim every pub method { identical(@settings, old @settings) }

  // A prediction that was made before a restart is never taken for one that was made since.
  claim every pub method {
    every key, was in old @series {
      @series.get(key) is some(now) and now.restarted_at() >= was.restarted_at()
    }
  }

// Saving a tracker keeps its open predictions too, so their tickets still work once it's loaded.
pub Tracker is Json { is_saved = true }
pub Tracker is Bytes

pub fn Tracker.new(take settings: Settings = Settings {}) -> Tracker {
  claim identical(result.settings, old settings) and result.series.is_empty()

  Tracker { settings, series: Map() }
}

// Issues intervals for a forecast. The horizon says how far ahead it looks, in any unit, and the
// group says what it's of, such as a bus route. Forecasts share their errors only if both are
// equal.
//
// The scale says how large this prediction's error is expected to be, beside the others that it
// shares its errors with. The floor and the ceiling are the least and the most that its outcome can
// be, and no limit goes past them.
pub fn Tracker.predict(
  edit self,
  forecast: F64,
  horizon: Int,
  group: Str = "",
  scale: F64 = 1.0,
  floor: F64? = none,
  ceiling: F64? = none,
) -> Prediction fails Refusal {
  spec are_finite = forecast.is_finite()
    and scale.is_finite()
    and (floor is not some(low) or low.is_finite())
    and (ceiling is not some(high) or high.is_finite())
  spec are_crossed = floor is some(least) and ceiling is some(most) and least > most

  claim succeeds == (are_finite and scale > 0.0 and not are_crossed)
  claim (fails :not_finite) == not are_finite
  claim (fails :scale_not_positive) == (are_finite and scale <= 0.0)
  claim (fails :floor_above_ceiling) == (are_finite and scale > 0.0 and are_crossed)
  claim if fails { identical(self, old self) }
  claim if succeeds {
    result.ticket.horizon == horizon
      and result.ticket.group == group
      and result.forecast == forecast
      and result.scale == scale
      and result.floor == floor
      and result.ceiling == ceiling
  }

  claim if succeeds {
    @settings.gives_levels(horizon, result.intervals.map(each => each.level))
  }

  claim if succeeds { series.are_nested(result.intervals) }
  claim if succeeds {
    @series.get(result.ticket.key()) is some(found)
      and every each in result.intervals { track.is_supported(each, found.errors, result.basis()) }
  }

  claim if succeeds {
    every each in result.intervals { basis.stays_within(each, result.floor, result.ceiling) }
  }

  // Each limit comes from just the error that the steering asks for.
  claim if succeeds {
    @series.get(result.ticket.key()) is some(found)
      and found.would_issue(result.intervals, result.basis())
  }

  // The ticket is new, and the tracker holds just what the caller was given.
  claim if succeeds {
    not (old self).has_issued(result.ticket) and @has_issued(result.ticket)
  }

  claim if succeeds {
    @issued_for(result.ticket) is some(kept)
      and identical(kept.forecast, forecast)
      and identical(kept.basis(), result.basis())
      and identical(kept.intervals, result.intervals)
  }

  claim if succeeds {
    result.ticket.terms is some(own) and are_terms_of(own, result.basis(), result.intervals)
  }

  claim if succeeds { @only_changed(old self, result.ticket) }
  claim if succeeds { @has_learned_nothing(old self, result.ticket.key()) }

  given = checked_basis(forecast, scale, floor, ceiling)
  key = SeriesKey { horizon, group }
  edit found = @series.get_or_insert_by(key, () => @settings.new_series(horizon))
  (number, intervals) = found.issue(given)
  prediction_of(ticket_for(horizon, group, number, given, intervals), given, intervals)
}

fn checked_basis(forecast: F64, scale: F64, floor: F64?, ceiling: F64?) -> Basis fails Refusal {
  (point, size) = (finite(forecast), finite(scale))
  (least, most) = (floor.map(finite), ceiling.map(finite))
  if size <= 0.0 { fail :scale_not_positive }
  if not basis.leave_room(least, most) { fail :floor_above_ceiling }
  Basis { forecast: point, scale: size, floor: least, ceiling: most }
}

fn finite(value: F64) -> Finite fails Refusal { Finite.of(value) else fail :not_finite }

fn Settings.new_series(self, horizon: Int) -> Series {
  claim @gives_levels(horizon, result.levels())

  var levels = (@levels_by_horizon.get(horizon) else @levels).sorted()
  levels.dedup()
  Series.new(Levels(levels), @window, @patience)
}

// Judges an actual value against the intervals that were issued with this ticket, and learns from
// it. Returns a verdict for each of them, in the same order. Outcomes may be reported in any order.
// One that's outside its prediction's floor or ceiling is refused, and the prediction stays open.
pub fn Tracker.report(edit self, ticket: Ticket, actual: F64) -> ignorable List<Verdict>
    fails Refusal {
  spec is_impossible = (old self).issued_for(ticket) is some(kept)
    and basis.is_outside(actual, kept.floor, kept.ceiling)

  claim succeeds
    == (actual.is_finite() and (old self).issued_for(ticket) is not none and not is_impossible)
  claim if fails { identical(self, old self) } else { @open_at(ticket) is none }
  claim @only_changed(old self, ticket)
  claim (fails :already_closed) == (actual.is_finite() and (old self).has_closed(ticket))
  claim (fails :impossible_outcome) == (actual.is_finite() and is_impossible)

  // core/outcome.stet gives each of these rules.
  claim if succeeds {
    @outcome_since(old self, ticket, actual) is some(outcome)
      and outcome.is_judged_as_issued(result)
      and outcome.keeps_its_error()
      and outcome.raises_patience_only_if_late()
      and every step in outcome.steps() {
        step.counts_once()
          and step.settles_patience(outcome.was.errors.size())
          and step.moves_balances()
          and step.moves_ranks()
          and step.never_tightens_missed_side()
          and step.saves_no_idle_hit()
          and step.saves_no_hit_past_meeting()
          and step.adds_at_most_one_miss()
      }
  }

  value = finite(actual)
  edit found = @series.get(ticket.key()) else fail :unknown_ticket
  if is_mistaken(found, ticket) { fail :unknown_ticket }
  if found.open.get(ticket.number) is some(issued) and not issued.basis().allows(value) {
    fail :impossible_outcome
  }

  found.judge(ticket.number, value) else fail why_not_open(found, ticket.number)
}

// Closes a prediction whose outcome will never be known, such as a canceled trip's. It counts as
// neither a hit nor a miss. A prediction stays in memory until it's reported or withdrawn.
pub fn Tracker.withdraw(edit self, ticket: Ticket) fails Refusal {
  claim succeeds == ((old self).issued_for(ticket) is not none)
  claim if fails { identical(self, old self) } else { @open_at(ticket) is none }
  claim @only_changed(old self, ticket)
  claim (fails :already_closed) == (old self).has_closed(ticket)
  claim if succeeds { @has_learned_nothing(old self, ticket.key()) }

  edit found = @series.get(ticket.key()) else fail :unknown_ticket
  if is_mistaken(found, ticket) { fail :unknown_ticket }
  if not found.withdraw(ticket.number) { fail why_not_open(found, ticket.number) }
}

// The ticket's number is open, but for another prediction.
fn is_mistaken(found: Series, ticket: Ticket) -> Bool {
  found.open.get(ticket.number) is some(issued) and not ticket.matches(issued)
}

fn why_not_open(found: Series, number: Int) -> Refusal {
  if 0 <= number < found.issued { :already_closed } else { :unknown_ticket }
}

// Has a horizon and group learn its ranges again, after a change that makes its old errors useless.
// It forgets those errors and the hits that it had saved up. It keeps its record, the misses that
// it owes, and what it knows of how late outcomes come. A prediction that's open is still judged
// and counted, and its miss is owed, but its error isn't kept and its hit isn't saved up.
pub fn Tracker.restart(edit self, horizon: Int, group: Str = "") fails Refusal {
  spec key = SeriesKey { horizon, group }

  claim succeeds == (old @series).has(key)
  claim if fails { (fails :never_predicted) and identical(self, old self) }
  claim if (old @series).get(key) is some(was) {
    @series.get(key) is some(now) and now.has_restarted(was)
  }

  claim every other: SeriesKey {
    other == key or identical(@series.get(other), (old @series).get(other))
  }

  claim @records() == (old self).records()

  edit found = @series.get(SeriesKey { horizon, group }) else fail :never_predicted
  found.restart()
}

// Returns a prediction as it was issued, or none if it isn't waiting for its outcome.
pub fn Tracker.open_prediction(self, ticket: Ticket) -> Prediction? {
  claim (result is not none) == (@issued_for(ticket) is not none)
  claim if result is some(prediction) and @issued_for(ticket) is some(kept) {
    prediction.ticket == ticket
      and identical(prediction.basis(), kept.basis())
      and prediction.intervals == kept.intervals
  }

  issued = try @find_open(ticket)
  prediction_of(ticket, issued.basis(), issued.intervals)
}

internal fn Tracker.find_open(self, ticket: Ticket) -> read Issued? {
  found = try @series.get(ticket.key())
  issued = try found.open.get(ticket.number)
  if ticket.matches(issued) { issued } else { none }
}

// Returns the tickets of a horizon and group that are waiting for their outcomes, oldest first.
pub fn Tracker.open_tickets(self, horizon: Int, group: Str = "") -> List<Ticket> {
  claim every ticket in result {
    ticket.horizon == horizon and ticket.group == group and @issued_for(ticket) is not none
  }

  claim every ticket: Ticket {
    if ticket.horizon == horizon and ticket.group == group and @open_at(ticket) is not none {
      result.any(each => each.number == ticket.number)
    }
  }

  claim every at in 1..result.size { result[at - 1].number < result[at].number }

  found = @series.get(SeriesKey { horizon, group }) else return []
  found.open.keys().sorted().map(number => {
    issued = found.open.get(number) else panic("it's one of the keys")
    ticket_for(horizon, group, number, issued.basis(), issued.intervals)
  })
}

// The record of one horizon and group. Its coverage goes from the lowest level to the highest.
pub data Record {
  horizon: Int,
  group: Text,
  issued: Size,
  withdrawn: Size,
  open: Size,

  // The most predictions that have been open at once.
  most_open: Size,
  coverage: List<Coverage>,
}

pub Record is Json

// Returns none if nothing has been predicted for this horizon and group.
pub fn Tracker.record(self, horizon: Int, group: Str = "") -> Record? {
  claim (result is not none) == @series.has(SeriesKey { horizon, group })
  claim if result is some(record) {
    @is_true_record(record) and record.horizon == horizon and record.group == group
  }

  key = SeriesKey { horizon, group }
  record_of(key, try @series.get(key))
}

// Returns every record, in the order of their first predictions.
pub fn Tracker.records(self) -> List<Record> {
  claim result.size == @series.size
  claim every record in result { @is_true_record(record) }
  claim every at, key in @series.keys() {
    result[at].horizon == key.horizon and result[at].group == key.group
  }

  @series.map((key, found) => record_of(key, found))
}

fn record_of(key: SeriesKey, found: Series) -> Record {
  claim result.rises_with_level() and result.adds_up() and result.limits_misses(found.patience)

  Record {
    horizon: key.horizon,
    group: key.group,
    issued: found.issued,
    withdrawn: found.withdrawn,
    open: found.open.size,
    most_open: found.most_open,
    coverage: found.coverage(),
  }
}

// The claims above are written in terms of these definitions.

// These are all of the levels that the settings give this horizon, and no others.
spec fn Settings.gives_levels(self, horizon: Int, levels: [Level]) -> Bool {
  opaque
  chosen = @levels_by_horizon.get(horizon) else @levels
  (every level in levels { chosen.has(level) }) and every level in chosen { levels.has(level) }
}

internal spec fn Tracker.series_at(self, horizon: Int, group: Str) -> Series? {
  @series.get(SeriesKey { horizon, group })
}

internal spec fn Tracker.has_issued(self, ticket: Ticket) -> Bool {
  @series.get(ticket.key()) is some(found) and 0 <= ticket.number < found.issued
}

// The prediction that's open at a ticket's number, whether or not the ticket came with it.
internal spec fn Tracker.open_at(self, ticket: Ticket) -> Issued? {
  found = @series.get(ticket.key()) else return none
  found.open.get(ticket.number)
}

// What was issued with a ticket, while it's open.
spec fn Tracker.issued_for(self, ticket: Ticket) -> Issued? {
  issued = @open_at(ticket) else return none
  if ticket.matches(issued) { issued } else { none }
}

// A ticket's outcome, with its series as it was then and as it is now.
spec fn Tracker.outcome_since(self, before: Tracker, ticket: Ticket, actual: F64) -> Outcome? {
  was = before.series.get(ticket.key()) else return none
  now = @series.get(ticket.key()) else return none
  prediction = before.issued_for(ticket) else return none
  value = Finite.of(actual) else return none
  Outcome { was, now, number: ticket.number, prediction, actual: value }
}

internal fn Ticket.has_number_of(self, other: Ticket) -> Bool {
  @horizon == other.horizon and @group == other.group and @number == other.number
}

spec fn Tracker.has_closed(self, ticket: Ticket) -> Bool {
  @has_issued(ticket) and @open_at(ticket) is none
}

// Other horizons and groups are untouched, other numbers are as they were, and no ticket is
// forgotten.
spec fn Tracker.only_changed(self, before: Tracker, ticket: Ticket) -> Bool {
  (every key: SeriesKey {
    key == ticket.key() or identical(@series.get(key), before.series.get(key))
  })
    and (every other: Ticket {
      other.has_number_of(ticket) or identical(@open_at(other), before.open_at(other))
    })
    and every other: Ticket {
      if before.has_issued(other) { @has_issued(other) }
    }
}

// This series' errors, steering and coverage are as they were. If it's new, it has none yet.
spec fn Tracker.has_learned_nothing(self, before: Tracker, key: SeriesKey) -> Bool {
  now = @series.get(key) else return false
  if before.series.get(key) is some(was) { return now.has_learned_nothing(was) }
  now.errors.size() == 0 and every each in now.tracks { each.coverage().judged() == 0 }
}

// The record shows just what its series holds, and keeps the three rules below.
spec fn Tracker.is_true_record(self, record: Record) -> Bool {
  @series.get(SeriesKey { horizon: record.horizon, group: record.group }) is some(found)
    and record.issued == found.issued
    and record.withdrawn == found.withdrawn
    and record.most_open == found.most_open
    and record.open == found.open.size
    and record.coverage == found.tracks.map(each => each.coverage())
    and record.rises_with_level()
    and record.adds_up()
    and record.limits_misses(@settings.patience)
}

// A higher level has covered at least as many outcomes as the one before it.
spec fn Record.rises_with_level(self) -> Bool {
  every at in 1..@coverage.size {
    @coverage[at].level > @coverage[at - 1].level
      and @coverage[at].inside >= @coverage[at - 1].inside
  }
}

// Every prediction is open, or withdrawn, or counted once at each level.
spec fn Record.adds_up(self) -> Bool {
  every each in @coverage {
    @issued == @open + @withdrawn + each.inside + each.below + each.above
  }
}

// On each side, misses <= judged * (1 - level) / 2 + patience + 2 * most_open.
spec fn Record.limits_misses(self, patience: Int) -> Bool {
  every each in @coverage {
    2_000_000 * (max(each.below, each.above) - patience - 2 * @most_open)
      <= (each.inside + each.below + each.above) * (1_000_000 - each.level.units)
  }
}
