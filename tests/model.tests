// Compares the package with a plain model, which keeps a log of everything and works out each
// answer from that. Its levels are in thousandths.
import conformal { Coverage, Interval, Level, Record, Settings, Ticket, Tracker, Verdict }
import random
import ./helpers { reloaded }

data Limits { lower: F64?, upper: F64? }
data Given { forecast: F64, scale: F64 = 1.0, floor: F64? = none, ceiling: F64? = none }
data Entry { ticket: Ticket, given: Given, limits: List<Limits>, outcomes_before: Int }

// The balances are in two-millionths of a miss.
data ModelLevel { per_mille: Int, patience: Int, lower_balance: Int = 0, upper_balance: Int = 0 }

// One horizon and group.
data Model {
  horizon: Int,
  group: Text,
  window: Int,
  patience: Int,
  levels: List<ModelLevel>,
  issued: List<Entry> = [],
  open: List<Entry> = [],
  outcomes: List<(Entry, F64)> = [],
  withdrawn: Int = 0,
  most_open: Int = 0,

  // The lag at first and after each outcome, and how many outcomes came before this round.
  lags: List<Int> = [0],
  round_start: Int = 0,

  // How many outcomes came before this crowd, and the size of the largest so far.
  crowd_start: Int = 0,
  largest_crowd: Int = 0,

  // How many predictions were made before the last restart.
  restarted_at: Int = 0,
}

fn Model.recent_outcomes(self) -> List<(Given, F64)> {
  var kept = List<(Given, F64)>()
  for (entry, actual) in @outcomes {
    if entry.ticket.number >= @restarted_at { kept.push((entry.given, actual)) }
  }

  kept.last_items(@window)
}

fn Model.reserve(self, per_mille: Int) -> Int {
  level = @levels.first_where(each => each.per_mille == per_mille) else panic("it was chosen")
  2_000_000 * level.patience
}

// The share of the errors that a side leaves out, as a numerator over 2000 * reserve.
fn Model.share(self, per_mille: Int, balance: Int) -> Int {
  (1000 - per_mille) * max(@reserve(per_mille) + balance, 0)
}

fn Given.plus(self, error: F64) -> F64 { @forecast + @scale * error }

// The error, as the last two floats on the way to one that reaches the actual value.
fn Given.error(self, actual: F64) -> (F64, F64) {
  var low = (actual - @forecast) / @scale, high = low
  while @plus(low) > actual {
    high = low
    low = low.nextafter(-F64.infinity())
  }

  while @plus(high) < actual {
    low = high
    high = high.nextafter(F64.infinity())
  }

  (low, high)
}

fn Given.confined(self, value: F64) -> F64 {
  value.clamp(@floor else -F64.infinity(), @ceiling else F64.infinity())
}

fn Model.limits(self, given: Given) -> List<Limits> {
  recent = @recent_outcomes().map(((past, actual)) => past.error(actual))
  lows = recent.map(error => error.0).sorted_by(low => low)
  highs = recent.map(error => error.1).sorted_by(high => high)
  slots = recent.size + 1
  var all = List<Limits>(), lowest = recent.size, highest = recent.size
  for level in @levels {
    whole = 2000 * @reserve(level.per_mille)
    var lower = slots * @share(level.per_mille, level.lower_balance) / whole
    var upper = slots * @share(level.per_mille, level.upper_balance) / whole
    if slots * (1000 - level.per_mille) < 2000 {
      lower = 0
      upper = 0
    }

    // While the sides cross, whichever is furthest in steps back.
    while lower + upper > slots {
      furthest = max(lower, upper)
      lower = min(lower, furthest - 1)
      upper = min(upper, furthest - 1)
    }

    lowest = min(lowest, lower)
    highest = min(highest, upper)
    all.push(Limits {
      lower: if lowest == 0 { none } else { given.confined(given.plus(lows[lowest - 1])) },
      upper: if highest == 0 {
        none
      } else {
        given.confined(given.plus(highs[recent.size - highest]))
      },
    })
  }

  all
}

fn Model.predict(edit self, given: Given, ticket: Ticket) -> Entry {
  expect (ticket.horizon, ticket.group, ticket.number) == (@horizon, @group, @issued.size)
  entry = Entry { ticket, given, limits: @limits(given), outcomes_before: @outcomes.size }
  @issued.push(entry)
  @open.push(entry)
  @most_open = max(@most_open, @open.size)
  entry
}

fn Model.has_met(self, per_mille: Int, balance: Int, opposite: Int) -> Bool {
  whole = 2000 * @reserve(per_mille)
  share = @share(per_mille, balance)
  2 * share >= whole and share + @share(per_mille, opposite) >= whole
}

fn Model.next_balance(self, per_mille: Int, balance: Int, opposite: Int, is_miss: Bool) -> Int {
  allowance = 1000 * (1000 - per_mille)
  if is_miss { return balance + allowance - 2_000_000 }
  if @has_met(per_mille, balance, opposite) { balance } else { balance + allowance }
}

// Lowers a balance as far as it can go with the sides still meeting.
fn Model.pushed_back(self, per_mille: Int, balance: Int, opposite: Int) -> Int {
  var lowest = balance
  for step in [1_000_000, 10_000, 100, 1] {
    while @has_met(per_mille, lowest - step, opposite) { lowest -= step }
  }

  lowest
}

fn verdict_of(limits: Limits, actual: F64) -> Verdict {
  if actual < (limits.lower else actual) { return :below }
  if actual > (limits.upper else actual) { :above } else { :inside }
}

// Whether a side could miss half the chosen patience more, and still leave an error out.
fn Model.is_safe(self, level: ModelLevel, balance: Int) -> Bool {
  reserve = 2_000_000 * level.patience
  left = reserve + balance - 2_000_000 * ((@patience + 1) / 2)
  slots = @recent_outcomes().size + 1
  balance >= 0 or slots * (1000 - level.per_mille) * left >= 2000 * reserve
}

fn Model.eased(self, level: ModelLevel, wanted: Int) -> ModelLevel {
  for patience in wanted..level.patience {
    eased = ModelLevel {
      ..level,
      patience,
      lower_balance: min(level.lower_balance, level.lower_balance * patience / level.patience),
      upper_balance: min(level.upper_balance, level.upper_balance * patience / level.patience),
    }

    if @is_safe(eased, eased.lower_balance) and @is_safe(eased, eased.upper_balance) {
      return eased
    }
  }

  level
}

fn Model.count_crowd(edit self, entry: Entry) {
  since =
    @outcomes[@crowd_start..].map(((past, _)) => past.outcomes_before) + [entry.outcomes_before]
  members = since.count(outcomes_before => outcomes_before <= @crowd_start)
  @largest_crowd = max(@largest_crowd, members)
  if since.size - members >= members { @crowd_start = @outcomes.size }
}

// Whether a miss would leave its side no further in, if the level's patience changed like this.
fn Model.may_change(self, was: ModelLevel, now: ModelLevel, verdict: Verdict) -> Bool {
  if verdict == :inside { return true }
  (before, opposite, after) = if verdict == :below {
    (was.lower_balance, was.upper_balance, now.lower_balance)
  } else {
    (was.upper_balance, was.lower_balance, now.upper_balance)
  }

  missed = @next_balance(was.per_mille, after, opposite, is_miss: true)
  not @has_met(was.per_mille, before, opposite) and missed * was.patience <= before * now.patience
}

fn Model.set_patience(edit self, entry: Entry, verdicts: [Verdict]) {
  @count_crowd(entry)
  was = @lags[@outcomes.size]
  gap = @outcomes.size - entry.outcomes_before - was
  step = gap.sign() * ((gap.abs() + 99) / 100)
  lag = min(was + min(step, was / 10 + 1), @largest_crowd)
  @lags.push(lag)
  is_late = entry.outcomes_before < @outcomes.size
  for at, verdict in verdicts {
    level = @levels[at]
    wanted = if is_late { @patience + lag * (1000 - level.per_mille) / 1000 } else { 0 }
    for patience in reverse level.patience + 1..=wanted {
      raised = ModelLevel { ..level, patience }
      if @may_change(level, raised, verdict) {
        @levels[at] = raised
        break
      }
    }
  }

  if entry.outcomes_before < @round_start + 200 { return }
  peak = @lags[@round_start..].max() else panic("one was just added")
  for at, verdict in verdicts {
    level = @levels[at]
    eased = @eased(level, @patience + peak * (1000 - level.per_mille) / 1000)
    if @may_change(level, eased, verdict) { @levels[at] = eased }
  }

  @round_start = @outcomes.size + 1
}

fn Model.report(edit self, entry: Entry, actual: F64) -> List<Verdict> {
  verdicts = entry.limits.map(limits => verdict_of(limits, actual))
  @set_patience(entry, verdicts)
  for at, verdict in verdicts {
    ModelLevel { per_mille, patience, lower_balance: lower, upper_balance: upper } = @levels[at]
    var lower_balance = @next_balance(per_mille, lower, upper, verdict == :below)
    var upper_balance = @next_balance(per_mille, upper, lower, verdict == :above)
    if entry.limits[at] == Limits { lower: actual, upper: actual } {
      lower_balance = min(lower_balance, max(lower, 0))
      upper_balance = min(upper_balance, max(upper, 0))
    }

    is_before_restart = entry.ticket.number < @restarted_at
    if is_before_restart or entry.limits[at].lower is none {
      lower_balance = min(lower_balance, max(lower, 0))
    }

    if is_before_restart or entry.limits[at].upper is none {
      upper_balance = min(upper_balance, max(upper, 0))
    }

    if verdict == :inside {
      lower_balance = @pushed_back(per_mille, lower_balance, upper_balance)
      upper_balance = @pushed_back(per_mille, upper_balance, lower_balance)
    }

    @levels[at] = ModelLevel { per_mille, patience, lower_balance, upper_balance }
  }

  @open.retain(each => each != entry)
  @outcomes.push((entry, actual))
  verdicts
}

fn Model.withdraw(edit self, entry: Entry) {
  @open.retain(each => each != entry)
  @withdrawn += 1
}

fn Model.restart(edit self) {
  @restarted_at = @issued.size
  for edit level in @levels {
    if level.lower_balance > 0 { level.lower_balance = 0 }
    if level.upper_balance > 0 { level.upper_balance = 0 }
  }
}

fn Model.coverage(self, at: Int) -> Coverage {
  verdicts = @outcomes.map(((entry, actual)) => verdict_of(entry.limits[at], actual))
  limits = @outcomes.map(((entry, _)) => entry.limits[at])
  Coverage {
    level: level_of(@levels[at].per_mille),
    inside: verdicts.count(verdict => verdict == :inside),
    below: verdicts.count(verdict => verdict == :below),
    above: verdicts.count(verdict => verdict == :above),
    unbounded: limits.count(each => each.lower is none or each.upper is none),
  }
}

fn Model.record(self) -> Record? {
  if @issued.is_empty() { return none }
  Record {
    horizon: @horizon,
    group: @group,
    issued: @issued.size,
    withdrawn: @withdrawn,
    open: @open.size,
    most_open: @most_open,
    coverage: List.filled_by(@levels.size, at => @coverage(at)),
  }
}

fn level_of(per_mille: Int) -> Level { conformal.Fraction.units(per_mille * 1000) }

fn limits_of(interval: Interval) -> Limits {
  Limits { lower: interval.lower, upper: interval.upper }
}

// Tenths round when they're subtracted, and give many errors that differ only in their last bit.
table Grain     | steps_in_one: Int {
  whole_numbers | 1
  tenths        | 10
  millionths    | 1_000_000
}

// What a tracker is meant to have been set up with, and the values that it's given.
data Trial {
  per_milles: List<Int>,
  window: Int,
  patience: Int,
  grain: Grain,
  steps: Int,

  // For this many steps from the 200th, nothing is closed.
  stall: Int = 0,

  // Whether predictions may have a scale, a floor and a ceiling.
  has_options: Bool = false,

  // The chance of a restart before each step.
  restart_chance: F64? = none,
}

// The floor and the ceiling are close to the forecast, on either side, and are sometimes equal.
fn draw_options(edit rng: random.Rng, forecast: F64) -> Given {
  floor = forecast.round() + F64(rng.below(20) - 12)
  Given {
    forecast,
    scale: if rng.chance(0.8) { F64(1 + rng.below(50)) / 10.0 } else { 1.0 },
    floor: if rng.chance(0.5) { floor } else { none },
    ceiling: if rng.chance(0.5) { floor + F64(rng.below(20)) } else { none },
  }
}

// The steps come from a seed, since a series needs more of them than a generated list has. Returns
// the record of the busiest series.
fn compare(take tracker: Tracker, trial: Trial, seed: u32) -> ignorable Record {
  Trial { per_milles, window, patience, grain, steps, stall, has_options, restart_chance } = trial
  levels = per_milles.map(per_mille => ModelLevel { per_mille, patience })
  keys = [(1, "bus"), (2, "bus"), (1, "tram")]
  var models = keys.map(((horizon, group)) => Model { horizon, group, window, patience, levels })
  var rng = random.new(seed)
  one = grain.steps_in_one
  spread = 1 + rng.below(12)
  drift = rng.below(3) - 1
  for time in 0..steps {
    edit model = models[max(rng.below(6) - 3, 0)]
    if restart_chance is some(chance) and rng.chance(chance) and not model.issued.is_empty() {
      tracker = reloaded(tracker, :as_bytes)
      tracker.restart(model.horizon, model.group)
      tracker = reloaded(tracker, :as_bytes)
      model.restart()
    }

    if model.open.is_empty() or rng.chance(0.2) or 200 <= time < 200 + stall {
      forecast = F64(rng.below(100 * one)) / F64(one)
      given = if has_options { draw_options(edit rng, forecast) } else { Given { forecast } }
      Given { scale, floor, ceiling, .. } = given
      prediction = tracker.predict(forecast, model.horizon, model.group, scale, floor, ceiling)
      entry = model.predict(given, prediction.ticket)
      expect prediction.intervals.map(limits_of) == entry.limits
      continue
    }

    // Most steps pick an open prediction, and the rest may pick one that's closed.
    entry =
      rng.choice(if rng.chance(0.1) { model.issued } else { model.open }) else panic("one is open")
    error = rng.below(spread * one) + drift * (20 * time / steps) * one
    actual = ((entry.given.forecast * F64(one)).round() + F64(error)) / F64(one)
    if not model.open.has(entry) {
      expect tracker.report(entry.ticket, actual) fails :already_closed
    } else if rng.chance(0.05) {
      tracker.withdraw(entry.ticket)
      model.withdraw(entry)
    } else {
      possible = entry.given.confined(actual)
      if possible != actual {
        expect tracker.report(entry.ticket, actual) fails :impossible_outcome
      }

      expect tracker.report(entry.ticket, possible) == model.report(entry, possible)
    }
  }

  for model in models {
    expect tracker.record(model.horizon, model.group) == model.record()
    expect tracker.open_tickets(model.horizon, model.group) == model.open.map(each => each.ticket)
  }

  models[0].record() else panic("most steps go to this series")
}

type SmallWindow = Int where 1 <= it <= 30
type SmallPatience = Int where 1 <= it <= 4

test "the tracker agrees with the model" (seed: u32, window: SmallWindow, patience: SmallPatience) {
  per_milles: List<Int> = [100, 500, 550, 800]
  tracker = Tracker.new(Settings { levels: per_milles.map(level_of), window, patience })
  compare(tracker, Trial { per_milles, window, patience, grain: each(Grain.all), steps: 400 }, seed)
}

test "it agrees with scales, floors and ceilings" (
  seed: u32,
  window: SmallWindow,
  patience: SmallPatience,
) {
  per_milles: List<Int> = [100, 500, 550, 800]
  tracker = Tracker.new(Settings { levels: per_milles.map(level_of), window, patience })
  grain = each(Grain.all)
  trial = Trial { per_milles, window, patience, grain, steps: 400, has_options: true }
  compare(tracker, trial, seed)
}

test "it agrees through restarts" (seed: u32, window: SmallWindow, patience: SmallPatience) {
  per_milles: List<Int> = [100, 500, 550, 800]
  tracker = Tracker.new(Settings { levels: per_milles.map(level_of), window, patience })
  trial = Trial { per_milles, window, patience, grain: :tenths, steps: 400, has_options: true }
  compare(tracker, Trial { ..trial, restart_chance: each(0.01, 0.1) }, seed)
}

// The busiest series gets about 800 outcomes, so that the default window fills and moves on.
const long_run = 2800

// The seeds are fixed because a run is long. Between them, errors drift down, up and not at all.
const long_seeds: List<u32> = [1, 2, 5, 7]

test "it agrees at high levels, with the default window and patience" {
  per_milles: List<Int> = [900, 950, 975, 990]
  tracker = Tracker.new(Settings { levels: per_milles.map(level_of) })
  trial = Trial { per_milles, window: 500, patience: 10, grain: each(Grain.all), steps: long_run }
  for coverage in compare(tracker, trial, each(long_seeds)).coverage {
    expect coverage.judged() > 700 and coverage.unbounded < coverage.judged()
  }
}

test "it agrees with no settings given" {
  trial = Trial { per_milles: [900], window: 500, patience: 10, grain: :tenths, steps: long_run }
  expect compare(Tracker.new(), trial, each(long_seeds)).coverage[0].judged() > 700
}

test "it agrees through a backlog, and as the steering comes back" {
  per_milles: List<Int> = [300, 800, 900]
  (window, patience) = each((19, 10), (60, 3))
  tracker = Tracker.new(Settings { levels: per_milles.map(level_of), window, patience })
  trial = Trial { per_milles, window, patience, grain: :tenths, steps: 5000, stall: 500 }
  expect compare(tracker, trial, each(long_seeds)).most_open > 300
}

test "it agrees when restarts fall in and around a backlog" {
  per_milles: List<Int> = [300, 800, 900]
  (window, patience) = each((19, 10), (60, 3))
  tracker = Tracker.new(Settings { levels: per_milles.map(level_of), window, patience })
  trial = Trial { per_milles, window, patience, grain: :tenths, steps: 5000, stall: 500 }
  compare(tracker, Trial { ..trial, restart_chance: 0.004 }, each(long_seeds))
}
