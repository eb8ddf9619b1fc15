// Compares the package with a plain model, which keeps a log of everything and works out each
// answer from that. Its levels are in percent, and its values are whole numbers.
import conformal { Coverage, Interval, Level, Record, Settings, Ticket, Tracker, Verdict }
import random

data Limits { lower: Int?, upper: Int? }
data Entry { ticket: Ticket, forecast: Int, limits: List<Limits> }

// The balances are in two-hundredths of a miss, which makes a side's allowance 100 - percent.
data ModelLevel { percent: Int, lower_balance: Int = 0, upper_balance: Int = 0 }

// One horizon and group.
data Model {
  horizon: Int,
  group: Text,
  window: Int,
  patience: Int,
  levels: List<ModelLevel>,
  issued: List<Entry> = [],
  outcomes: List<(Entry, Int)> = [],
  withdrawn: List<Ticket> = [],
  most_open: Int = 0,
}

fn Model.is_open(self, ticket: Ticket) -> Bool {
  not @withdrawn.has(ticket) and not @outcomes.any(((entry, _)) => entry.ticket == ticket)
}

fn Model.open_count(self) -> Int { @issued.size - @outcomes.size - @withdrawn.size }

fn Model.reserve(self, percent: Int) -> Int {
  200 * (@patience + @most_open * (100 - percent) / 100)
}

// The share of the errors that a side leaves out, as a numerator over 200 * reserve.
fn Model.share(self, percent: Int, balance: Int) -> Int {
  (100 - percent) * max(@reserve(percent) + balance, 0)
}

fn Model.limits(self, forecast: Int) -> List<Limits> {
  errors = @outcomes.last_items(@window).map(((entry, actual)) => actual - entry.forecast).sorted()
  slots = errors.size + 1
  var all = List<Limits>(), lowest = errors.size, highest = errors.size
  for level in @levels {
    whole = 200 * @reserve(level.percent)
    var lower = slots * @share(level.percent, level.lower_balance) / whole
    var upper = slots * @share(level.percent, level.upper_balance) / whole
    if slots * (100 - level.percent) < 200 {
      lower = 0
      upper = 0
    }

    // While the sides cross, whichever is furthest in steps back.
    while lower + upper > slots {
      furthest = max(lower, upper)
      lower = min(lower, furthest - 1)
      upper = min(upper, furthest - 1)
    }

    lowest = min(lowest, lower)
    highest = min(highest, upper)
    all.push(Limits {
      lower: if lowest == 0 { none } else { forecast + errors[lowest - 1] },
      upper: if highest == 0 { none } else { forecast + errors[errors.size - highest] },
    })
  }

  all
}

fn Model.predict(edit self, forecast: Int) -> Entry {
  ticket = Ticket { horizon: @horizon, group: @group, number: @issued.size }
  entry = Entry { ticket, forecast, limits: @limits(forecast) }
  @issued.push(entry)
  @most_open = max(@most_open, @open_count())
  entry
}

fn Model.next_balance(self, percent: Int, balance: Int, opposite: Int, is_miss: Bool) -> Int {
  allowance = 100 - percent
  if is_miss { return balance + allowance - 200 }

  whole = 200 * @reserve(percent)
  share = @share(percent, balance)
  has_met = 2 * share >= whole and share + @share(percent, opposite) >= whole
  if has_met { balance } else { balance + allowance }
}

fn verdict_of(limits: Limits, actual: Int) -> Verdict {
  if actual < (limits.lower else actual) { return :below }
  if actual > (limits.upper else actual) { :above } else { :inside }
}

fn Model.report(edit self, entry: Entry, actual: Int) -> List<Verdict> {
  verdicts = entry.limits.map(limits => verdict_of(limits, actual))
  for at, verdict in verdicts {
    ModelLevel { percent, lower_balance: lower, upper_balance: upper } = @levels[at]
    @levels[at] = ModelLevel {
      percent,
      lower_balance: @next_balance(percent, lower, upper, verdict == :below),
      upper_balance: @next_balance(percent, upper, lower, verdict == :above),
    }
  }

  @outcomes.push((entry, actual))
  verdicts
}

fn Model.coverage(self, at: Int) -> Coverage {
  verdicts = @outcomes.map(((entry, actual)) => verdict_of(entry.limits[at], actual))
  limits = @outcomes.map(((entry, _)) => entry.limits[at])
  Coverage {
    level: level_of(@levels[at].percent),
    inside: verdicts.count(verdict => verdict == :inside),
    below: verdicts.count(verdict => verdict == :below),
    above: verdicts.count(verdict => verdict == :above),
    unbounded: limits.count(each => each.lower is none or each.upper is none),
  }
}

fn Model.record(self) -> Record? {
  if @issued.is_empty() { return none }
  Record {
    horizon: @horizon,
    group: @group,
    issued: @issued.size,
    withdrawn: @withdrawn.size,
    open: @open_count(),
    most_open: @most_open,
    coverage: List.filled_by(@levels.size, at => @coverage(at)),
  }
}

fn level_of(percent: Int) -> Level { conformal.Fraction.units(percent * 10_000) }

fn limits_of(interval: Interval) -> Limits {
  Limits { lower: interval.lower?.to_int(), upper: interval.upper?.to_int() }
}

const percents = [10, 50, 55, 80]

type SmallWindow = Int where 1 <= it <= 30
type SmallPatience = Int where 1 <= it <= 4

// The steps come from a seed, since a series needs more of them than a generated list has.
test "the tracker agrees with the model" (seed: u32, window: SmallWindow, patience: SmallPatience) {
  var tracker = Tracker.new(Settings { levels: percents.map(level_of), window, patience })
  levels = percents.map(percent => ModelLevel { percent })
  keys = [(1, "bus"), (2, "bus"), (1, "tram")]
  var models = keys.map(((horizon, group)) => Model { horizon, group, window, patience, levels })
  var rng = random.new(seed)
  spread = 1 + rng.below(12)
  drift = rng.below(3) - 1
  for time in 0..400 {
    edit model = models[max(rng.below(6) - 3, 0)]
    if model.open_count() == 0 or rng.chance(0.2) {
      entry = model.predict(rng.below(100))
      prediction = tracker.predict(F64(entry.forecast), model.horizon, model.group)
      expect prediction.ticket == entry.ticket
      expect prediction.intervals.map(limits_of) == entry.limits
      continue
    }

    // Most steps pick an open prediction, and the rest may pick one that's closed.
    is_any = rng.chance(0.1)
    entry = rng.choice(model.issued.filter(each => is_any or model.is_open(each.ticket)))
      else panic("one is open")
    actual = entry.forecast + rng.below(spread) + drift * time / 20
    if not model.is_open(entry.ticket) {
      expect tracker.report(entry.ticket, F64(actual)) fails :already_closed
    } else if rng.chance(0.05) {
      tracker.withdraw(entry.ticket)
      model.withdrawn.push(entry.ticket)
    } else {
      expect tracker.report(entry.ticket, F64(actual)) == model.report(entry, actual)
    }
  }

  for model in models {
    expect tracker.record(model.horizon, model.group) == model.record()
  }
}
