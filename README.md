# conformal
Wraps any point forecast in a range that corrects itself. You supply the forecasts, and report the actual values when they're known. The range widens after misses and narrows after hits, steering toward the long-run coverage that you chose. The method is adaptive conformal prediction, and it assumes nothing about your errors.

Add the package with `stet add PATH/TO/conformal local/conformal`, and then:

```stet
import local/conformal { Settings, Tracker }

fn main() {
  var tracker = Tracker.new(Settings { levels: [0.5, 0.9] })

  // Replay some history. Each of these trips was forecast to take 20 minutes.
  for minutes in [21.0, 19.0, 24.0, 22.0, 20.0, 27.0, 21.0, 23.0] {
    past = tracker.predict(20.0, horizon: 10, group: "route 7")
    tracker.report(past.ticket, minutes)
  }

  prediction = tracker.predict(30.0, horizon: 10, group: "route 7")
  for interval in prediction.intervals { Console.print("{interval}") }

  // Keep the ticket until the bus arrives.
  verdicts = tracker.report(prediction.ticket, 36.0)
  Console.print("{verdicts}")

  for record in tracker.records() {
    for coverage in record.coverage {
      Console.print("{coverage.inside} of {coverage.judged()}, {coverage.unbounded} unbounded")
    }
  }
}
```
```text
50%: 30 to 34
90%: unbounded to unbounded
[above, inside]
7 of 9, 3 unbounded
9 of 9, 9 unbounded
```
Eight errors can't support a 90% range, so both of its limits are `none`. demo/main.stet is a longer program, in which roadworks slow the buses for a month.

## Scales, floors and ceilings
If some of your forecasts are far larger than others, one width won't suit them all. Give each a `scale`, which says how large you expect its error to be beside the others. A `floor` and a `ceiling` are the least and the most that its outcome can be. All three are optional, and can differ from one prediction to the next.

```stet
import local/conformal { Tracker }

fn main() {
  var tracker = Tracker.new()

  // Each of these trips was forecast to take 16 minutes, and was out by up to a quarter.
  for trip in 0..100 {
    past = tracker.predict(16.0, horizon: 1, scale: 16.0, floor: 0.0)
    tracker.report(past.ticket, F64(12 + trip % 5 * 2))
  }

  for minutes in [4.0, 80.0] {
    next = tracker.predict(minutes, horizon: 1, scale: minutes, floor: 0.0, ceiling: 90.0)
    Console.print("{next.intervals[0]}")
  }
}
```
```text
90%: 3 to 5
90%: 60 to 90
```
The error that's kept is `(actual - forecast) / scale`, by that prediction's own scale, and a limit is `forecast + scale × error`, by the new one's. Only the ratios between your scales matter.

| If your errors | Give as the scale |
|-|-|
| are about the same for every forecast | nothing, which is a scale of 1 |
| are about the same share of each forecast, as with trip times | the forecast |
| grow more slowly than the forecast, as with counts of sales | its square root |
| are estimated by your model | its spread, such as a standard deviation |

A scale has to be above 0, and one that's near 0 makes a small miss into a huge error. So if a forecast can be that small, use something like `max(forecast, 1.0)`. To check your choice, compare how often small and large forecasts are inside. If the large ones miss more, the scale should grow faster.

**A horizon and group's scales all have to mean the same thing.** The errors that it already holds aren't converted, so an error of 5 minutes would be read as 5 times the forecast. When you start giving scales, or change how you choose them, [restart](#restarting) the horizon and group, or use a new group.

A limit that's below the floor or above the ceiling becomes it, so a range that's wholly outside is a single point. An unbounded side stays unbounded. The floor and the ceiling are themselves possible, and may be equal, and the forecast may lie outside them. An outcome that's outside them is refused, and its prediction stays open for you to correct or withdraw.

## Restarting
Restart a horizon and group when you know that its old errors no longer apply: the roadworks have ended, you have a better model, or you've begun to give scales. Otherwise those errors shape its ranges until they've left the window. Don't restart just for a run of misses, which the steering corrects by itself.

```stet
tracker.restart(horizon: 10, group: "route 7")
```
It forgets its errors and the hits that it had saved up, at every level. It keeps its record, its settings and what it knows of how late your outcomes come. You can restart at any time, and twice in a row is the same as once. Each horizon needs its own call.

A restart can't be undone, and it has these costs.
- **Each level is unbounded until it has enough new errors,** which is 19 for 90% and 199 for 99%. Those predictions count as inside, and as `unbounded`. The first ranges after them rest on few errors, so they're less steady, and a miss can leave its side unbounded for a few more.
- **Predictions that are open give it no errors.** So if your outcomes come late, the ranges are unbounded for that much longer. Those predictions are still judged as they were issued, and counted. Their misses are owed, and can widen the new ranges. Their hits pay off misses, and aren't saved up.
- **Misses are still owed,** or restarting would be a way around the limit on them. A side that was ahead of its allowance is wider than a new group's until it has paid, and can stay unbounded after there are enough errors. A new group owes nothing.

## Calls
| Call | What it does |
|-|-|
| `predict(forecast, horizon, group, scale, floor, ceiling)` | Returns a ticket, the forecast, scale, floor and ceiling, and an interval for each level, lowest level first. `at(0.9)` picks one. Its `lower` and `upper` are part of it, and `none` means unbounded. |
| `report(ticket, actual)` | Judges the outcome as `:below`, `:inside` or `:above` at each level, and learns from it. Outcomes can come late, and in any order. |
| `withdraw(ticket)` | Closes a prediction whose outcome will never be known. Close every prediction: one that's left open stays in memory. |
| `restart(horizon, group)` | Has a horizon and group learn its ranges again, and keeps its record. |
| `record(horizon, group)`, `records()` | Return the counts of predictions, and each level's coverage. Its `achieved()` is the share that fell inside. |
| `open_tickets(horizon, group)`, `open_prediction(ticket)` | Find what's still waiting for its outcome. |

The horizon is any Int that says how far ahead a forecast looks, and the group is optional text. Each pair of them learns by itself, so round a horizon to a few values, such as 5, 15 and 60 minutes.

A call fails with the first of these reasons that applies.

| Call | Reasons |
|-|-|
| `predict` | `:not_finite`, `:scale_not_positive`, `:floor_above_ceiling` |
| `report` | `:not_finite`, `:unknown_ticket` or `:already_closed`, `:impossible_outcome` |
| `withdraw` | `:unknown_ticket` or `:already_closed` |
| `restart` | `:never_predicted`, if that horizon and group has never had a prediction |

To carry on after your program stops, save the Tracker and your tickets with `json.encode` or `bytes.encode`. Keep the whole ticket, which holds its forecast, scale, floor, ceiling and intervals as well as its number. An older save or another tracker may have a different prediction open at that number. Reporting or withdrawing the ticket there then fails with `:unknown_ticket`, and `open_prediction` finds nothing. If the number has been closed there, it fails with `:already_closed`. **Two predictions can't be told apart if they have the same horizon, group, number, forecast, scale, floor, ceiling, levels and limits,** so either one's ticket closes the other.

Trackers and tickets that earlier versions of this package saved still work, with a scale of 1 and no floor or ceiling if they had none. A tracker keeps the hits and the patience that it was saved with. Don't give those versions a newer save, since they may drop parts of it without saying so. The first version's tickets hold no forecast or intervals, so they work by number alone, for the predictions that it issued.

## Settings
| Setting | Default | What it is |
|-|-|-|
| `levels` | `[0.9]` | The coverages to steer toward, above 0 and below 1, with up to six decimal places. For one that's read at run time, use `Fraction.read` and then `Level.of`. |
| `levels_by_horizon` | empty | Other levels for particular horizons. |
| `window` | 500 | How many of the most recently reported errors to keep. A level needs (1 + level) / (1 - level) of them, which is 19 for 90%, 199 for 99% and 1,999 for 99.9%. With fewer, it's unbounded. |
| `patience` | 10 | From 1 to a billion. A lower number corrects faster, and a higher one gives steadier ranges. |

**The window and the patience apply to every horizon and group of a tracker.** Only the levels can differ by horizon.

### Forecasts that overlap
If you forecast a day ahead every hour, 24 forecasts overlap. One surprise is in all of their errors, so neighbors miss together. With the default settings, over a third of those ranges can have an unbounded side, and a week ahead it's over 90%. The record still shows 90% inside.

**If n forecasts overlap, choose a window of 100 × n and a patience of 5 × n,** or the default where that's higher. Here n is how far ahead you forecast, divided by the time between one forecast and the next of that horizon and group.

| An hourly forecast for | n | `window` | `patience` |
|-|-|-|-|
| a day ahead | 24 | 2,400 | 120 |
| a week ahead | 168 | 16,800 | 840 |

If a tracker has several horizons, go by the one that overlaps most. The others then correct themselves just as slowly, so give them a tracker of their own if that matters.

### Outcomes that come in batches
**"Recent" goes by when outcomes were reported,** and not by when they were predicted. **So the window has to hold at least a whole batch.** If you report 2,000 trips a day as they arrive, shortest first, the default window ends each day with just the slowest 500. Nearly every day then has an unbounded side, and the rest cover about 20%, though the record shows about 90% inside. A window of 2,000 cures that. Count the batch for each horizon and group, and go by the largest.

## How it steers
A limit is the forecast plus its scale times a percentile of the recent errors. At 90%, each side is allowed to miss 5% of the time, and starts at the 5th or 95th percentile. Its hits move it inward and its misses move it outward, so that it stays put if it misses at just that rate. Once its misses are `patience` ahead of its allowance, it's unbounded until hits bring it back.

Coverage is a long-run average, and says nothing certain about any one prediction. Hits make up for later misses, so after a long run of them, ranges can stay too narrow for a while. But some hits say nothing about how wide a side should be, so they only pay off its earlier misses, and aren't saved up. Those are a hit on a range that's a single point, on a side that was issued with no limit, or of a prediction that was made before a restart. So the unbounded ranges that a group starts with lift its record above its level, and later ones don't make up for them.

An unbounded side can't miss, so read `unbounded` beside `achieved()`. If it's high, the window may be too small for the level, the patience may be too low, many open predictions may have missed together, as when [forecasts overlap](#forecasts-that-overlap), or your errors may keep outgrowing the recent ones.

A prediction and its report take under a microsecond with three levels and the default window. A report's time grows in proportion to the errors that are held, so filling a window of a million takes minutes.

## Late outcomes
Late outcomes would make the steering overshoot, so it's gentler while they last. An outcome is late by the number of others in its horizon and group that were reported while it was open. A prediction that's withdrawn or never closed has no outcome, and doesn't count.
- **The lag is a running average of that lateness.** Each outcome moves it a hundredth of the way to its own, rounded up. It rises by at most a tenth of itself plus one, so stragglers hardly move it.
- **It never passes the largest crowd so far.** A crowd is the outcomes of the predictions that were open at one moment, so it's never more than the record's `most_open`. A new one is started once half of the outcomes since that moment are of later predictions.
- **A level's patience rises with the lag,** to the one that you chose plus `lag × (1 - level)`. Only a late outcome raises it. A higher patience makes the misses that are owed count for less, so a miss never raises it so far that the missed side moves inward. Other late outcomes make up the rest.
- **It comes down at the end of each round,** to what that round's highest lag calls for. A round ends with the first outcome that was predicted 200 or more outcomes into it.
- **It comes down without a lurch.** Hits that were saved up shrink in proportion, so the range doesn't narrow. Misses are still owed in full, so it stops where a side that owes some could take half your chosen patience more and still have a limit. That side is wide until it has paid.

## What's proved
These hold of the Tracker's own calls, for any settings and data.

**Predictions and records**
- An outcome is judged against the intervals that `predict` returned for it, whatever is called in between.
- A report succeeds exactly when its ticket matches an open prediction, and its value is finite and within that one's floor and ceiling. It closes the prediction for good. So no outcome is counted twice, and an impossible one is never counted or learned from.
- `predict` is refused for just the reasons above, in that order.
- No tracker takes a ticket from `predict` for a prediction with a different forecast, scale, floor, ceiling, levels or limits. That goes for reporting, withdrawing and looking it up.
- A report adds just its own verdict to each level's coverage, and every prediction is open, withdrawn or counted once. The records and the open predictions that you look up are the ones that the tracker holds.
- `predict` and `withdraw` leave the errors, the steering and the coverage alone.
- A call changes no other horizon or group, and never the settings. A refused call changes nothing.

**Limits**
- Each prediction has an interval at every level that's chosen for its horizon, and at no other. A higher level's contains every lower level's, and none is empty. So a higher level's record never shows fewer outcomes inside.
- Unless its prediction was made before a restart, a report keeps its outcome's error, by that prediction's own scale, and drops the oldest if the window is full. Rounding never puts an outcome outside the limits made from its own error, forecast and scale.
- Every limit is the forecast plus its scale times one of those errors, or else the floor or ceiling that this went past. The error is the one at the percentile that its side has steered to, or else a lower level's if that's wider.
- There are no limits while the errors are too few for the level. Otherwise a side is only unbounded if misses have steered it past the most extreme error, if its error or its limit is too large for a float, or if a lower level is unbounded there.
- No limit is outside its floor or ceiling. Giving a prediction those never turns a possible outcome that would have been inside its range into a miss. That's about the one prediction, since later ones are steered by the intervals that you were given.

**Steering.** Each side of each level has a balance. Below 0, the side owes misses, and above 0, it has hits saved up.
- A miss lowers its side's balance. A side that wasn't missed gains, with the exceptions below, until the two sides meet at the same percentile. No hit is saved up beyond that.
- An outcome that's inside a range whose limits are exactly equal only pays off misses, and is never saved up. The same goes for a hit on a side that was issued with no limit, and for either side's hit if the prediction was made before a restart.
- With the same errors, a side that was missed never moves inward, however late the outcome is. With the same patience too, one that wasn't never moves outward, unless the sides have met.
- An outcome that's on time never raises the patience. When the patience falls, saved-up hits shrink in proportion and no miss is forgiven. It only falls if each side that owes misses keeps a limit among the errors held.
- Over its whole record, however often you restart, each side's misses are at most `judged × (1 - level) / 2 + patience + 2 × most_open`. The patience is the one that you chose, and `most_open` is the most predictions that have been open at once. So the margin is only fixed if you close your predictions.

**Restarts**
- A restart leaves no errors and no saved-up hits. It leaves every record as it was and in its place, along with the open predictions, the misses that are owed, the lag and the patience. It's refused exactly when the horizon and group has never had a prediction.
- A prediction that's made after a restart never gets a limit from the error of one that was made before it, whatever is called in between. Those that were open can still add to the misses that are owed, or pay them off, so they do affect which of the new errors is used.

**What the proofs leave out**
- They don't say that the next range is wider after a miss. That also depends on the errors that were added and dropped. And what's proved is each level's own percentile, before it's widened to contain a lower level's range.
- They don't say that coverage is near its level over any one stretch, or that ranges usually have limits. With 1,000 predictions open, the limit on misses allows each side some 2,000 extra.
- They don't reach across saving and loading, which is only tested. Loading an older save reopens what was closed since, and undoes any restart since.
- They cover calls that return. Indexes and overflow that aren't proved safe are checked at run time.

## What's checked when a tracker is loaded
A saved tracker is refused unless all of these are true of it. Every call is proved to keep them true, and the rules above need nothing more, so they hold from then on for any tracker that loads.
- Each horizon and group has the levels, the window and the patience that the settings give it.
- It holds one error for each outcome, as far as the window has room, leaving out those that were predicted before its last restart.
- Its open predictions have its levels, and their intervals are nested and not empty. They have no limits while the errors on their side of the last restart are too few. Each has a scale, floor and ceiling that `predict` would accept, and no limit outside that floor or ceiling.
- Its counts add up, and agree from one level to the next. Its balances, its lag, its crowds and its raised patience are within what those counts allow.
- Its counts fit on each side of its last restart, and it has no more hits saved up than there can have been outcomes since.

This finds contradictions, and not every edit. The outcomes aren't saved, so an error, a balance, a lag, a crowd, a restart or an open prediction's scale or limit that's changed to another possible value will load, whether by an edit or by damage. There's no checksum.

## What's only tested
- That coverage comes close to its level and doesn't just exceed it, on steady, biased, heavy-tailed, growing, stormy and slowly drifting errors. With many ties or a steep drift, it can stay well above its level.
- That after a miss, that side's next limit is no tighter at any level. That's tested with one prediction open at a time, and with late misses that are beyond every recent error.
- That the rule for overlapping forecasts leaves under 1% of ranges unbounded, and coverage near its level. It's tried on a random walk, at 90% with up to 168 overlapping, and at 99% with up to 24.
- That daily batches meet their level once they have limits, after a new group's first day or a restart, and that a window which holds a whole batch copes with one that's reported in order.
- That the patience rises while outcomes are late and comes back after a backlog, and the coverage while it does.
- That predictions which are withdrawn or never closed change no other's intervals, however late the outcomes come.
- That rounding moves an error by at most one float at a scale of 1, and by at most four at any other.
- That with the forecast as the scale, short and long trips are covered alike when their errors are in proportion.
- That restarting twice is the same as once, and that a restarted group which owed nothing, and had nothing open or late, goes on as a new one would while its outcomes are on time.
- That a tracker which was saved loads again, and carries on as the original would, and that many levels don't make it slow to load. That a ticket can be saved, and that earlier versions' saves and tickets still work.
- The defaults, the examples above, `achieved()`, and how an interval is printed.

The whole tracker is also compared with a plain model, at levels from 10% to 99%, on whole numbers and fractions, with small windows and the default one, with scales, floors and ceilings, and through a backlog and restarts.
