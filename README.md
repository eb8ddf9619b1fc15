# conformal
This Stet package turns a forecast such as "30 minutes" into a range such as "28 to 37 minutes" that proves right as often as you choose, say nine times in ten. You supply the forecasts, and report the outcomes when they're known. The range widens after misses and narrows after hits. The method is adaptive conformal prediction, and it assumes nothing about your errors.

## Getting started
Add the package to your project with `stet add PATH/TO/conformal local/conformal`. Put this in src/main.stet, and run it with `stet run src/main.stet`.

```stet
import local/conformal { Tracker }

fn main() {
  var tracker = Tracker.new()

  // Replay some history. Each trip was forecast to take 20 minutes, and took from 18 to 27.
  for trip in 0..100 {
    past = tracker.predict(20.0, horizon: 10, group: "route 7")
    tracker.report(past.ticket, F64(18 + trip % 10))
  }

  prediction = tracker.predict(30.0, horizon: 10, group: "route 7")
  Console.print("{prediction.intervals[0]}")

  // Keep the ticket until the bus arrives.
  verdicts = tracker.report(prediction.ticket, 36.0)
  Console.print("{verdicts[0]}")
}
```
```text
90%: 28 to 37
inside
```
- The **level** is the share of outcomes that should fall inside their ranges, which is 90% here. The share that really does is the **coverage**.
- The **horizon** is any Int that says how far ahead a forecast looks, and the **group** is optional text that says what it's of. Each pair of them learns from its own **errors**, which are its outcomes less their forecasts. So round a horizon to a few values, such as 5, 15 and 60 minutes.
- The **ticket** names one prediction, which is **open** until you report its outcome or withdraw it.
- A side of a range is **unbounded** when the errors can't support a limit there. A 90% range needs 19 errors, so the first 19 trips above had no limits.

demo/main.stet is a longer program, in which roadworks slow the buses for a month.

## Saving and loading
If an outcome comes after your program has stopped, save the tracker and the ticket with `json.encode` or `bytes.encode`. Save the tracker again whenever it has changed, since loading an older save reopens what was closed since, and undoes any restart.

```stet
import json
import local/conformal { Ticket, Tracker }

fn main() {
  var tracker = Tracker.new()
  prediction = tracker.predict(30.0, horizon: 10)

  // Keep these two texts in a file or a database.
  saved_tracker = json.encode(tracker)
  saved_ticket = json.encode(prediction.ticket)

  // Tomorrow, load them, report the outcome and print the record.
  var loaded = json.decode<Tracker>(saved_tracker)
  loaded.report(json.decode<Ticket>(saved_ticket), 36.0)
  Console.print(json.encode(loaded.records()[0]))
}
```
```text
{"horizon":10,"group":"","issued":1,"withdrawn":0,"open":0,"most_open":1,"coverage":[{"level":0.900000,"inside":1,"below":0,"above":0,"unbounded":1}]}
```
Print a ticket, a prediction or a record with `json.encode` too, since your program can't put one straight into a string.

Keep the whole ticket, and not just its number. An older save or another tracker may have a different prediction open at that number, and then refuses the ticket as unknown. But **two predictions can't be told apart if they have the same horizon, group, number, forecast, scale, floor, ceiling, levels and limits,** so either one's ticket closes the other.

## Calls
| Call | What it does |
|-|-|
| `predict(forecast, horizon, group, scale, floor, ceiling)` | Returns a `ticket`, the `forecast`, `scale`, `floor` and `ceiling`, and `intervals`, which has a range for each level, lowest level first. `at(0.9)` picks one. A range includes its `lower` and `upper`, and `none` means unbounded. |
| `report(ticket, actual)` | Judges the outcome as `:below`, `:inside` or `:above` at each level, and learns from it. Outcomes can come late, and in any order. |
| `withdraw(ticket)` | Closes a prediction whose outcome will never be known. One that's left open stays in memory. |
| `restart(horizon, group)` | Has a horizon and group [learn its ranges again](#restarting). |
| `record(horizon, group)`, `records()` | Return the counts of predictions, and each level's `coverage`. Its `achieved()` is the share of its `judged()` outcomes that were `inside`. An unbounded side can't miss, so read its `unbounded` count too. |
| `open_tickets(horizon, group)`, `open_prediction(ticket)` | Find what's still waiting for its outcome. |

A call fails with the first of these reasons that applies.

| Call | Reasons |
|-|-|
| `predict` | `:not_finite`, `:scale_not_positive`, `:floor_above_ceiling` |
| `report` | `:not_finite`, `:unknown_ticket` or `:already_closed`, `:impossible_outcome` |
| `withdraw` | `:unknown_ticket` or `:already_closed` |
| `restart` | `:never_predicted` |

A prediction and its report take under a microsecond with three levels and the default window. A report's time grows with the errors that are held, so filling a window of a million takes minutes.

## Settings
Import `Settings`, and write `Tracker.new(Settings { levels: [0.5, 0.9] })`. Only the levels can differ from one horizon to another.

| Setting | Default | What it is |
|-|-|-|
| `levels` | `[0.9]` | The levels, each above 0 and below 1, with up to six decimal places. To read one at run time, use `Fraction.read` and then `Level.of`. |
| `levels_by_horizon` | empty | Other levels for particular horizons. |
| `window` | 500 | How many of the most recently reported errors to keep. A level needs (1 + level) / (1 - level) of them, which is 19 for 90%, 199 for 99% and 1,999 for 99.9%. |
| `patience` | 10 | How many misses more than its share make a side unbounded, from 1 to a billion. A lower number corrects faster, and a higher one gives steadier ranges. |

If many ranges are unbounded, the window may be too small for the level, the patience may be too low, or your errors may keep outgrowing the recent ones. The defaults are wrong for the two cases below, though the record still shows about 90% inside.

**If n forecasts overlap, choose a window of 100 × n and a patience of 5 × n,** or the default where that's higher. If you forecast a day ahead every hour, n is 24, so choose 2,400 and 120. One surprise is in all 24 errors, so with the defaults over a third of those ranges can have an unbounded side, and a week ahead it's over 90%. Go by the horizon that overlaps most. The others then correct themselves just as slowly, unless they have a tracker of their own.

**If outcomes come in batches, the window has to hold the largest batch** of any one horizon and group. If you report 2,000 trips a day, shortest first, the default window ends each day with just the slowest 500. Nearly every day then has an unbounded side, and the rest cover about 20%.

## Scales, floors and ceilings
If some of your forecasts are far larger than others, one width won't suit them all. Give each a `scale`, which says how large you expect its error to be beside the others. A `floor` and a `ceiling` are the least and the most that its outcome can be. All three are optional, and can differ from one prediction to the next.

```stet
import local/conformal { Tracker }

fn main() {
  var tracker = Tracker.new()

  // Each of these trips was forecast to take 16 minutes, and was out by up to a quarter.
  for trip in 0..100 {
    past = tracker.predict(16.0, horizon: 1, scale: 16.0, floor: 0.0)
    tracker.report(past.ticket, F64(12 + trip % 5 * 2))
  }

  for minutes in [4.0, 80.0] {
    next = tracker.predict(minutes, horizon: 1, scale: minutes, floor: 0.0, ceiling: 90.0)
    Console.print("{next.intervals[0]}")
  }
}
```
```text
90%: 3 to 5
90%: 60 to 90
```
The error that's kept is `(actual - forecast) / scale`, and a limit is `forecast + scale × error`, each by its own prediction's scale.

| If your errors | Give as the scale |
|-|-|
| are about the same for every forecast | nothing, which is a scale of 1 |
| are about the same share of each forecast, as with trip times | the forecast |
| grow more slowly than the forecast, as with counts of sales | its square root |
| are estimated by your model | its spread, such as a standard deviation |

A scale has to be above 0, and one that's near 0 makes a small miss into a huge error, so you may need `max(forecast, 1.0)`. If your large forecasts miss more than your small ones, the scale should grow faster. **When you start giving scales, or change how you choose them, restart that horizon and group,** since the errors that it holds aren't converted.

A limit that's below the floor or above the ceiling becomes it, but an unbounded side stays unbounded. An outcome that's outside them is refused, and its prediction stays open for you to correct or withdraw.

## Moving to a new version
Run `stet add` again. Trackers and tickets that earlier versions saved still work. Don't give an earlier version a newer save, since it may drop parts of it without saying so.

If your program saves a Tracker, and you ran `stet accept` with this package at commit 34dc88f or before, it now fails with `old-bytes`, though its saves do load. Accept each type that the errors name as `:same`, all in one command. From 34dc88f there's just one:

```sh
stet accept src/main.stet from_deps/local_conformal/core/series.Series:same
```
**Don't choose `:lost`,** which the errors also offer, since that gives your data up. If there are no such errors, a plain `stet accept` is enough.

## How it steers
You can use the package without these details. Each limit comes from a percentile of the recent errors. At 90%, each side is allowed to miss 5% of the time, and starts at the 5th or 95th percentile.

Each side keeps a **balance**, which gains that allowance with each outcome and loses one for each miss. Below 0, the side **owes** misses and moves outward, and once it owes as many as the patience, it's unbounded until hits bring it back. Above 0, it has hits **saved up** and moves inward, until it meets the other side. So after a long run of hits, ranges can stay too narrow for a while.

A hit is **idle** if it says nothing about how wide a side should be: the range was a single point, that side had no limit, or the prediction was made before a restart. An idle hit pays off what's owed, but isn't saved up. So the unbounded ranges that a group starts with lift its coverage above its level, and later ones don't make up for them.

### Late outcomes
An outcome is **late** by the number of others in its horizon and group that were reported while it was open. Late outcomes would make the steering overshoot, so the patience is raised while they last.
- A **crowd** is the outcomes of the predictions that were open at one moment. It's never larger than the record's `most_open`, which is the most predictions that have been open at once.
- The **lag** is a running average of how late outcomes are, and never passes the largest crowd so far. Each late outcome raises a level's patience toward the one that you chose plus `lag × (1 - level)`.
- A **round** ends with the first outcome that was predicted 200 or more outcomes into it. The patience then comes down toward what that round's highest lag calls for. Saved-up hits shrink in proportion, so the range doesn't lurch inward.

### Restarting
Call `tracker.restart(horizon: 10, group: "route 7")` when you know that its old errors no longer apply, because the roadworks have ended or you have a better model. Don't restart just for a run of misses, which the steering corrects by itself.

A restart forgets the errors and the saved-up hits, and keeps everything else. It can't be undone, and it has three costs.
- Each level is unbounded until it has enough new errors. Just after that, a miss can leave its side unbounded for a few more.
- Predictions that are open are still judged and counted, but give it no errors. So if your outcomes come late, the ranges are unbounded for that much longer.
- Misses are still owed, including those of the open predictions, so a side can be wider than a new group's, or unbounded, until it has paid.

## What's proved
`stet prove` shows that these hold for any settings and data.

**Counting outcomes**
- An outcome is judged against the ranges that `predict` returned for it, whatever is called in between. Every prediction is open, withdrawn or counted once, and the records and lookups show just that.
- A report succeeds exactly when its ticket matches an open prediction, and its value is finite and within that one's floor and ceiling. `predict` is refused for just the reasons above, in that order.
- No tracker takes a ticket from `predict` for a prediction with a different forecast, scale, floor, ceiling or ranges.
- A refused call changes nothing. No call changes the settings, or another horizon or group. Predicting and withdrawing leave the errors, the steering and the coverage alone.

**Ranges**
- Each prediction has a range at just the levels that you chose. None is empty, and a higher level's contains a lower level's, so its record never shows fewer outcomes inside.
- A report keeps its outcome's error, unless there has been a restart since it was predicted, and drops the oldest if the window is full. Rounding never puts an outcome outside the limits made from its own error, forecast and scale.
- Every limit comes from the error at the percentile that its side has steered to, or at a lower level's if that's wider.
- A range has no limits while the errors are too few. Otherwise a side is only unbounded if misses have steered it past the most extreme error, if a number is too large for a float, or if a lower level is unbounded there.
- No limit is outside its floor or ceiling. Giving a prediction those never turns its own outcome from a hit into a miss.

**Steering**
- Whatever your data does, and however often you restart, each side's misses are at most `judged × (1 - level) / 2 + patience + 2 × most_open`, with the patience that you chose. So close your predictions: with 1,000 open, this allows some 2,000 extra.
- Balances move as described above. No idle hit is saved up, and nor is any hit past the point where the sides meet.
- With the same errors, a side that was missed never moves inward, however late the outcome is. With the same patience too, one that wasn't never moves outward, unless the sides have met. This is about each level's own percentile, before it's widened to contain a lower level's range.
- An outcome that's on time never raises the patience. Lowering it forgives no miss, and leaves a limit to each side that owes some.

**Restarts**
- A restart leaves no errors and no saved-up hits. The records, the open predictions, the misses that are owed, the lag and the patience stay as they were. It's refused exactly when the horizon and group has never had a prediction.
- A prediction that's made after a restart never gets a limit from the error of one that was made before it.

Nothing is proved about coverage over any one stretch, or about any one prediction being right. The proofs cover calls that return, and indexes and overflow that aren't proved safe are checked at run time.

Saving and loading are only tested. But a save is checked as it loads, and refused if its settings, counts, errors, balances, lateness or open ranges contradict each other, so the rules above hold from then on. There's no checksum, so a value that's changed to another possible one will load.

## What's only tested
`stet test --scripts` compares the whole tracker with a slow, plain model, and also checks these.
- Coverage comes close to its level on steady, biased, heavy-tailed, growing, stormy and slowly drifting errors, and on daily batches once they have limits. With many ties or a steep drift, it can stay well above its level.
- After a miss, that side's next limit is no tighter at any level, though the errors have changed. That's tried with one prediction open at a time, and with late misses that are beyond every recent error.
- The advice on batches works, and so does the rule for overlapping forecasts. On a random walk it leaves under 1% of ranges unbounded, at 90% with up to 168 overlapping, and at 99% with up to 24.
- The patience rises while outcomes are late, and comes back afterward.
- Predictions that are withdrawn or never closed change no other's ranges.
- With the forecast as the scale, short and long trips are covered alike when their errors are in proportion.
- Rounding moves an error by at most one float at a scale of 1, and by at most four at any other.
- Restarting twice is the same as once. A restarted group that owed nothing, and had nothing open or late, goes on as a new one would while its outcomes are on time.
- A saved tracker or ticket loads and carries on as the original would, and earlier versions' saves still work. Many levels don't make loading slow.
- The examples, the defaults, `achieved()` and the printed forms are as this page gives them.

## Where things are
conformal.stet has the calls, and core/ has the code behind them. Start with core/series.stet, which handles one horizon and group. Claims stand beside the code that they're about, except for the rules of one outcome, in core/outcome.stet, and the laws about several calls, in proved.stet. NOTES.md has the finer rules.
