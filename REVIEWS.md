# Reviews

## 2027-01-07, at f780453
**No bug was found.** Everything below was run through callers that aren't committed.

### What was tried
- 1,500 random runs with late and reordered outcomes, withdrawals, restarts, ties, odd group names, and the extremes of the levels, window, patience, horizon and floats. A twin that restarted twice each time, and was saved and loaded 218,000 times in all, never differed.
- 1,000 trackers and tickets from each of five earlier versions, in both forms. All loaded, gave the same next intervals, and could be restarted.
- A save cut short at every length, which was always refused. Then every change to one of its bytes, and 60,000 edits of its JSON. None caused a panic, and no edit loaded that broke a separate check of most of README.md's rules for loading.
- 3.5 million misses with one prediction open, some after a backlog. None tightened its side. Some 3 million outcomes that repeat, at any forecast and scale, were all inside.
- Half a million groups, a window of 200,000, 999 levels, and a million predictions open at a restart. None took over 12 seconds, with saving and loading.
- Both of README.md's programs, in a new project that added the package.

### For the owner to decide
README.md or NOTES.md allows each of these, but they could hurt a user. The worst is first. Forecasts are 0, and the settings are the defaults, unless others are given.

1. **Should hits from before a restart, and hits on unbounded ranges, be saved up?** At 50%, make 1,000 predictions a day, and then report them, with outcomes of −50 to 49 in turn. From day 31 the outcomes are a third of that. Restart on that day, between predicting and reporting. Day 32 is unbounded, and then **day 33's range is −0.33 to 0, and covers 2%**. Days 34 and 35 cover 26% and 38%. With nothing open at the restart, day 33 covers 26%, as a new group's second day does. At 90%, it covers 82%, or 86% with nothing open. So NOTES.md's second open question matters more than its 87% suggests.
2. **Should a restart forgive misses?** This is NOTES.md's first open question. After 400 outcomes of 12, 14, 16, 18 and 20 in turn, open 100 predictions and report 5 for each, as when roadworks end. Restart, and go on with outcomes of 3 to 7 in turn. **The next 1,136 ranges have an unbounded side**, against 19 with no misses owed. With 1,000 open, 16,508 do.
3. **Should README.md say that the window has to hold a whole batch?** Each day, predict 2,000 trips of 60 minutes, with normal errors of deviation 5, and report them as they arrive, shortest first. "Recent" goes by reports, so the window holds just the slowest 500. Of 40 days, **37 had an unbounded side, and the other three covered about 20%**, while the record showed 90% inside. In random order, only the first day was unbounded, and the rest covered 85% to 93%.
4. **May a late miss tighten the side that it missed?** At 50%, report `i × 37 mod 500` for each i below 500. Open 1,000 predictions, and report 3,000 more such outcomes on time. Then report 1,000 as the outcome of each open one. The 17th is a miss above, yet the next upper limit falls from 474 to 472, and by the 24th it's 464. NOTES.md allows this while the patience rises, but SPEC.md says that a range widens after misses.

These gaps were tried too. Earlier tickets have decided them, so they need no answer.
- After a save is loaded, a lost prediction's ticket closes a new one that's just like it, whose own outcome is then refused.
- About one in six changes to one byte of a small save still loads. The version before restarts loaded a save that had one, dropped it without warning, and learned an error from before it.
- Hits on ties are saved up. After 20,000 outcomes of which 80% are 0, a 90% range covers 75% of the next 1,000, which are near 10. After 20,000 outcomes of 0 on a forecast of 1, outcomes of 10 miss 74 times at a scale of 49, and 8 times with none.

## 2027-01-07, at 34620ae
**One bug was found.** This review looked where the one above didn't. Everything was run from separate projects that added the package, and aren't committed. Forecasts are 0, and the settings are the defaults, unless others are given.

### Bug: withdrawn and unclosed predictions slow the steering once some outcomes are late
**Input.** Let v(i) be `i × 37 mod 500`, where i starts at 0 in each step.
1. Open 10,000 predictions, and then withdraw them all.
2. Predict and report v(i) 1,000 times.
3. Open 100 predictions. While they wait, predict and report v(i) 10,000 times. Then report v(i) for each of the 100, oldest first.
4. The errors triple: predict and report `3 × v(i) − 500` 300 times.

**The right answer** is the same as without step 1, where the saved patience is 20 after step 3, and 244 of the 300 are inside (81%). README.md says, under "Late outcomes", that a prediction that's withdrawn or never closed "doesn't count". The owner's ticket at 49eadfa says that such predictions "don't slow the steering".

**What it did.** The patience was 451, and **186 of the 300 were inside (62%)**. With only 1,000 withdrawn, it was 110, and 200 were inside. Without the 100 late outcomes, withdrawing changed nothing.

Predictions that are never closed do it too, day after day. Predict 2,000 trips a day for 100 days, with normal errors whose deviation is 1 and 3 on alternate days. Report each at once, except one in 20, which waits for the end of its day. From day 20, about 81% of the first 300 trips of a noisy day are inside. Add 100 predictions a day that are never closed, and it's 73%.

NOTES.md's rule 9 isn't broken, since it's only about outcomes that are all on time. README.md does say that the lag never passes `most_open`, but not that this lets withdrawn predictions count.

### For the owner to decide
1. **Should the default settings suit forecasts that overlap?** Each hour, take a step of a random walk with normal steps, report the forecast that's due, and give the current value as the forecast for h hours ahead. The errors are steady, but neighbors miss together. Over 100,000 hours the record shows 90% inside, but **a side is unbounded in about 10% of the ranges at h = 12, 37% at 24, 66% at 48 and over 90% at 168**. At 168, the ranges that have both limits cover about 65%. A 99% level beside 50% and 90% is unbounded 89% of the time at 24. A patience of 100 cures 24, and one of 1,000 with a window of 5,000 cures 168. README.md names these causes, but not that an ordinary day-ahead forecast meets them, or what to choose.
2. **Should README.md say how to move to a new version?** Take a program that saves a Tracker, and has run `stet accept` with the version at 34dc88f. After it adds today's version, **`stet check`, `run` and `release` all fail with `old-bytes`**, which says that some saved `Series` can't be read. From the first version there are four such errors. The saves do load. From 34dc88f, `stet accept src/main.stet from_deps/local_conformal/core/series.Series:same` clears the error. But the user has to vouch for a private type, and the other choice that's offered is to declare their data lost.
3. **Does a restarted group have to go on just as a new one would?** README.md lists that as tested, if it owed nothing and had nothing open or late. It only holds while later outcomes are on time too. After the ticket's history, restart, open 100 predictions and report them, and go on with 4,900 on time. The outcomes are v(i) throughout. Then 374 ranges differ from a new group's, and the first is 24 to 467, against 18 to 467. Their misses were the same in number, so the sentence may be all that needs changing.
4. **Should a ticket be printable?** The test "a ticket can be printed" passes, but `"{prediction.ticket}"` doesn't compile in a project that has added the package. Nor does a Prediction or a Record. No document promises it, and `json.encode` works on all three.

### What else was tried, and held
- 1,200 trackers that were carried through up to five versions in turn, in either form, with predictions open across each move. In 1.5 million calls, every verdict was right for its ticket, and none was counted twice.
- Those saves after Python, jq or JavaScript had rewritten them, with their keys in other orders. Each loaded, and went on as the original did. A save with a group or an open number twice was refused.
- 100 random runs with restarts and saves, built as native code, JavaScript and WebAssembly. All three gave the same output.
- 600,000 errors from across the whole range of floats, against exact fractions. None was more than one float out at a scale of 1, or two at any other.
- Coverage with the smallest windows, patiences from 1 to a billion, levels that nearly coincide, rare sales with a floor of 0, solar output that's 0 at night, and rush hours. Each met its level or was above it.
- Lookups and restarts with 200,000 predictions open, 30 million predictions with a regular few left open, horizons that are multiples of 2^32, a million tickets as keys, and 99 levels in 20,000 groups. None took over 3 seconds. A prediction and its report took 0.4 microseconds.
- Levels that are read at run time, tickets with −0 as keys in a user's own saved type, and `stet release --scripts`, which passed.
