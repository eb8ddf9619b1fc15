# Reviews

## 2027-01-07, at f780453
**No bug was found.** Everything below was run through callers that aren't committed.

### What was tried
- 1,500 random runs with late and reordered outcomes, withdrawals, restarts, ties, odd group names, and the extremes of the levels, window, patience, horizon and floats. A twin that restarted twice each time, and was saved and loaded 218,000 times in all, never differed.
- 1,000 trackers and tickets from each of five earlier versions, in both forms. All loaded, gave the same next intervals, and could be restarted.
- A save cut short at every length, which was always refused. Then every change to one of its bytes, and 60,000 edits of its JSON. None caused a panic, and no edit loaded that broke a separate check of most of README.md's rules for loading.
- 3.5 million misses with one prediction open, some after a backlog. None tightened its side. Some 3 million outcomes that repeat, at any forecast and scale, were all inside.
- Half a million groups, a window of 200,000, 999 levels, and a million predictions open at a restart. None took over 12 seconds, with saving and loading.
- Both of README.md's programs, in a new project that added the package.

### For the owner to decide
README.md or NOTES.md allows each of these, but they could hurt a user. The worst is first. Forecasts are 0, and the settings are the defaults, unless others are given.

1. **Should hits from before a restart, and hits on unbounded ranges, be saved up?** At 50%, make 1,000 predictions a day, and then report them, with outcomes of −50 to 49 in turn. From day 31 the outcomes are a third of that. Restart on that day, between predicting and reporting. Day 32 is unbounded, and then **day 33's range is −0.33 to 0, and covers 2%**. Days 34 and 35 cover 26% and 38%. With nothing open at the restart, day 33 covers 26%, as a new group's second day does. At 90%, it covers 82%, or 86% with nothing open. So NOTES.md's second open question matters more than its 87% suggests.
2. **Should a restart forgive misses?** This is NOTES.md's first open question. After 400 outcomes of 12, 14, 16, 18 and 20 in turn, open 100 predictions and report 5 for each, as when roadworks end. Restart, and go on with outcomes of 3 to 7 in turn. **The next 1,136 ranges have an unbounded side**, against 19 with no misses owed. With 1,000 open, 16,508 do.
3. **Should README.md say that the window has to hold a whole batch?** Each day, predict 2,000 trips of 60 minutes, with normal errors of deviation 5, and report them as they arrive, shortest first. "Recent" goes by reports, so the window holds just the slowest 500. Of 40 days, **37 had an unbounded side, and the other three covered about 20%**, while the record showed 90% inside. In random order, only the first day was unbounded, and the rest covered 85% to 93%.
4. **May a late miss tighten the side that it missed?** At 50%, report `i × 37 mod 500` for each i below 500. Open 1,000 predictions, and report 3,000 more such outcomes on time. Then report 1,000 as the outcome of each open one. The 17th is a miss above, yet the next upper limit falls from 474 to 472, and by the 24th it's 464. NOTES.md allows this while the patience rises, but SPEC.md says that a range widens after misses.

These gaps were tried too. Earlier tickets have decided them, so they need no answer.
- After a save is loaded, a lost prediction's ticket closes a new one that's just like it, whose own outcome is then refused.
- About one in six changes to one byte of a small save still loads. The version before restarts loaded a save that had one, dropped it without warning, and learned an error from before it.
- Hits on ties are saved up. After 20,000 outcomes of which 80% are 0, a 90% range covers 75% of the next 1,000, which are near 10. After 20,000 outcomes of 0 on a forecast of 1, outcomes of 10 miss 74 times at a scale of 49, and 8 times with none.
