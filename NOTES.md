# Notes

## Open questions about the spec
None.

## Rules that must always hold
1. An outcome is judged against just the forecast, scale, floor, ceiling and intervals that came with its ticket, and is counted exactly once. An impossible one is never counted or learned from.
2. A higher level's interval contains a lower level's.
3. A limit is never made up. It's the forecast plus its scale times a recent error, or else the floor or ceiling that this went past. If the errors can't support one, that side is unbounded.
4. A limit is never outside its floor or ceiling, and those never turn a possible outcome that would have been inside into a miss.
5. With the same errors, a miss moves its side outward, and never inward however late it is. A hit moves a side inward, but an idle one only pays off misses and is never saved up. A hit is idle if its range was a single point, its side had no limit, or its prediction was made before a restart.
6. Whatever the data does, each side's misses never run more than `patience + 2 × most_open` ahead of what its level allows.
7. What happens in one horizon or group never changes another.
8. A call that's refused changes nothing.
9. A tracker that was saved loads again. One that contradicts itself is refused, so loading is no way around these rules.
10. Predictions that are withdrawn or never closed change no other prediction's intervals, however late the outcomes come.
11. A restart changes no record, and no prediction that's made after it gets a limit from the error of one that was made before it.

## Other rules
README.md explains the words that these use.

### Ranges
- A range needn't contain its forecast. Errors keep their sign, so if a forecast is always ten minutes early, its range is centered ten minutes later.
- Where a lower level has steered wider than a higher one, the higher one is widened to match, even to unbounded, and is judged by the widened interval.
- A floor and a ceiling are themselves possible, and may be equal, and the forecast may lie outside them. A range that's wholly outside them becomes a single point.
- A limit that's too large for a float is unbounded, even if there's a floor or ceiling. So is one whose scale times its error is too large, though adding the forecast would have brought it back.
- An error is kept at its true size if that fits in a float, even if actual − forecast doesn't. If it doesn't fit, it makes no limit, unless its scale and the new prediction's are both 1. Then its inner limit comes from the largest float.

### Steering
- A miss on one side is a hit for the other. That hit is idle if its side had no limit or the prediction was made before a restart, but not just because the range was a single point.
- A range is a single point only if it has two limits and they're exactly equal. One that rounding has left a float wide isn't, and nor is one that runs from unbounded up to its floor.
- A side may pass the median, but stops where it meets the other side. From there, the other side's hits push it back toward the median, balance and all, so its next miss still counts in full. At one patience, this is the only case in which a hit moves a side outward.
- Misses are paid back in full. With 1,000 predictions open, one jump in the errors can leave a side unbounded for some 19,000 outcomes at 90%.

### Late outcomes
- Each outcome moves the lag a hundredth of the way to its own lateness, rounded up. It rises by at most a tenth of itself plus one, so stragglers hardly move it.
- A new crowd starts once half of the outcomes since the last one's start are of later predictions. `most_open` never falls.
- Raising the patience draws a side back toward its starting percentile, and lowering it moves a side that owes misses outward. So a late hit can move a side that has hits saved up outward.
- A miss only raises the patience as far as leaves the missed side no further in, so it may just hold that side where it is. On a side that has met the other, it leaves the patience as it is, even at the end of a round.
- The patience only comes down as far as leaves a side that owes misses able to take half the chosen patience more, and still have a limit. So a level stays gentle while a side is close to losing its limit.

### Calls
- Levels that are repeated count once. Groups are compared byte for byte, and a horizon and group is never forgotten.
- A ticket whose number has been closed fails with `:already_closed`, even if it came from another tracker.
- A horizon and group can be restarted once it has had a prediction, even one that's open or withdrawn. A call to `predict` that was refused doesn't count.

### Older saves
core/older_saves.stet says which version is the first.
- An older save keeps the hits, the lag and the patience that it has, even where today's rules wouldn't have given them. But it loses hits past the point where the sides meet at its next hit. Its predictions have a scale of 1, and no floor or ceiling, if they had none.
- A tracker that the first version saved starts with a lag of its `most_open`, and the outcomes of its open predictions leave the lag as it is. A ticket that has only a number works for those predictions, and for no others.
- If a tracker was saved before crowds were counted, its lag can't pass the highest of that round until it has counted a larger crowd.
