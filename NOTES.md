# Notes

## Open questions about the spec
None.

## Rules that must always hold
1. An outcome is never judged against a forecast, scale, floor, ceiling or intervals other than those that came with its ticket, and is counted exactly once.
2. A higher level's interval contains a lower level's.
3. A limit is never made up. It's the forecast plus its scale times a recent error, or else the floor or ceiling that this went past, and it's never outside my floor or ceiling. If the errors can't support one, that side is unbounded.
4. A miss moves that side's percentile outward, and a hit moves it inward. But hits on a range that's a single point only pay off earlier misses, and are never saved up against later ones.
5. Whatever my data does, misses never run more than a fixed number ahead of what my level allows.
6. What happens in one horizon or group never changes another.
7. A call that's refused changes nothing.
8. A tracker that I saved loads again. One that contradicts itself is refused, so loading is no way around these rules.
9. Predictions that I withdraw or never close change no other prediction's intervals, however late my outcomes come.
10. Giving a prediction a floor or ceiling never turns a possible outcome that would have been inside its range into a miss.
11. An impossible outcome is never counted or learned from.
12. A prediction that's made after a restart never gets a limit from the error of one that was made before it.
13. A restart leaves every record as it was.
14. A hit is never saved up if its side had no limit, or if its prediction was made before a restart.
15. With the same errors, a miss never moves the side that it missed inward, however late it's reported.

## Other rules
- A range needn't contain its forecast. Errors keep their sign, so if a forecast is always ten minutes early, its range is centered ten minutes later.
- A range is never empty, so coverage can stay above its level, as it does when a forecast is always exactly right.
- Misses are shared equally between the sides, and each is steered by its own. So a miss above widens the upper side, and counts as a hit for the lower.
- Misses that were in flight are paid back in full. With 1,000 predictions open, one jump in the errors can leave a side unbounded for some 19,000 outcomes at 90%.
- A range is a single point only if its limits are equal. One that rounding has left a float wide counts as any other. So does the side with a limit, in one that runs from unbounded up to its floor, or from its ceiling up to unbounded.
- Only an outcome that's inside a single point is a hit on it. After a miss above one, the lower side earns its allowance as usual.
- After a miss above, the lower side's hit isn't saved up if it had no limit, or if the prediction was made before a restart.
- A quiet spell doesn't wipe out hits that were saved up on wider ranges. A tracker that's loaded keeps those that an earlier version saved up on a single point, on a side with no limit or from before a restart.
- The patience doesn't come back while that would make a side unbounded, so a level stays gentle while errors keep a side at the edge of losing its limit.
- A ticket that has only a number works for the predictions that the first version issued, and for no others.
- Rule 5's number is `patience + 2 × most_open` on each side. `most_open` never falls.
- Rule 4 is about one patience. Raising the patience draws a side back toward its starting percentile, and lowering it moves a side that's in debt outward. So a late hit can move a side that has hits saved up outward, and a late miss may do no more than hold its side's percentile where it is.
- A miss on a side that has met the other leaves that level's patience as it is. If it ends a round, the patience waits for the next to come down.
- A tracker that the first version saved starts with a lag of its `most_open`, so its next intervals are what they would have been. It didn't record when its open predictions were made, so their outcomes leave the lag as it is.
- A tracker that was saved before crowds were counted keeps its lag and its patience, even if withdrawn predictions had raised them. Until it has counted a larger crowd, its lag can't pass the highest of that round.
- A side may move past the median, but stops where it meets the other side. Hits beyond that point aren't saved up. From there, the other side's hits push it back toward the median, balance and all, so its next miss still counts in full. At one patience, this is the only case in which a hit moves a side outward. A tracker that's loaded with hits saved up beyond that point loses those at its next hit.
- Where a lower level has steered wider than a higher one, the higher one is widened to match, even to unbounded, and is judged by the widened interval.
- A limit that's too large for a float is unbounded, even if there's a floor or ceiling. So is one whose scale times its error is too large, though adding the forecast would have brought it back.
- An error is kept at its true size if that fits in a float, even if actual − forecast doesn't. If it doesn't fit, it makes no limit, unless its scale and the new prediction's are both 1. Then its inner limit comes from the largest float.
- A restart keeps a patience that late outcomes have raised, and it comes down as usual.
- A horizon and group can be restarted once it has had a prediction, even if that's still open or was withdrawn. A call to `predict` that was refused doesn't count.
- Levels that are repeated count once. Groups are compared byte for byte, and a horizon and group is never forgotten.
