# Notes

## Open questions about the spec
- **Should a ticket that has only a number work for a new prediction?** Taken as no, since that would break rule 1. It works for any prediction that the first version issued. A caller who keeps just the horizon, group and number has to keep the whole ticket now, or is refused.
- **Should a quiet spell wipe out hits that were saved up on wider ranges?** Taken as no, since other hits count as they did. A range only shrinks to a point once the older errors have left the window, and its hits until then are saved up. So a shop that was open, and then shut for however long, misses sales of 10 about 22 times, where one that was always shut misses 8. Hits that the first version saved up on a single point stay too, since a save doesn't tell them from others.
- **Is a miss above a single point a hit on that range for its lower side?** Taken as no. Only an outcome that's inside is, so the lower side earns its allowance as usual.
- **Should the patience come back if that would make a side unbounded?** Taken as no. While errors keep a side at the edge of losing its limit, that level stays gentle.

## Rules that must always hold
1. An outcome is never judged against a forecast or intervals other than those that came with its ticket, and is counted exactly once.
2. A higher level's interval contains a lower level's.
3. A limit is never made up. It comes from the recent errors, and if they can't support one, that side is unbounded.
4. A miss moves that side's percentile outward, and a hit moves it inward. But hits on a range that's a single point only pay off earlier misses, and are never saved up against later ones.
5. Whatever my data does, misses never run more than a fixed number ahead of what my level allows.
6. What happens in one horizon or group never changes another.
7. A call that's refused changes nothing.
8. A tracker that I saved loads again. One that contradicts itself is refused, so loading is no way around these rules.
9. While all my outcomes are on time, predictions that I withdraw or leave open change no other prediction's intervals.

## Other rules
- A range needn't contain its forecast. Errors keep their sign, so if a forecast is always ten minutes early, its range is centered ten minutes later.
- A range is never empty, so coverage can stay above its level, as it does when a forecast is always exactly right.
- Misses are shared equally between the sides, and each is steered by its own. So a miss above widens the upper side, and counts as a hit for the lower.
- Misses that were in flight are paid back in full. With 1,000 predictions open, one jump in the errors can leave a side unbounded for some 19,000 outcomes at 90%.
- A range is a single point only if its limits are equal. One that rounding has left a float wide counts as any other.
- Rule 5's number is `patience + 2 × most_open` on each side. `most_open` never falls.
- Rule 4 is about one patience. Raising the patience draws a side back toward its starting percentile, and lowering it moves a side that's in debt outward.
- A tracker that the first version saved starts with a lag of its `most_open`, so its next intervals are what they would have been. It didn't record when its open predictions were made, so their outcomes leave the lag as it is.
- A side may move past the median, but stops where it meets the other side. Hits beyond that point aren't saved up. From there, the other side's hits push it back toward the median, balance and all, so its next miss still counts in full. This is the one case in which a hit moves a side outward. A tracker that's loaded with hits saved up loses them at its next hit.
- Where a lower level has steered wider than a higher one, the higher one is widened to match, even to unbounded, and is judged by the widened interval.
- "Recent" goes by when outcomes were reported, and not by when they were predicted.
- A limit that's too large for a float is unbounded.
- Levels that are repeated count once. Groups are compared byte for byte, and a horizon and group is never forgotten.
