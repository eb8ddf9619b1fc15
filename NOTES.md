# Notes

## Open questions about the spec
- **Does a range have to contain its forecast?** Taken as no. Errors keep their sign, so if a forecast is always ten minutes early, its range is centered ten minutes later.
- **How are misses shared between the two sides?** Taken as equally, with each side steered by its own misses. So a miss above widens the upper side, and counts as a hit for the lower.
- **When can't the errors support a limit?** Taken as when there are too few for the chosen level, or when misses have pushed the percentile past the most extreme of them.
- **May a range be empty, to bring coverage down to its level?** The published method allows that. Taken as no, so coverage can stay above its level, as it does when a forecast is always exactly right.
- **Should misses that were already in flight be paid back in full?** Taken as yes. With 1,000 predictions open, one jump in the errors leaves a side unbounded for 18,000 outcomes at 90%, and 197,000 at 99%. The alternative is to forgive some, which gives up rule 5.
- **Should a ticket that has only a number work for a new prediction?** Taken as no, since that would break rule 1. It works for any prediction that the first version issued. A caller who keeps just the horizon, group and number has to keep the whole ticket now, or is refused.
- **Does a window of a million have to be fast?** Taken as no. Filling one took seven minutes. The alternative is a tree in place of the sorted list.
- **Should a saved tracker have a checksum?** Taken as the job of whatever stores it. A save that's cut short is refused, but a quarter of the single-bit changes to a small one still loaded.

## Rules that must always hold
1. An outcome is never judged against a forecast or intervals other than those that came with its ticket, and is counted exactly once.
2. A higher level's interval contains a lower level's.
3. A limit is never made up. It comes from the recent errors, and if they can't support one, that side is unbounded.
4. A miss moves that side's percentile outward, and a hit moves it inward. But hits on a range that's a single point only pay off earlier misses, and are never saved up against later ones.
5. Whatever my data does, misses never run more than a fixed number ahead of what my level allows.
6. What happens in one horizon or group never changes another.
7. A call that's refused changes nothing.
8. A tracker that I saved loads again. One that contradicts itself is refused, so loading is no way around these rules.
9. While all my outcomes are on time, predictions that I withdraw or leave open change no other prediction's intervals.

## Other rules
- Rule 5's number is `patience + 2 × most_open` on each side. `most_open` never falls.
- Rule 4 is about one patience. Raising the patience draws a side back toward its starting percentile, and lowering it moves a side that's in debt outward.
- A tracker that the first version saved starts with a lag of its `most_open`, so its next intervals are what they would have been. It didn't record when its open predictions were made, so their outcomes leave the lag as it is.
- A side may move past the median, but stops where it meets the other side. Hits beyond that point aren't saved up. From there, the other side's hits push it back toward the median, balance and all, so its next miss still counts in full. This is the one case in which a hit moves a side outward. A tracker that's loaded with hits saved up loses them at its next hit.
- Where a lower level has steered wider than a higher one, the higher one is widened to match, even to unbounded, and is judged by the widened interval.
- "Recent" goes by when outcomes were reported, and not by when they were predicted.
- A limit that's too large for a float is unbounded.
- Levels that are repeated count once. Groups are compared byte for byte, and a horizon and group is never forgotten.
