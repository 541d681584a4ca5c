# Notes

## Open questions
SPEC.md is silent on these, so each has the answer that the program gives today.

- **Which percentile?** The nearest rank: the shortest duration that at least that share of the requests didn't exceed. Nothing is interpolated.
- **Which side of an edge?** A request that takes exactly as long as an edge is in the bucket below it, as with Prometheus's `le`.
- **What if a period takes in only part of a stored minute, hour or day?** Any of its requests may be in the period or not, and the answers allow for both. The period is never moved to fit.
- **When does an edge "settle" a verdict?** When the verdict would have been met or missed with that edge, wherever the requests fell around it.
- **How old is "old"?** Minutes are kept for 2 days, and hours for 60. Days are kept for good.
- **Who may call it?** Anyone who can reach it. It's meant for a private network.

## Rules that must always hold
1. The true percentile is never outside the bounds that I'm given.
2. No request is lost or counted twice, however histograms are merged or folded.
3. A target is called met or missed only if that's so wherever the requests fell inside their buckets.
4. If I'm told that an edge settles a verdict, then with that edge it wouldn't have been undecided.
5. A histogram that was accepted outlasts a crash, and a retry under the same key isn't counted again.
