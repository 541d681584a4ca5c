# Notes

## Open questions
SPEC.md is silent on these, so each has the answer that the program gives today.

- **Which percentile?** The nearest rank: the shortest duration that at least that share of the requests didn't exceed. Nothing is interpolated.
- **Which side of an edge?** A request that takes exactly as long as an edge is in the bucket below it, as with Prometheus's `le`.
- **What if a period takes in only part of a stored minute, hour or day?** Any of its requests may be in the period or not, and the answers allow for both. The period is never moved to fit.
- **When does an edge "settle" a verdict?** When the verdict would have been met or missed with that edge, wherever the requests fell around it. That's about the data as it's stored when I ask, since a later fold may change the verdict and the advice.
- **For how long is a retry safe?** For a day from the key's first use. After that the key is forgotten, and the same post counts as a new one, so rule 5 depends on clients giving up by then. A collector that resends after a weekend's outage would be counted twice. Keys could last longer, at the cost of storing one for every post for that long.
- **How old is "old"?** Minutes are kept for 2 days, and hours for 60. Days are kept for good.
- **How large a question must be answered?** One that takes over 30 s gets 504, and README.md has some timings. That limit could be raised, or there could be stored totals for groups.
- **Is a server ever forgotten?** No, and there's no limit on how many there are. So if names keep changing, as containers' do, a pattern gets slower with each one that it has ever matched. Names could expire, or be indexed by when they posted.
- **What if a post was wrong?** It can't be corrected or removed, so it's in every answer about its time for good. Removing one would need a route, and an exception to rule 2.
- **Who may call it?** Anyone who can reach it. It's meant for a private network.

## Rules that must always hold
1. The true percentile is never outside the bounds that I'm given.
2. No request is lost or counted twice, however histograms are merged or folded.
3. A target is called met or missed only if that's so wherever the requests fell inside their buckets.
4. If I'm told that an edge settles a verdict, then with that edge it wouldn't have been undecided.
5. A histogram that was accepted outlasts a crash, and a retry under the same key isn't counted again.

## Other rules
- A name has 1 to 200 ASCII letters, digits or `- _ . :`, and its case matters. A target's name that doesn't fit gets 404, and `.` or `..` gets 400.
- Edges and limits are from 0 to 1,000,000,000 ms with up to 6 decimal places, and a percentile is over 0 and up to 100 with up to 4. A finer number is refused, and never rounded.
- A posted histogram has up to 1,000 rising edges, and up to 1,000,000,000 requests in each bucket. Its `minute` is the start of one, and may be any time, past or future.
- A different post under a key that the same address has in use gets 409 `key_reused`. A retry from another address gets 409 `unsure`, and isn't counted again. A post that's refused doesn't use up its key.
- Times are read to the microsecond, and finer digits are dropped.
- A group has up to 1,000 names or patterns, of 20,000 bytes in all. One that matches no server adds nothing, and a server that's matched twice counts once.
- A query's unknown fields are ignored, so `server` doesn't narrow a verdict or advice.
- An answer is about the requests that were posted. A server that posted nothing for a minute is taken to have had none.
- There may be 1,000 targets. A question may have 100 percentiles, or make 100,000 verdicts.
- A verdict uses the target as it is now, even for a period before it was set. Asking for a target that doesn't exist gets 404. Targets are listed in the order of their names.
- A window that has only borderline requests is undecided, since it may have had none. Its percentile's bounds hold if it had any.
- Advice only suggests targets' limits, as no other edge is sure to help. A window counts only as `may_settle` if its borderline requests could still leave it undecided. Ties go to the higher `may_settle`, and then the lower edge.
- A window also counts only as `may_settle` if widening might have rounded the edge away. That's when the edge has more than one significant digit, and a stored histogram that straddles it was widened, or would have been with that edge. One that was stored before widening was recorded counts as widened if it has over 20,000 requests.
