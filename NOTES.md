# Notes

## Open questions
None.

## Rules that must always hold
1. The true percentile is never outside the bounds that I'm given.
2. No request is lost or counted twice, however histograms are merged or folded.
3. A target is called met or missed only if that's so wherever the requests fell inside their buckets.
4. If I'm told that an edge settles a verdict, then with that edge it wouldn't have been undecided.
5. A histogram that was accepted outlasts a crash. The same post under the same key is counted once within a day of its first use, whoever sends it and however it's written, and no other accepted post is lost.
6. If no silent minute had more than its `max_per_minute`, then counts, bounds and verdicts are true of the posted and hidden requests together.
7. Which minutes are silent never depends on the order of posts, folds, restarts and setting the roster. The one exception is what was folded before there was a roster, which README.md explains.
8. With no silent minute, the roster changes no answer.
9. A target's `min_requests` changes only verdicts and advice, and never a count, percentile, histogram or gap.
10. A target's verdicts never depend on which other targets there are.

## Other rules
- A percentile is the nearest rank: the shortest duration that at least that share of the requests didn't exceed.
- A request that takes exactly as long as an edge is in the bucket below it, as with Prometheus's `le`.
- A period is never moved to fit the stored minutes, hours or days. Days are kept for good.
- An edge settles a verdict if that would have been met or missed with the edge, wherever the requests fell around it. That's about the data as it's stored when I ask, so a later fold may change the advice.
- After its day a key is forgotten, and the same post counts as a new one.
- A server's name never expires, and there's no limit on how many servers post.
- A post can't be corrected or removed.
- A name has 1 to 200 ASCII letters, digits or `- _ . :`, and its case matters. A target's or a roster entry's name that doesn't fit gets 404, and `.` or `..` gets 400.
- Edges and limits are from 0 to 1,000,000,000 ms with up to 6 decimal places, and a percentile is over 0 and up to 100 with up to 4. A finer number is refused, and never rounded.
- A posted histogram has up to 1,000 rising edges, and up to 1,000,000,000 requests in each bucket. Its `minute` is the start of one, and may be any time, past or future.
- Two posts are the same if they have the same server, minute, edges and counts, however those are written. Keys are compared exactly, and a retry doesn't lengthen its key's day.
- Under a key that its own address has in use, an exact copy gets 201, and anything else gets 409 `key_reused`, even the same post written differently. Neither adds anything.
- From another address, the same post under that key gets 409 `unsure` and adds nothing, but a different post counts. So does any post without a key. A post that's refused doesn't use up its key.
- Times are read to the microsecond, and finer digits are dropped.
- A group has up to 1,000 names or patterns, of 20,000 bytes in all. One that matches no server adds nothing, and a server that's matched twice counts once.
- `/histogram`, `/percentiles`, `/gaps`, `/verdicts` and `/advice` refuse a query name that they don't take, even with an empty value. That gets 400, with the decoded name as `field`. If there are several mistakes, any one may be reported. The other routes ignore their queries.
- In a minute that has no post and isn't silent, a server is taken to have had no requests.
- There may be 1,000 targets. A question may have 100 percentiles, make 100,000 verdicts, or list 100,000 gaps, and past that it gets 400.
- A verdict uses the target as it is now, even for a period before it was set. Asking for a target that doesn't exist gets 404. Targets are listed in the order of their names.
- A target may have a `min_requests` from 1 to 1,000,000,000, which outlasts a crash and is shown only if it's set. A `PUT` without it, or with null, removes it. Any other value gets 400, and changes nothing. It may be written as 10.0, but not with an exponent.
- A window that had some requests, but fewer than `min_requests` among all of the target's servers, meets the target however slow they were. Its requests still count in any longer window, and advice asks for no edge on its account.
- That goes by the requests that the window really had, so rules 3 and 6 apply. If borderline or hidden requests leave it open whether the window was quiet, it's never `missed`, and an edge never `settles` it. It's `met` just if every choice of those that reaches `min_requests` meets the percentile.
- A window that has only borderline or hidden requests is undecided, even if they're fewer than `min_requests`, since it may have had none. Its percentile's bounds hold if it had any.
- Advice only suggests targets' limits, as no other edge is sure to help. A window counts only as `may_settle` if its borderline requests could still leave it undecided. Ties go to the higher `may_settle`, and then the lower edge.
- A window also counts only as `may_settle` if widening might have rounded the edge away. That's when the edge has more than one significant digit, and a stored histogram that straddles it was widened, or would have been with that edge. One that was stored before widening was recorded counts as widened if it has over 20,000 requests.
- A roster entry has a `max_per_minute` from 1 to 10,000,000, and 1 to 100 spans in order, which may touch but not overlap. A span's `to` is later than its `from`, both are starts of minutes from the year 2000 on, and only the last `to` may be null or absent. Any other entry gets 400, and changes nothing.
- The roster may have 10,000 entries, and another gets 409 `too_many_servers`. It's listed in order of name, and outlasts a crash.
- A question uses the roster as it is now, even for a period before an entry was set.
- Any accepted post ends its minute's silence, even one of all zeros, a late one, or one made before the server was on the roster.
- A silent minute that a period or window only overlaps counts whole, and once. Gaps are ordered by server and then time, and a server's consecutive minutes make one gap, even across spans.
- A window with silence never counts as `settles`. It counts as `may_settle` just if the posted requests could divide around the edge so as to decide it.
- A post of all zeros puts its server among the `servers` of a histogram or of percentiles. Silence adds nobody to any such list, and changes nothing in `/histogram` or `/servers`.
