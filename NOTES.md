# Notes

## Open questions
None.

## Rules that must always hold
1. The true percentile is never outside the bounds that are given for it.
2. No request is lost or counted twice, however histograms are merged or folded.
3. A target is called met or missed only if that's so wherever the requests fell inside their buckets.
4. If advice says that an edge settles a verdict, then with that edge it would have been met or missed, wherever the requests fell around it.
5. An accepted post, target or roster entry outlasts a crash.
6. The same post under the same key is counted once within a day of its first use, whoever sends it and however it's written. No other accepted post is lost.
7. If no silent minute had more than its `max_per_minute`, then counts, bounds and verdicts are true of the posted and hidden requests together.
8. Which minutes are silent never depends on the order of posts, folds, restarts and setting the roster. The one exception is what was folded before there was a roster, which README.md explains.
9. A target's verdicts never depend on which other targets there are.

## Other rules
### Names and numbers
- A name has 1 to 200 ASCII letters, digits or `- _ . :`, and its case matters. A target's or a roster entry's name that doesn't fit gets 404, and `.` or `..` gets 400.
- A group has 1 to 1,000 names or patterns, of up to 20,000 bytes in all. One that matches no server adds nothing, and a server that's matched twice counts once.
- Edges and limits are from 0 to 1,000,000,000 ms with up to 6 decimal places, and a percentile is over 0 and up to 100 with up to 4. A finer number is refused, and never rounded.
- Times are read to the microsecond, and finer digits are dropped.

### Posts
- A post has up to 1,000 rising edges, and up to 1,000,000,000 requests in each bucket. Its `minute` is the start of one, and may be any time, past or future.
- A post can't be corrected or removed. Days and servers' names are kept for good, and there's no limit on how many servers post.
- A retry has the same key, compared exactly, and the same server, minute, edges and counts. It doesn't lengthen its key's day, after which the same post counts as a new one. Under a key that its own address has in use, anything but an exact copy gets 409 `key_reused` and adds nothing. From another address, a retry gets 409 `unsure`, but a different post counts. So does any post without a key, and one that's refused doesn't use up its key.

### Questions
- A percentile is the nearest rank: the shortest duration that at least that share of the requests didn't exceed. If a period may have had no requests, its bounds hold if it had any.
- A question may have 100 percentiles, make 100,000 verdicts, or list 100,000 gaps, and past that it gets 400.
- A query name that's refused, as it is even with an empty value, is given decoded as the `field`. If there are several mistakes, any one may be reported. `/servers`, `/targets` and `/roster` ignore their queries.
- A question uses the targets and the roster as they are now, even for a period before they were set. Its period is never moved to fit the stored minutes, hours or days.
- `/histogram`, `/servers` and each list of `servers` go only by what was posted, and not by silence. A post of all zeros puts its server among the `servers` of a histogram or of percentiles.

### Targets and advice
- There may be 1,000 targets, and they're listed in the order of their names. Asking for one that doesn't exist gets 404.
- `min_requests` is shown only if it's set, and null removes it. It may be written as 10.0, but not with an exponent, and a bad value gets 400 and changes nothing. A window that may or may not have been quiet is `met` just if it surely had a request, and every choice of its borderline and hidden requests that reaches `min_requests` meets the percentile.
- Advice only suggests targets' limits, as no other edge is sure to help. Ties go to the higher `may_settle`, and then the lower edge. It's about the data as it's stored at the time, so a later fold may change it.
- A window that an edge could decide counts as `may_settle`, and not as `settles`, if it has silence, may have been quiet, could still be left undecided by its borderline requests, or might have lost the edge to widening. That last is when the edge has more than one significant digit, and a stored histogram that straddles it was widened, or would have been with that edge. One that was stored before widening was recorded counts as widened if it has over 20,000 requests.

### The roster and silence
- A roster entry has a `max_per_minute` from 1 to 10,000,000, and 1 to 100 spans in order, which may touch but not overlap. A span's `to` is later than its `from`, both are starts of minutes from the year 2000 on, and only the last `to` may be null or absent. Any other entry gets 400, and changes nothing.
- The roster may have 10,000 entries, and another gets 409 `too_many_servers`. It's listed in order of name.
- Any accepted post ends its minute's silence, even one of all zeros, a late one, or one made before the server was on the roster. In a minute that has no post and isn't silent, a server is taken to have had no requests.
- A silent minute that a period or window only overlaps counts whole, and once. Gaps are ordered by server and then time, and a server's consecutive minutes make one gap, even across spans.
