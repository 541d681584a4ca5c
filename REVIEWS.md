# Reviews

## 2027-01-08, at fbf7a76

### Bugs
**1. A retry from another address is counted again if its JSON is spaced or ordered differently.** Send these to `POST /histograms`, both with `idempotency-key: r-1000`. The first is from 127.0.0.1, and the second from 127.0.0.2, as when a standby collector encodes the post afresh.

    {"server":"r","minute":"2027-01-07T10:00:00Z","edges_ms":[100,500],"counts":[2,0,1]}
    {"server": "r", "minute": "2027-01-07T10:00:00Z", "edges_ms": [100, 500], "counts": [2, 0, 1]}

- The right answer: the second gets 409 `unsure`, and `GET /servers` shows 3 requests. It's the same histogram under the same key. NOTES.md's rule 5 says that such a retry isn't counted again, and a later line says so of one from another address.
- What it did: both got 201, and `/servers` showed 6, with no warning. From two more addresses, other field order made it 9, and just a trailing newline made it 12. A post can't be removed, so the counts stay wrong.
- It takes both differences. The same bytes from another address got 409 `unsure`, and the respaced post from the first address got 409 `key_reused`.

**2. A question that takes about 250 ms sometimes gets 500, even on an idle server.** Have `web-0` to `web-99` each post every minute of 2200-01-01, with `"edges_ms":[100,500],"counts":[80,10,1]`. Put 60 targets on `["web-*"]`, at 90% within 100, 110, … 690 ms. Then ask `/verdicts?per=minute` from the start of that day, for 300, 305, … 1,440 minutes, one question at a time.

- The right answer: 200 each time. These are within NOTES.md's limits, and README.md gives a question 30 s.
- What it did: 4 of the 229 got 500, each after 259 ms. The whole day took 373 ms and got 200, so asking for more can succeed where less fails. Which periods fail depends on the machine's speed.
- `/histogram` does it too, with `over_cpu`: "this needs more CPU time than a request's limit of 250 ms". That was 1 of 175 questions about 450 to 798 minutes of a server with 999 new edges in each. The same sweep as for `/verdicts` gave no failure on `/advice` or `/percentiles`, whose answers are small.
- **It can turn the gate red.** test/cost.py got that 500 from `/histogram` when this review was first submitted, with no code changed. It then passed alone, and in 12 more runs, four at a time. The test is right to expect 200.

### For the owner to decide
README.md or NOTES.md allows each of these, but they could hurt. In the first three, the target is 90% within 300 ms with `min_requests` 10.
1. **An outage can look like a quiet window, and be `met`.** `api-1` posted 500 requests in one minute and nothing in the next, when `api-2` posted 9 that were all over 500 ms. That minute was `met`. With `api-1` on the roster it was `undecided`. Should README.md tell users of `min_requests` to put every server on the roster?
2. **A window that hasn't ended is `met` as quiet.** The current hour, with 9 requests so far and all of them slow, was `met`, even with its server on the roster. Nothing in the answer says that the hour isn't over.
3. **Quiet minutes lose their `met` after two days.** Three minutes of [2, 0, 1] were each `met`. In a folded hour, all 60 minutes were `undecided` with no edge to help, though the whole hour had just 9 requests. So a monthly report with `per=minute` can't count the night's minutes as good.
4. **Widening can turn `met` into `undecided`, and advice then asks for an edge that every post had.** A server posted a day of minutes, each with 20 new edges and one at 125 ms, and no request over that. A target of 100% within 125 ms was `met`. Folded into a day it was `undecided`, and the edge 125 `may_settle` it.
5. **Targets with overlapping groups soon pass the time limit.** With one unfolded day of 300 servers, and 60 targets on `["web-*", "dbN"]` for 60 values of N, that day's `/verdicts` took 23 s once and timed out once. `/advice` timed out both times. 300 targets on just `["web-*"]` took 6 s.

Two smaller things are the server library's ways, which README.md doesn't give. A question that ran out of time got 503 in two of five tries, and not 504. And a request for the host `metrics.internal` got 421, since that wasn't in `HOSTS`.

### What was tried
All on the built server, with nothing else found.
- About 1,500 random sets of posts, rosters and targets, in minutes, hours and days, against a separate model that tries every placement of the requests. Its 150,000 verdicts matched exactly, as did the advice, percentiles and silent minutes.
- Odd values of `min_requests`, edges, times, names, queries and keys, the years 0 and 9999, and 1,000 of the largest targets.
- 12,000 keyed posts from 16 callers, retried through 26 kills while they were being folded, and one key raced from four addresses. The counts were exact.
- A real fold on the hour, with a kill in the middle of it, while asking for verdicts and gaps.
- Data reached through a link, a second server on the same data, and each data file but the space reserves cut short or removed. It either refused to start or had the right counts.
- Data that the build before `min_requests` saved. The two builds gave the same answers to 48 questions.

## 2027-01-08, at 69bea76

### Bugs
No new one was found. The code hasn't changed, so the two above are still open, and the second reaches one more route.

**Bug 2 also affects `/advice`, and this input shows it more often.** Have 3,000 servers with names of about 48 bytes each post `"edges_ms":[50,100],"counts":[5,5,5]` for one minute. Put 120 targets on all of them, at 50% within 50.01, 50.02, … 51.2 ms. Then ask `/advice` about that minute.

- The right answer: 200, as it's within NOTES.md's limits, and README.md gives a question 30 s.
- What it did: 9 of 10 tries got 500, on an idle server. With 110 targets 6 of 10 did, and with 90 or 150 none did. In another run 100 targets got 500 `over_cpu`, so the number to use depends on the machine's speed.

### For the owner to decide
Each of these was seen. The docs allow it, or it's the server library's way, but it could hurt. In 2 to 5, the target is 90% within 300 ms.
1. **If `state.repeats` is lost or damaged, retries are counted again.** Post `[2, 0, 1]` under a key, and stop the server. Remove that 36-byte file from the data folder, cut it short or change its first byte. The server then starts, the same post under the same key gets 201, and `/servers` shows 6 requests. Only a line in the log warns of it, whereas a damaged journal stops the server from starting. Should NOTES.md's rule 5 have that exception?
2. **A `max_per_minute` that the server's own posts disprove is still trusted.** `api-1` was on the roster with 100. It posted 5,000 fast requests for 10:00, and was silent at 10:01. The two minutes were `met`, with at most 5,100 requests, and neither the `PUT` nor the verdict warned. With 5,000 on the roster they were `undecided`.
3. **Taking a retired server off the roster hides its past outages.** After `DELETE /roster/api-1`, that `undecided` became `met`, with no silent minutes. Should README.md say to end the server's span instead?
4. **`per=day` cuts a local day in two, and each part may be quiet.** With `min_requests` 10, post 6 slow requests at 23:30 UTC and 6 at the next noon. The day from midnight to midnight at +01:00 was `missed`. With `per=day` it was two windows, both `met`. README.md says that folds go by UTC, but not that `per` does.
5. **`/verdicts` ignores `server`, though the other questions take it.** All 100 of `api-2`'s requests were slow, and `/verdicts?…&server=api-2` gave the whole group's `met`. An unknown field in a body gets 400.
6. **Servers that are long gone slow down every question about their group.** That matters if each deploy brings new names. 100,000 names under `api-*` each posted once, seven months ago, and 10 posted today. Percentiles for one of today's minutes took 1.4 s, and under 0.01 s with a pattern for just the 10. With 20 targets on `["api-*", "dbN"]`, that minute's verdicts took 18 s, and `/advice` timed out.
7. **Advice can run out of memory within NOTES.md's limits.** It lists the servers again for each edge. With the 3,000 servers above, 400 such targets gave an answer of 61 MB, and 500 always got 507 `over_memory`. `/verdicts` on 600 took 0.1 s.
8. **A question can get 503 well before its 30 s are up.** The store's compaction ends any read that goes on for 10 s more. On the data in 6, a question that was running from 60 s to 70 s after the store was created got 503 in 4 of 4 runs. Asking again worked. It didn't happen after a restart on other data, and how often it happens later wasn't measured.

### What was tried
All on the built server, with nothing else found.
- 396,000 posts under names that start with one another, such as `w`, `w-1` and `w.1`, around the years 1, 1970, 2000, 2038 and 9999 and both folding ages. After folds and a kill, about 1,500 questions gave the same count ranges and silent minutes as a separate model. That tries `keeps_key_order` on real table files.
- 60,000 keyed posts, retried through failing disk writes, a low limit on open files and SIGTERMs, while they were being folded. The counts were exact, and no minute was silent.
- 90 flipped bits, spread over the data files. It refused to start, gave an error or gave the same answers. With the data folder or the journal removed or replaced while in use, every post got 503.
- Upgrading from three older builds, back to the first release, then going back to each and forward again. Keys and answers survived, and the older builds refused just the data that README.md says they do. The first release also refuses it after any new post.
- 720,000 keyed posts from one address, and then up to 40 long questions at once, and posts during long questions. No post was refused or waited over 0.2 s. Up to 20 questions at once all succeeded, and 6 of 40 were turned away.
- Edges that keep changing: folding 100 servers' backlog in 512 MB, and a day of 500 servers, whose percentiles took about 20 s.
- Exponents, repeated and misspelled fields, two posts in one body, leap seconds, offsets past the year 9999, one key on several routes and from three addresses, and posts from another site's page, which get 403 unless a browser would have asked first.
