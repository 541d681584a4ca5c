# Reviews

## 2027-01-08, at fbf7a76

### Bugs
**1. A retry from another address is counted again if its JSON is spaced or ordered differently.** Send these to `POST /histograms`, both with `idempotency-key: r-1000`. The first is from 127.0.0.1, and the second from 127.0.0.2, as when a standby collector encodes the post afresh.

    {"server":"r","minute":"2027-01-07T10:00:00Z","edges_ms":[100,500],"counts":[2,0,1]}
    {"server": "r", "minute": "2027-01-07T10:00:00Z", "edges_ms": [100, 500], "counts": [2, 0, 1]}

- The right answer: the second gets 409 `unsure`, and `GET /servers` shows 3 requests. It's the same histogram under the same key. NOTES.md's rule 5 says that such a retry isn't counted again, and a later line says so of one from another address.
- What it did: both got 201, and `/servers` showed 6, with no warning. From two more addresses, other field order made it 9, and just a trailing newline made it 12. A post can't be removed, so the counts stay wrong.
- It takes both differences. The same bytes from another address got 409 `unsure`, and the respaced post from the first address got 409 `key_reused`.

**2. A question that takes about 250 ms sometimes gets 500, even on an idle server.** Have `web-0` to `web-99` each post every minute of 2200-01-01, with `"edges_ms":[100,500],"counts":[80,10,1]`. Put 60 targets on `["web-*"]`, at 90% within 100, 110, … 690 ms. Then ask `/verdicts?per=minute` from the start of that day, for 300, 305, … 1,440 minutes, one question at a time.

- The right answer: 200 each time. These are within NOTES.md's limits, and README.md gives a question 30 s.
- What it did: 4 of the 229 got 500, each after 259 ms. The whole day took 373 ms and got 200, so asking for more can succeed where less fails. Which periods fail depends on the machine's speed.
- `/histogram` does it too, with `over_cpu`: "this needs more CPU time than a request's limit of 250 ms". That was 1 of 175 questions about 450 to 798 minutes of a server with 999 new edges in each. The same sweep as for `/verdicts` gave no failure on `/advice` or `/percentiles`, whose answers are small.
- **It can turn the gate red.** test/cost.py got that 500 from `/histogram` when this review was first submitted, with no code changed. It then passed alone, and in 12 more runs, four at a time. The test is right to expect 200.

### For the owner to decide
README.md or NOTES.md allows each of these, but they could hurt. In the first three, the target is 90% within 300 ms with `min_requests` 10.
1. **An outage can look like a quiet window, and be `met`.** `api-1` posted 500 requests in one minute and nothing in the next, when `api-2` posted 9 that were all over 500 ms. That minute was `met`. With `api-1` on the roster it was `undecided`. Should README.md tell users of `min_requests` to put every server on the roster?
2. **A window that hasn't ended is `met` as quiet.** The current hour, with 9 requests so far and all of them slow, was `met`, even with its server on the roster. Nothing in the answer says that the hour isn't over.
3. **Quiet minutes lose their `met` after two days.** Three minutes of [2, 0, 1] were each `met`. In a folded hour, all 60 minutes were `undecided` with no edge to help, though the whole hour had just 9 requests. So a monthly report with `per=minute` can't count the night's minutes as good.
4. **Widening can turn `met` into `undecided`, and advice then asks for an edge that every post had.** A server posted a day of minutes, each with 20 new edges and one at 125 ms, and no request over that. A target of 100% within 125 ms was `met`. Folded into a day it was `undecided`, and the edge 125 `may_settle` it.
5. **Targets with overlapping groups soon pass the time limit.** With one unfolded day of 300 servers, and 60 targets on `["web-*", "dbN"]` for 60 values of N, that day's `/verdicts` took 23 s once and timed out once. `/advice` timed out both times. 300 targets on just `["web-*"]` took 6 s.

Two smaller things are the server library's ways, which README.md doesn't give. A question that ran out of time got 503 in two of five tries, and not 504. And a request for the host `metrics.internal` got 421, since that wasn't in `HOSTS`.

### What was tried
All on the built server, with nothing else found.
- About 1,500 random sets of posts, rosters and targets, in minutes, hours and days, against a separate model that tries every placement of the requests. Its 150,000 verdicts matched exactly, as did the advice, percentiles and silent minutes.
- Odd values of `min_requests`, edges, times, names, queries and keys, the years 0 and 9999, and 1,000 of the largest targets.
- 12,000 keyed posts from 16 callers, retried through 26 kills while they were being folded, and one key raced from four addresses. The counts were exact.
- A real fold on the hour, with a kill in the middle of it, while asking for verdicts and gaps.
- Data reached through a link, a second server on the same data, and each data file but the space reserves cut short or removed. It either refused to start or had the right counts.
- Data that the build before `min_requests` saved. The two builds gave the same answers to 48 questions.
