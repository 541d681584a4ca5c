# Honest response time percentiles

An HTTP service that merges response time histograms whose bucket edges don't match. For any period and group of servers, it gives bounds that the true percentile has to lie within, says whether speed targets were met, and advises on which bucket edge to add. It never interpolates, and it allows for servers that should have posted and didn't.

    stet build && tmp/main      # serves it at http://127.0.0.1:8080, and saves to data/

Set `HOST`, `PORT` and `DATA` to change those. **Nobody signs in,** so keep it on a private network.

## Try it
Two servers post the same minute, with different edges. Each count is of the requests up to its edge, and the last is of all that were slower.

    curl 127.0.0.1:8080/histograms --json '{"server": "web-1", "minute": "2027-01-08T10:00:00Z", "edges_ms": [100, 500], "counts": [80, 10, 0]}'
    curl 127.0.0.1:8080/histograms --json '{"server": "web-2", "minute": "2027-01-08T10:00:00Z", "edges_ms": [50, 250], "counts": [0, 9, 1]}'

The 95th percentile was over 100 ms, and no more than 500 ms:

    DAY='from=2027-01-08T00:00:00Z&to=2027-01-09T00:00:00Z'
    curl "127.0.0.1:8080/percentiles?$DAY&server=web-*&p=95"
    # {"servers":["web-1","web-2"],"requests":{"at_least":100,"at_most":100},
    #  "percentiles":[{"percentile":95,"above_ms":100,"up_to_ms":500}],"silent_minutes":0}

So a target of 300 ms is `undecided`, and an edge there would have settled it:

    curl -X PUT 127.0.0.1:8080/targets/web --json '{"percentile": 95, "limit_ms": 300, "servers": ["web-*"]}'
    curl "127.0.0.1:8080/verdicts?$DAY"
    curl "127.0.0.1:8080/advice?$DAY"
    # {"undecided":1,"edges":[{"edge_ms":300,"settles":1,"may_settle":0,"targets":["web"],"servers":["web-1","web-2"]}]}

## Routes
| Route | What it does |
|-|-|
| `POST /histograms` | Adds to what the server has for that minute. To retry safely within a day, send an `idempotency-key` header that no other post of any server uses |
| `GET /servers` | Lists the servers, and how many requests each has reported |
| `GET /histogram?from&to&server` | Gives the merged buckets, which may overlap |
| `GET /percentiles?from&to&server&p` | Gives bounds for each `p`. A null bound is open. With no requests and no silence, the list is empty |
| `PUT /targets/NAME`, `DELETE /targets/NAME`, `GET /targets` | Sets, removes and lists targets. A target may have `min_requests` |
| `GET /verdicts?from&to` | Calls each target `met`, `missed`, `undecided` or `no_requests`. Add `per=minute`, `hour` or `day` for a verdict on each, and `target` to choose targets |
| `GET /advice?from&to` | Takes the same query. Lists edges, best first, with how many of those verdicts each `settles` for certain and how many more it `may_settle`, and the servers that need it |
| `PUT /roster/NAME`, `DELETE /roster/NAME`, `GET /roster` | Sets, removes and lists the servers that should be posting. Removing one keeps its posts |
| `GET /gaps?from&to&server` | Gives the number of `silent_minutes`, and each gap's `server`, `from` and `to` |

A period includes `from` and not `to`, which are RFC 3339 times. `server`, `p` and `target` may be repeated. A `server` is a name, or the start of one followed by `*`. A question with a name that its route doesn't take gets 400. Errors are JSON, with `error`, `message` and sometimes `field`.

**Retries.** For a day, the same post under the same key adds nothing, whoever sends it and however its JSON is written. An exact copy from the same address gets 201 again, and any other retry gets 409.

If the data folder's `state.repeats` is lost or damaged, the server starts with a new one. It no longer knows which address used each earlier key, so every retry of those posts gets 409 `unsure`, and still adds nothing. A key that an older build saved is weaker for the rest of its day: it only stops an exact copy from another address, and nothing if that file is damaged. An older build may refuse the data once this one has taken a post with a key.

**Quiet windows.** With few requests, one slow one misses a target. So give it a `min_requests`, from 1 to 1,000,000,000. A window that had some requests, but fewer than that among all of the target's servers, is then `met` however slow they were, and advice asks for no edge on its account. They still count in any longer window. Putting the target without it removes it.

    curl -X PUT 127.0.0.1:8080/targets/api --json '{"percentile": 90, "limit_ms": 300, "servers": ["api*"], "min_requests": 10}'

Borderline and hidden requests, which are explained below, may leave it open whether a window was quiet. Then it's `met` if that's so either way, and otherwise `undecided`. One that may have had no requests is `undecided` too, so ask about quiet minutes before they're folded. An older build refuses the data once a target has a `min_requests`.

**Folding.** An hour's minutes are folded together 2 days after it ends, and a day's hours 60 days after it ends, in UTC. That loses when requests happened, and keeps their buckets and which minutes were posted. If a period cuts through a stored minute, hour or day, its requests are *borderline*: any of them may be in the period. The count is then a range, and the bounds and verdicts allow for every choice. So ask about whole hours or days for the closest answers on old data.

**Silence.** An overloaded server often stops posting. So put each on the roster, with when it should post and the most requests that it can serve in a minute. A null `to` means no end.

    curl -X PUT 127.0.0.1:8080/roster/web-2 --json '{"max_per_minute": 20, "spans": [{"from": "2027-01-08T10:00:00Z", "to": null}]}'
    curl "127.0.0.1:8080/gaps?$DAY&server=web-*"

A server's minute is *silent* if it's in one of its spans, has ended by the service's clock, and has no post. It may hide from none up to `max_per_minute` requests, of any durations. Percentiles and each verdict give their `silent_minutes`, each of their `at_most` counts includes the hidden requests, and the bounds and verdicts allow for every choice of those. So a short silence can leave a target `met` or `missed`, and silence alone gives `undecided` and null bounds.

**Data from before the roster** still opens, and its unfolded minutes count as posted. But in an hour or day that it had already folded, nobody can tell which minutes were posted. Those requests still count, but none of those minutes counts as posted until a new post names it, which may be all zeros. A span that covers them makes them silent, so the answers are true but vaguer. An older build refuses the data once it has a roster entry or a newly folded minute.

**Widening.** If a merged histogram passes 20,000 buckets, as when a program keeps changing its edges, they're rounded outward to three significant digits, or fewer if need be. The bounds get wider, and stay true. Where that might have rounded an advised edge away, the advice only says that it `may_settle` the verdict. An edge with one significant digit, such as 300 ms, is never rounded away.

## What's proved
src/honesty.stet, src/history.stet, src/hidden.stet and src/recut.stet state the promises about the requests' true times and durations.

**Storing and folding**
- If a post's counts are right, its histogram is *true*: it has the right count, and all that it shows about the requests' durations is so.
- Merging keeps the count exactly, and keeps each request in its bucket unless there'd be over 20,000 buckets. A widened histogram is still true.
- Only a post or a fold changes the stored requests. A post adds to one histogram and to that server's count. A fold merges one of a server's minutes or hours into the hour or day that contains it, and changes no other.
- So if the posts are right, and no request is posted twice, the store has each request once. It's under its own server, in a minute, hour or day that it happened in, and in a true histogram. Telling a retry from a new post is only tested.
- The store's grand total is the total that was reported. That one rule is also checked on every change.

**Silence**
- A post makes just its own server's minute count as posted. No fold or other change alters which minutes do.
- A server's gaps have just its silent minutes that overlap the period, in order, with consecutive ones joined.
- Each period or window counts each of its group's silent minutes once, and allows just `max_per_minute` hidden requests for each.

**Answering**
- A question finds each of its group's histograms that overlaps its period or window, once, and no others. One is borderline just if the period cuts through its minute, hour or day.
- That's so for each target, whichever others are judged with it. Verdicts scan the histograms at most once, and advice at most twice, however many groups there are.
- `per` cuts a period into one window for each minute, hour or day that it overlaps, with no gaps.
- Suppose that every unposted request was in a silent minute, and no such minute had more than its `max_per_minute`. Then these are true of all the requests that the group really served in the period:
  - The percentile is within its bounds, and the count is within the range that comes with them.
  - A verdict of `met`, `missed` or `no_requests` is right. A window that really was quiet counts as met. The `requests` and `within_limit` ranges that come with a verdict are only tested.
- A verdict is `undecided` only if a bucket with requests straddles the limit, some request is borderline, or there's silence.
- A window that's sure to have had some requests, and fewer than `min_requests`, is `met`, and no edge is said to help it. One that's sure to have had at least that many is judged, and advised on, as if there were no `min_requests`.
- Setting or raising `min_requests` never takes away a `met`, or adds a `missed`.
- If an edge is said to settle a verdict, then the same posts with that edge, merged and folded in the same order, give `met` or `missed`, however their requests divide around it. That includes posts that already had the edge. It's never said of a window with silence.
- Advice doesn't promise too little. If an edge at the limit could decide a verdict, advice says that it `settles` or `may_settle` it. It says `may_settle` only when the requests could divide so as to leave it undecided, widening might lose the edge, or there's silence.

**Where the proofs stop**
- They cover calls that return. A total past 2^63, which takes millions of the largest posts, would fail each request that needs it.
- They take Stet's store on trust. Those about answering and finding silence also suppose that it gives just the rows between two keys (`keeps_key_order`), which is only tested.
- They start once a post has been read (`Histogram.from_edges`, `State.record`), and end once an answer has been worked out (`Sample.bounds`, `Evidence.verdict`, `Evidence.edge_effect`). It's only tested that the routes send back that answer, and work it out from the right values, such as each target's own group and `min_requests`, the clock's time and a percentile's hidden requests.
- They're about a store that this code has written from the start. Rows that are already saved aren't checked against them.

## What's only tested
- The routes, with their JSON, the servers that they name, the list and total of `/gaps`, and the counting and ranking of advice. src/model.tests works out each answer about a period from a plain list of true requests, for several groups, percentiles, targets, windows and rosters, through folds and power losses.
- That a question with an unknown name is refused, in src/questions.tests.
- That folds happen when they're due.
- That no closer bounds or firmer verdict would follow from the buckets, and that an edge which `may_settle` a verdict really could. These are compared with every placement of a few requests, including hidden ones, under each small `min_requests`.
- Taking the advice on the real server, on both sides of the limit on buckets, in src/advice.tests.
- That an accepted histogram outlasts a crash, and that a retry within a day isn't counted twice, through restarts, folds and faults. src/retries_model.tests compares that with a model, for several addresses, keys and spellings, and test/damage.py tries it with each data file damaged.
- That a question asked during a fold counts each request once, in src/folding.tests and test/folding.py.
- Which roster entries are refused, and that the roster and the posted minutes outlast a crash.
- Which values of `min_requests` are refused, that it outlasts a crash, and that it changes only verdicts and advice, in src/quiet.tests.
- That data from before the roster or `min_requests` opens, on files that the older builds saved, in src/gaps.tests and src/quiet.tests.
- The largest inputs, in test/largest.py and test/silence.py. That also times years of silence against a minute of it.
- That a question gets its answer however much of its 30 s it takes, and that posts don't wait for it, in test/long_questions.py and slow/quarter_second.py.
- That targets get the same verdicts and advice together as alone, in src/overlapping_groups.tests, and that overlapping groups cost about as much as identical ones, in test/overlapping_groups.py and slow/overlapping_groups.py.
- That targets on one group share the cost of reading it, and that a merge costs about the same wherever its new buckets go, in test/cost.py.

The scripts in slow/ take minutes, so they are run by hand. test/harness.py says how.

## Speed
On four cores, it took 19,000 posts a second, and a post with a key costs more. A question gets 503 or 504 if it takes over 30 s. It may get 503 sooner if the server is overloaded or is tidying its files, and can then be asked again. These were about one day that hadn't been folded:

| Servers | Question | Time |
|-|-|-|
| 500, each with 20 edges | Percentiles | 2 s |
| The same | Each minute's verdicts on 20 targets of that one group | 3 s |
| The same | Advice on those | 5 s |
| 100, each with 100 new edges every minute | Percentiles | 14 s |

Having those 500 servers on the roster adds about 0.7 s, which is what `/gaps` takes. With 10,000 on it that have never posted, a question takes 0.1 s, whether it's about a minute or 24 years.

All of a question's targets share one reading of the histograms and the roster, however their groups overlap. So 60 targets that each add a server of their own to the same 300 take about as long as 60 on just those. Each server that has ever posted under a group's patterns still costs a little, and 100,000 retired ones add about a second.
