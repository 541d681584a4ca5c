# Honest response time percentiles

This is an HTTP service that tells you how fast a group of servers really was. Averaging the servers' own percentiles gives misleading answers. So each server posts a *histogram* every minute, which is a count of its requests in each of several ranges of duration. A range is called a *bucket*, and the durations that divide the buckets are its *edges*. Different servers may choose different edges.

The service merges the histograms for any period and any group of servers, and gives three kinds of answer:
- It gives bounds that the true percentile has to lie within. It never guesses where a request fell inside its bucket.
- It says whether a speed target was met or missed, or that the histograms can't decide.
- It advises which extra edge would decide the most of those.

## Try it
Build the server and start it. It listens at http://127.0.0.1:8080, and saves its data in the folder data/.

    stet build && tmp/main

Run the rest in a second terminal, with curl 7.82 or later. The lines that start with `#` show the answers.

First, two servers post the same minute with different edges. Each count is of the requests that took longer than the edge before, up to and including its own edge. The last count is of all that were slower.

    curl 127.0.0.1:8080/histograms --json '{"server": "web-1", "minute": "2027-01-07T10:00:00Z", "edges_ms": [100, 500], "counts": [80, 10, 0]}'
    # {"requests":90}
    curl 127.0.0.1:8080/histograms --json '{"server": "web-2", "minute": "2027-01-07T10:00:00Z", "edges_ms": [50, 250], "counts": [0, 9, 1]}'
    # {"requests":10}

Now ask for that day's 95th percentile, over all of the servers whose names start with `web-`. It was over 100 ms, and no more than 500 ms.

    DAY='from=2027-01-07T00:00:00Z&to=2027-01-08T00:00:00Z'
    curl "127.0.0.1:8080/percentiles?$DAY&server=web-*&p=95"
    # {"servers":["web-1","web-2"],"requests":{"at_least":100,"at_most":100},
    #  "percentiles":[{"percentile":95,"above_ms":100,"up_to_ms":500}],"silent_minutes":0}

Set a target that 95% of their requests should take no more than 300 ms. Its verdict is `undecided`, since the percentile could be on either side of that limit.

    curl -X PUT 127.0.0.1:8080/targets/web --json '{"percentile": 95, "limit_ms": 300, "servers": ["web-*"]}'
    # {"name":"web","percentile":95,"limit_ms":300,"servers":["web-*"]}
    curl "127.0.0.1:8080/verdicts?$DAY"
    # {"verdicts":[{"target":"web","from":"2027-01-07T00:00:00.000Z","to":"2027-01-08T00:00:00.000Z",
    #  "verdict":"undecided","requests":{"at_least":100,"at_most":100},
    #  "within_limit":{"at_least":89,"at_most":100},"silent_minutes":0}]}

The advice is that an edge at 300 ms on both servers would have settled it.

    curl "127.0.0.1:8080/advice?$DAY"
    # {"undecided":1,"edges":[{"edge_ms":300,"settles":1,"may_settle":0,"targets":["web"],"servers":["web-1","web-2"]}]}

## Everyday use
### Settings
**Nobody signs in,** so keep the server on a private network. It reads these environment variables:
- `HOST` and `PORT` set the address that it listens on.
- `DATA` sets the folder for its data.
- `HOSTS` sets the names that it answers to, as in `HOSTS=metrics.internal`. Once it's set, a request for any other name with a dot gets 421.

### Posting
A post adds to whatever its server already has for that minute. To make it safe to retry, send an `idempotency-key` header that no other post of any server uses. For a day, the same post under the same key then adds nothing, whoever sends it and however its JSON is written. An exact copy from the same address gets 201 again, and any other retry gets 409.

### Asking questions
A question is about a *period*, which includes the time `from` and not the time `to`. Both are RFC 3339 times. It's also about a *group* of servers, which is a list of names, or of the starts of names followed by `*`. Give a group by repeating `server`, and several percentiles by repeating `p`.

A percentile's bounds are `above_ms` and `up_to_ms`, and a null bound is open. If there can't have been any requests, the list of percentiles is empty.

### Targets, verdicts and advice
A *target* says what percentage of a group's requests should be within a limit. A *verdict* judges one target over one stretch of time, which is called a *window*. It's `met` or `missed` only if that holds wherever the requests fell inside their buckets. Otherwise it's `undecided`, or `no_requests` if there were none.

By default the whole period is one window, and every target is judged. Add `per=minute`, `per=hour` or `per=day` to cut the period into a window for each, and repeat `target` to choose targets. **`per` cuts in UTC, whatever offset the period has.** So `per=day` cuts a day from midnight to midnight at +01:00 into two windows.

Advice takes the same query as verdicts, and lists edges with the best first. It says how many undecided verdicts each edge `settles` for certain, how many more it `may_settle`, and which servers need it.

### Older requests are folded
To save space, an hour's minutes are *folded* into one histogram 2 days after the hour ends. A day's hours are folded 60 days after it ends. Both go by UTC. Folding loses when each request happened, but keeps the buckets, and keeps which minutes were posted.

If a period or a window cuts through a stored minute, hour or day, the requests in that are *borderline*, which means that any of them may or may not be in it. The count then becomes a range from `at_least` to `at_most`, and the bounds and verdicts allow for every possibility. So ask about whole hours or days to get the closest answers on old data.

### Servers that go silent
An overloaded server often stops posting, just when its requests are slowest. So put each server on the *roster*, with the spans of time in which it should post, and the most requests that it can serve in a minute. A span whose `to` is null has no end.

    curl -X PUT 127.0.0.1:8080/roster/web-2 --json '{"max_per_minute": 20, "spans": [{"from": "2027-01-07T10:00:00Z", "to": "2027-01-07T10:05:00Z"}]}'
    # {"name":"web-2","max_per_minute":20,"spans":[{"from":"2027-01-07T10:00:00.000Z","to":"2027-01-07T10:05:00.000Z"}]}
    curl "127.0.0.1:8080/gaps?$DAY&server=web-*"
    # {"silent_minutes":4,"gaps":[{"server":"web-2","from":"2027-01-07T10:01:00.000Z","to":"2027-01-07T10:05:00.000Z"}]}

A server's minute is *silent* if it's in one of its spans, has ended by the service's clock, and has no post. A run of them is a *gap*. In each silent minute the server may have served anything from none up to `max_per_minute` requests, of any durations. Those are called *hidden* requests.

Percentiles and verdicts say how many `silent_minutes` they cover. Their `at_most` counts include the hidden requests, and the bounds and verdicts allow for every possibility. So a short silence can leave a target `met` or `missed`, while silence alone gives `undecided` and null bounds. Where no minute is silent, the roster changes no answer.

- **`max_per_minute` is trusted,** even if the server has posted more than that in another minute. If it's too low, a bound or a verdict may be wrong.
- **Deleting a roster entry hides its past outages,** though its posts stay. So when you retire a server, end its span instead.

### Quiet windows
When there are few requests, a single slow one can miss a target. To allow for that, give the target a `min_requests`, from 1 to 1,000,000,000. Putting the target again without it removes it.

    curl -X PUT 127.0.0.1:8080/targets/web --json '{"percentile": 95, "limit_ms": 300, "servers": ["web-*"], "min_requests": 10}'
    # {"name":"web","percentile":95,"limit_ms":300,"servers":["web-*"],"min_requests":10}

A window is *quiet* if it had some requests, but fewer than that among all of the target's servers. It's then `met` however slow they were, and advice asks for no edge on its account. Its requests still count in any longer window. `min_requests` changes only verdicts and advice, and never a count, a percentile, a histogram or a gap.

Borderline and hidden requests may leave it open whether a window was quiet. It's then `met` if that's so either way, and otherwise `undecided`. A window that may have had no requests is `undecided` too, so ask about quiet minutes before they're folded.

**An outage can look quiet, and be `met`,** unless the server is on the roster. A window that hasn't ended, or that the period cuts short, can look quiet too, and the roster doesn't prevent that.

### Edges that keep changing
If a merged histogram passes 20,000 buckets, as when a program keeps changing its edges, it's *widened*. Its edges are rounded outward to three significant digits, or fewer if need be. The bounds get wider, and stay true. Where widening might have rounded an advised edge away, the advice only says that it `may_settle` the verdict. An edge with one significant digit, such as 300 ms, is never rounded away.

### Routes
| Route | What it does |
|-|-|
| `POST /histograms` | Adds a server's histogram for a minute. |
| `GET /servers` | Lists the servers, and how many requests each has reported. |
| `GET /histogram?from&to&server` | Gives the merged buckets, which may overlap. |
| `GET /percentiles?from&to&server&p` | Gives the bounds of each percentile. |
| `PUT /targets/NAME`, `DELETE /targets/NAME`, `GET /targets` | Sets, removes and lists targets. |
| `GET /verdicts?from&to&per&target` | Judges each target in each window. `per` and `target` are optional. |
| `GET /advice?from&to&per&target` | Lists the edges that would settle undecided verdicts. |
| `PUT /roster/NAME`, `DELETE /roster/NAME`, `GET /roster` | Sets, removes and lists the servers that should be posting. |
| `GET /gaps?from&to&server` | Counts the silent minutes, and lists the gaps. |

NOTES.md gives the limits on names, numbers and sizes.

### Errors
An error is JSON, with an `error`, a `message` and sometimes the `field` that's to blame.
- A question about a period gets 400 if its query has a name that its route doesn't take.
- A question gets 503 or 504 if it takes over 30 s. It may get 503 sooner if the server is overloaded or is tidying its files, and can then be asked again.
- A question that needs too much memory gets 507. Ask about fewer targets or servers at a time.

### Speed
On four cores, the server took 19,000 posts a second, and a post with a key costs more. These questions were about one day that hadn't been folded:

| Servers | Question | Time |
|-|-|-|
| 500, each with 20 edges | Percentiles | 2 s |
| The same | Each minute's verdicts on 20 targets of that one group | 3 s |
| The same | Advice on those | 5 s |
| 100, each with 100 new edges every minute | Percentiles | 14 s |

Having those 500 servers on the roster adds about 0.7 s, which is what `/gaps` takes. With 10,000 on it that have never posted, a question takes 0.1 s, whether it's about a minute or 24 years.

All of a question's targets share one reading of the histograms and the roster, however their groups overlap. So 60 targets that each add a server of their own to the same 300 take about as long as 60 on just those. Each server that has ever posted under a group's patterns still costs a little, and 100,000 retired ones add about a second.

## Older builds and `state.repeats`
**Data that an older build saved still opens,** with two weaknesses.
- A build from before the roster didn't record which minutes it had folded. The requests of such an hour or day still count, but none of its minutes counts as posted until a new post names it, which may be all zeros. A span that covers those minutes makes them silent, so the answers are true but vaguer. The minutes that it hadn't folded count as posted.
- An idempotency key that an older build saved may be weaker for the rest of its day. From another address it only stops an exact copy, and it stops nothing if `state.repeats` is damaged.

**Going back to an older build may not work.** One from before the roster refuses the data once it has a roster entry or a newly folded minute. One from before `min_requests` refuses it once a target has that. An older build may also refuse it once this one has taken a post with a key.

**If the file `state.repeats` in the data folder is lost or damaged,** the server starts with a new one. It then no longer knows which address used each earlier key. So every retry of those posts gets 409 `unsure`, and still adds nothing.

## What's proved
Stet's prover checks these statements for every input. Many are about the requests' true times and durations, which the service never sees. Those are stated in src/honesty.stet, src/history.stet, src/hidden.stet and src/recut.stet.

**Storing and folding**
- If a post's counts are right, its histogram is *true*. That means that it has the right count, and all that it shows about the requests' durations is so.
- Merging keeps the count exactly, and keeps each request in its bucket unless there'd be over 20,000 buckets. A widened histogram is still true.
- Only a post or a fold changes the stored requests. A post adds to one histogram and to that server's count. A fold merges one of a server's minutes or hours into the hour or day that contains it, and changes no other.
- So if the posts are right, and no request is posted twice, the store has each request once. It's under its own server, in a minute, hour or day that it happened in, and in a true histogram. Telling a retry from a new post is only tested.
- The store's grand total is the total that was reported. That one rule is also checked on every change.

**Silence**
- A post makes just its own server's minute count as posted. No fold or other change alters which minutes do.
- A server's gaps have just its silent minutes that overlap the period, in order, with consecutive ones joined.
- Each period or window counts each of its group's silent minutes once, and allows just `max_per_minute` hidden requests for each.

**Answering**
- A question finds each of its group's histograms that overlaps its period or window, once, and no others. One is borderline just if the period cuts through its minute, hour or day.
- That's so for each target, whichever others are judged with it. Verdicts go through the histograms at most once, and advice at most twice, however many groups there are.
- `per` cuts a period into one window for each minute, hour or day that it overlaps, and leaves none of it out.
- Suppose that every unposted request was in a silent minute, and no such minute had more than its `max_per_minute`. Then these are true of all the requests that the group really served in the period:
  - The percentile is within its bounds, and the count is within the range that comes with them.
  - A verdict of `met`, `missed` or `no_requests` is right. A window that really was quiet counts as met. The `requests` and `within_limit` ranges that come with a verdict are only tested.
- A verdict is `undecided` only if some request's bucket lies on both sides of the limit, some request is borderline, or there's silence.
- A window that's sure to have had some requests, and fewer than `min_requests`, is `met`, and no edge is said to help it. One that's sure to have had at least that many is judged, and advised on, as if there were no `min_requests`.
- Setting or raising `min_requests` never takes away a `met`, or adds a `missed`.
- If an edge is said to settle a verdict, then the same posts with that edge, merged and folded in the same order, give `met` or `missed`, however their requests divide around it. That includes posts that already had the edge. It's never said of a window with silence.
- Advice doesn't promise too little. If an edge at the limit could decide a verdict, advice says that it `settles` or `may_settle` it. It says `may_settle` only when the requests could divide so as to leave it undecided, widening might lose the edge, or there's silence.

**Where the proofs stop**
- They cover calls that return. A total past 2^63, which takes millions of the largest posts, would fail each request that needs it.
- They take Stet's store on trust. Those about answering and finding silence also suppose that it gives just the rows between two keys (`keeps_key_order`), which is only tested.
- They start once a post has been read (`Histogram.from_edges`, `State.record`), and end once an answer has been worked out (`Sample.bounds`, `Evidence.verdict`, `Evidence.edge_effect`). It's only tested that the routes send back that answer, and work it out from the right values, such as each target's own group and `min_requests`, the clock's time and a percentile's hidden requests.
- They're about a store that this code has written from the start. Rows that are already saved aren't checked against them.

## What's only tested
The tests in src/ run the server on a simulated network, disk and clock, or call its functions directly.
- The routes and their JSON are only tested. So are the servers that they name, the list and total of `/gaps`, and the counting and ranking of advice. src/model.tests works out each answer about a period from a plain list of true requests, through folds and power losses.
- src/sample.tests tries every placement of a few requests, including hidden ones, under each small `min_requests`. It checks that no closer bounds or firmer verdict would follow from the buckets, and that an edge which `may_settle` a verdict really could.
- src/advice.tests takes the advice and looks at the new verdict, on both sides of the limit on buckets.
- src/retries.tests checks that an accepted post outlasts a crash, and that a retry within a day isn't counted twice, through restarts, folds and faults. src/retries_model.tests compares that with a model, for several addresses, keys and spellings.
- src/folding.tests checks that folds happen when they're due, and that a question asked during one counts each request once.
- src/posting.tests, src/targets.tests, src/roster.tests and src/questions.tests check which inputs are refused, such as a question with an unknown name.
- Targets, the roster and the record of posted minutes are tested to outlast a crash.
- src/quiet.tests checks which values of `min_requests` are refused, that it outlasts a crash, and that it changes only verdicts and advice.
- src/overlapping_groups.tests checks that targets get the same verdicts and advice together as alone.
- src/gaps.tests, src/quiet.tests and src/retries.tests open files that older builds saved.

The scripts in test/ and slow/ run the built server.
- test/largest.py and test/silence.py run the largest inputs. The second also times years of silence against a minute of it.
- test/damage.py retries a post with each data file damaged in turn, and test/folding.py asks questions during real folds.
- test/long_questions.py and slow/quarter_second.py check that a question gets its answer however much of its 30 s it takes. The first also checks that posts don't wait for it.
- test/cost.py checks that targets on one group share the cost of reading it, and that a merge costs about the same wherever its new buckets go.
- test/overlapping_groups.py and slow/overlapping_groups.py check that overlapping groups cost about as much as identical ones.

To run the proofs and tests, use `stet prove --thorough` and then `stet test --thorough --scripts`. That leaves out the scripts in slow/, which take minutes. Run those from the project's top after `stet build`, as in `slow/quarter_second.py`.
