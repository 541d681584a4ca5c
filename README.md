# Honest response time percentiles

An HTTP service that merges response time histograms whose bucket edges don't match. For any period and group of servers, it gives bounds that the true percentile has to lie within, says whether speed targets were met, and advises on which bucket edge to add. It never interpolates.

    stet build && tmp/main      # serves it at http://127.0.0.1:8080, and saves to data/

Set `HOST`, `PORT` and `DATA` to change those. **Nobody signs in,** so keep it on a private network.

## Try it
Two servers post the same minute, with different edges. Each count is of the requests up to its edge, and the last is of all that were slower.

    curl 127.0.0.1:8080/histograms --json '{"server": "web-1", "minute": "2027-01-08T10:00:00Z", "edges_ms": [100, 500], "counts": [80, 10, 0]}'
    curl 127.0.0.1:8080/histograms --json '{"server": "web-2", "minute": "2027-01-08T10:00:00Z", "edges_ms": [50, 250], "counts": [0, 9, 1]}'

The 95th percentile was over 100 ms, and no more than 500 ms:

    DAY='from=2027-01-08T00:00:00Z&to=2027-01-09T00:00:00Z'
    curl "127.0.0.1:8080/percentiles?$DAY&server=web-*&p=95"
    # {"servers":["web-1","web-2"],"requests":{"at_least":100,"at_most":100},
    #  "percentiles":[{"percentile":95,"above_ms":100,"up_to_ms":500}]}

So a target of 300 ms is `undecided`, and an edge there would have settled it:

    curl -X PUT 127.0.0.1:8080/targets/web --json '{"percentile": 95, "limit_ms": 300, "servers": ["web-*"]}'
    curl "127.0.0.1:8080/verdicts?$DAY"
    curl "127.0.0.1:8080/advice?$DAY"
    # {"undecided":1,"edges":[{"edge_ms":300,"settles":1,"may_settle":0,"targets":["web"],"servers":["web-1","web-2"]}]}

## Routes
| Route | What it does |
|-|-|
| `POST /histograms` | Adds to what the server has for that minute. To retry safely within a day, send an `idempotency-key` header that no other post of any server uses |
| `GET /servers` | Lists the servers, and how many requests each has reported |
| `GET /histogram?from&to&server` | Gives the merged buckets, which may overlap |
| `GET /percentiles?from&to&server&p` | Gives bounds for each `p`. A null bound is open. With no requests, the list is empty |
| `PUT /targets/NAME`, `DELETE /targets/NAME`, `GET /targets` | Sets, removes and lists targets |
| `GET /verdicts?from&to` | Calls each target `met`, `missed`, `undecided` or `no_requests`. Add `per=minute`, `hour` or `day` for a verdict on each, and `target` to choose targets |
| `GET /advice?from&to` | Takes the same query. Lists edges, best first, with how many of those verdicts each `settles` for certain and how many more it `may_settle`, and the servers that need it |

A period includes `from` and not `to`, which are RFC 3339 times. `server`, `p` and `target` may be repeated. A `server` is a name, or the start of one followed by `*`. Errors are JSON, with `error`, `message` and sometimes `field`.

**Folding.** An hour's minutes are folded together 2 days after it ends, and a day's hours 60 days after it ends, in UTC. That loses when requests happened, and keeps their buckets. If a period cuts through a stored minute, hour or day, its requests are *borderline*: any of them may be in the period. The count is then a range, and the bounds and verdicts allow for every choice. So ask about whole hours or days for the closest answers on old data.

**Widening.** If a merged histogram passes 20,000 buckets, as when a program keeps changing its edges, they're rounded outward to three significant digits, or fewer if need be. The bounds get wider, and stay true.

## What's proved
src/honesty.stet states these about the requests' true durations. They cover calls that return, and a total past 2^63 would fail its request.

- If the posted counts are true, the histogram is true of those requests, and stays so when it's merged or widened.
- Given true histograms for a period, the true percentile is within the bounds, whichever borderline requests were in it.
- Given the same, `met`, `missed` and `no_requests` are true wherever the requests fell. A verdict is `undecided` only if some request straddles the limit or is borderline.
- Merging and widening keep the count exactly. No change to the store, including a fold, makes its total differ from the total that was reported. That's also checked on every change.
- A minute or an hour is only folded into a slot that contains it.
- A posted histogram with an edge at a limit has no request that straddles it, and once none does, a verdict that's counted in `settles` is met or missed.

## What's only tested
- Finding the stored histograms for a period and a group, telling which are borderline, and keeping each server's requests under its own name. These are compared with a plain list of true requests, through folds and power losses.
- That no closer bounds or firmer verdict would follow from the buckets, and what `may_settle` means. These are compared with every placement of a few requests.
- Counting and ranking the advice, naming its servers, and reading and writing JSON.
- That an accepted histogram outlasts a crash, and that a retry isn't counted twice.
- The largest inputs, in test/largest.py.

On four cores, it took 19,000 posts a second, and answered a percentile question about a day of 500 servers' minutes in under a second.
