#!/usr/bin/env python3
# Times targets whose groups overlap against as many whose lists are the same, on the built server.
# slow/overlap.py does so at full size.
import http.client
import json
import os
import subprocess
import time
from concurrent.futures import ThreadPoolExecutor
from datetime import datetime, timedelta, timezone

# These minutes have ended, so they can be silent, and they aren't due to be folded.
START = datetime.now(timezone.utc).replace(second=0, microsecond=0, tzinfo=None) - timedelta(days=1)
END = START + timedelta(minutes=400)
PERIOD = f"from={START.isoformat()}Z&to={END.isoformat()}Z"
TARGETS = 30


def call(method, path, body=None):
    connection = http.client.HTTPConnection("127.0.0.1", int(os.environ["PORT"]), timeout=60)
    connection.request(method, path, body and json.dumps(body), {"content-type": "application/json"})
    reply = connection.getresponse()
    text = reply.read()
    connection.close()
    assert reply.status in [200, 201], (method, path[:100], reply.status, text[:200])
    return json.loads(text)


def post_each(servers, minutes):
    def post(name):
        for start in minutes:
            minute = start.isoformat() + "Z"
            posted = {"server": name, "minute": minute, "edges_ms": [100, 500], "counts": [80, 10, 1]}
            call("POST", "/histograms", posted)

    with ThreadPoolExecutor(16) as pool:
        list(pool.map(post, servers))


# Returns the query that asks about them. Each is undecided, so advice has to name its servers.
def set_targets(prefix, group_of):
    for n in range(TARGETS):
        target = {"percentile": 90, "limit_ms": 300, "servers": group_of(n)}
        call("PUT", f"/targets/{prefix}{n}", target)

    return PERIOD + "".join(f"&target={prefix}{n}" for n in range(TARGETS))


def seconds_for(path):
    start = time.perf_counter()
    call("GET", path)
    return time.perf_counter() - start


# Ways for the groups to differ, when they're all within NAME-*.
SHAPES = {
    "a name of their own": lambda name, n: [f"{name}-*", f"db{n}"],
    "repeated patterns": lambda name, n: [f"{name}-*"] * (n + 1),
    "nested patterns": lambda name, n: [f"{name}-{n}*", f"{name}-"[: 1 + n % 4] + "*"],
    "no pattern that all have": lambda name, n: [f"{name}-{k}*" for k in range(10) if k != n % 10],
    "listed servers": lambda name, n: [f"{name}-{k}" for k in range(32) if k != n],
}


def expect_shared_cost(name):
    same = set_targets("same", lambda _: [f"{name}-*"])
    for shape, group_of in SHAPES.items():
        overlapping = set_targets("other", lambda n: group_of(name, n))
        assert call("GET", f"/advice?{overlapping}")["undecided"] == TARGETS

        # Taking turns, and the best time of each, leaves out what else the machine is doing.
        for route in ["verdicts", "advice"]:
            paths = [f"/{route}?{overlapping}", f"/{route}?{same}"]
            times = [[seconds_for(path) for path in paths] for _ in range(7)]
            ratio = min(it[0] for it in times) / min(it[1] for it in times)
            assert ratio < 3, f"/{route} on {name} with {shape} took {ratio:.0f} times as long"


server = subprocess.Popen([os.environ["PROGRAM"]], stdout=subprocess.PIPE)
try:
    assert server.stdout.readline(), "the server didn't start"
    post_each([f"web-{n}" for n in range(32)], [START + timedelta(minutes=n) for n in range(400)])
    expect_shared_cost("web")

    # Looking for silence reads each server's minutes too.
    for n in range(32):
        call("PUT", f"/roster/web-{n}", {"max_per_minute": 1, "spans": [{"from": START.isoformat() + "Z"}]})

    expect_shared_cost("web")

    # Nearly all of these last posted before the period.
    post_each([f"api-{n}" for n in range(3000)], [START - timedelta(hours=1)])
    post_each([f"api-{n}" for n in range(10)], [START])
    expect_shared_cost("api")
finally:
    server.kill()
