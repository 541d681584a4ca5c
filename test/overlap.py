#!/usr/bin/env python3
# Times targets whose groups overlap against as many whose lists are the same, on the built server.
# slow/overlap.py does so at full size.
import http.client
import json
import os
import subprocess
import time
from concurrent.futures import ThreadPoolExecutor
from datetime import datetime, timedelta

START = datetime(2200, 1, 1)  # Its minutes aren't folded.
PERIOD = "from=2200-01-01T00:00:00Z&to=2200-01-02T00:00:00Z"
TARGETS = 30


def call(method, path, body=None):
    connection = http.client.HTTPConnection("127.0.0.1", int(os.environ["PORT"]), timeout=60)
    connection.request(method, path, body and json.dumps(body), {"content-type": "application/json"})
    reply = connection.getresponse()
    text = reply.read()
    connection.close()
    assert reply.status in [200, 201], (method, path[:100], reply.status, text[:200])
    return json.loads(text)


def post_each(servers, minutes):
    def post(name):
        for start in minutes:
            minute = start.isoformat() + "Z"
            posted = {"server": name, "minute": minute, "edges_ms": [100, 500], "counts": [80, 10, 1]}
            call("POST", "/histograms", posted)

    with ThreadPoolExecutor(16) as pool:
        list(pool.map(post, servers))


# Returns the query that asks about them. Each is undecided, so advice has to name its servers.
def set_targets(prefix, group_of):
    for n in range(TARGETS):
        target = {"percentile": 90, "limit_ms": 300, "servers": group_of(n)}
        call("PUT", f"/targets/{prefix}{n}", target)

    return PERIOD + "".join(f"&target={prefix}{n}" for n in range(TARGETS))


def seconds_for(path):
    start = time.perf_counter()
    call("GET", path)
    return time.perf_counter() - start


def expect_shared_cost(name):
    same = set_targets("same", lambda _: [f"{name}-*"])
    overlapping = set_targets("other", lambda n: [f"{name}-*", f"db{n}"])
    assert call("GET", f"/advice?{overlapping}")["undecided"] == TARGETS

    # Taking turns, and the best time of each, leaves out what else the machine is doing.
    for route in ["verdicts", "advice"]:
        paths = [f"/{route}?{overlapping}", f"/{route}?{same}"]
        times = [[seconds_for(path) for path in paths] for _ in range(7)]
        ratio = min(it[0] for it in times) / min(it[1] for it in times)
        assert ratio < 3, f"/{route} on {name} took {ratio:.0f} times as long"


server = subprocess.Popen([os.environ["PROGRAM"]], stdout=subprocess.PIPE)
try:
    assert server.stdout.readline(), "the server didn't start"
    post_each([f"web-{n}" for n in range(32)], [START + timedelta(minutes=n) for n in range(400)])
    expect_shared_cost("web")

    # Nearly all of these last posted long before the period.
    post_each([f"api-{n}" for n in range(3000)], [START - timedelta(days=210)])
    post_each([f"api-{n}" for n in range(10)], [START])
    expect_shared_cost("api")
finally:
    server.kill()
