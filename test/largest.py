#!/usr/bin/env python3
# Runs the largest inputs through the built server, and kills it to see that they're on the disk.
import http.client
import json
import os
import subprocess
import time
from datetime import datetime, timedelta

DAY = datetime(2020, 1, 1)  # long enough ago that its minutes are folded at once
MOST = 10**9


def start():
    server = subprocess.Popen([os.environ["PROGRAM"]], stdout=subprocess.PIPE)
    assert server.stdout.readline(), "the server didn't start"
    return server


def call(method, path, body=None, status=200):
    connection = http.client.HTTPConnection("127.0.0.1", int(os.environ["PORT"]), timeout=60)
    connection.request(method, path, body and json.dumps(body), {"content-type": "application/json"})
    reply = connection.getresponse()
    text = reply.read()
    connection.close()
    assert reply.status == status, (method, path[:80], reply.status, text[:200])
    return json.loads(text)


def minute(n):
    return (DAY + timedelta(minutes=n)).isoformat() + "Z"


def period(minutes):
    return f"from={minute(0)}&to={minute(minutes)}"


server = start()
try:
    # Every histogram is full, and no two share an edge, so they have to be widened to fold.
    name = "s" * 200
    for n in range(120):
        edges = [(at * 120 + n + 1) / 8 for at in range(1000)]
        posted = {"server": name, "minute": minute(n), "edges_ms": edges, "counts": [MOST] * 1001}
        call("POST", "/histograms", posted, 201)

    group = [name] + [f"{n:019}" for n in range(999)]
    for n in range(1000):
        call("PUT", f"/targets/t{n}", {"percentile": 50, "limit_ms": 7000 + n, "servers": group}, 201)

    server.kill()
    server.wait()
    server = start()

    # Once no request is certainly in the day's first 23 hours, all of them are in the day's own row.
    deadline = time.time() + 60
    while call("GET", f"/histogram?server=*&{period(23 * 60)}")["requests"]["at_least"] > 0:
        assert time.time() < deadline, "the minutes weren't folded"
        time.sleep(0.5)

    total = 120 * 1001 * MOST
    assert call("GET", "/servers")["servers"] == [{"name": name, "requests": total}]
    merged = call("GET", f"/histogram?server=*&{period(1440)}")
    assert sum(bucket["count"] for bucket in merged["buckets"]) == total
    assert len(merged["buckets"]) <= 20_000

    # Unwidened, the median's bounds would be 7492.5 and 7507.5.
    answer = call("GET", f"/percentiles?server=*&{period(1440)}" + "&p=50" * 100)
    assert answer["requests"] == {"at_least": total, "at_most": total}
    median = answer["percentiles"][99]
    assert 7490 <= median["above_ms"] <= 7492.5 and 7507.5 <= median["up_to_ms"] <= 7510, median

    assert len(call("GET", "/targets")["targets"]) == 1000
    question = f"{period(100 * 1440)}&per=day"
    assert len(call("GET", f"/verdicts?{question}")["verdicts"]) == 100_000
    assert call("GET", f"/advice?{question}")["edges"][0]["servers"] == [name]

    # Under the largest min_requests, the next day is quiet until its last request is posted.
    for n in range(1000):
        target = {"percentile": 50, "limit_ms": 7000 + n, "servers": group, "min_requests": MOST}
        assert call("PUT", f"/targets/t{n}", target)["min_requests"] == MOST

    for count, verdict in [(MOST - 1, "met"), (1, "missed")]:
        posted = {"server": name, "minute": minute(1440), "edges_ms": [9000], "counts": [0, count]}
        call("POST", "/histograms", posted, 201)
        next_day = call("GET", f"/verdicts?{question}")["verdicts"][1::100]
        assert [each["verdict"] for each in next_day] == [verdict] * 1000

    assert call("GET", f"/advice?{question}")["edges"][0]["servers"] == [name]

    server.terminate()
    assert server.wait(30) == 0, "the server didn't stop cleanly"
finally:
    server.kill()
