#!/usr/bin/env python3
# Times pairs of questions that should cost about the same, on the built server. A question that
# takes 30 s gets no answer, so one that costs many times what it should fails on a real fleet.
import http.client
import json
import os
import random
import subprocess
import time
from datetime import datetime, timedelta

START = datetime(2200, 1, 1)  # Its minutes aren't folded.
MINUTES = 500
PERIOD = "from=2200-01-01T00:00:00Z&to=2200-01-02T00:00:00Z"


def call(method, path, body=None, status=200):
    connection = http.client.HTTPConnection("127.0.0.1", int(os.environ["PORT"]), timeout=60)
    connection.request(method, path, body and json.dumps(body), {"content-type": "application/json"})
    reply = connection.getresponse()
    text = reply.read()
    connection.close()
    assert reply.status == status, (method, path, reply.status, text[:200])
    return json.loads(text)


def post_minutes(name, edges_of_minute):
    for n in range(MINUTES):
        minute = (START + timedelta(minutes=n)).isoformat() + "Z"
        edges = edges_of_minute(n)
        posted = {"server": name, "minute": minute, "edges_ms": edges, "counts": [1] * 1000}
        call("POST", "/histograms", posted, 201)


def seconds_for(path):
    start = time.perf_counter()
    call("GET", path)
    return time.perf_counter() - start


# Taking turns, and the best time of each, leaves out what else the machine is doing.
def expect_similar_cost(path, plain_path):
    times = [(seconds_for(path), seconds_for(plain_path)) for _ in range(7)]
    ratio = min(it[0] for it in times) / min(it[1] for it in times)
    assert ratio < 6, f"{path} took {ratio:.0f} times as long as {plain_path}"


def check_targets_share_their_rows():
    post_minutes("steady", lambda _: list(range(10, 10_000, 10)))

    # Each of these is undecided, so that advice has to look for the servers that lack its edge.
    for n in range(1, 21):
        target = {"percentile": n, "limit_ms": n * 100 - 5, "servers": ["steady"]}
        call("PUT", f"/targets/t{n}", target, 201)

    assert call("GET", f"/advice?{PERIOD}")["undecided"] == 20
    for route in ["verdicts", "advice"]:
        for per in ["", "&per=hour"]:
            question = f"/{route}?{PERIOD}{per}"
            expect_similar_cost(question, f"{question}&target=t1")


# No two minutes share an edge. Only the order differs, so each server is widened as often.
def check_changing_edges_merge_in_any_order():
    blocks = [list(range(1000 * n, 1000 * n + 999)) for n in range(1, MINUTES + 1)]
    post_minutes("rising", lambda n: blocks[n])
    post_minutes("falling", lambda n: blocks[-1 - n])
    random.Random(1).shuffle(blocks)
    post_minutes("scattered", lambda n: blocks[n])
    for question in [f"/percentiles?{PERIOD}&p=50", f"/histogram?{PERIOD}"]:
        for name in ["scattered", "falling"]:
            expect_similar_cost(f"{question}&server={name}", f"{question}&server=rising")


server = subprocess.Popen([os.environ["PROGRAM"]], stdout=subprocess.PIPE)
try:
    assert server.stdout.readline(), "the server didn't start"
    check_targets_share_their_rows()
    check_changing_edges_merge_in_any_order()
finally:
    server.kill()
