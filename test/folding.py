#!/usr/bin/env python3
# Asks the built server questions while it folds. A scene's reads take no time, so only here can a
# row move from its minute to its hour in the middle of a scan.
import http.client
import json
import os
import subprocess
import time
from concurrent.futures import ThreadPoolExecutor
from datetime import datetime, timedelta

OLD = datetime(2020, 1, 1)  # Its minutes are folded as soon as they're posted.
FUTURE = datetime(2200, 1, 1)  # Its minutes stay, and make each scan long.
ALWAYS = "from=2020-01-01T00:00:00Z&to=2300-01-01T00:00:00Z"


def call(method, path, body=None, status=200):
    connection = http.client.HTTPConnection("127.0.0.1", int(os.environ["PORT"]), timeout=60)
    connection.request(method, path, body and json.dumps(body), {"content-type": "application/json"})
    reply = connection.getresponse()
    text = reply.read()
    connection.close()
    assert reply.status == status, (method, path, reply.status, text[:200])
    return json.loads(text)


def post(name, start, n):
    minute = (start + timedelta(minutes=n)).isoformat() + "Z"
    posted = {"server": name, "minute": minute, "edges_ms": list(range(999)), "counts": [1] * 1000}
    call("POST", "/histograms", posted, 201)


def post_and_ask(name):
    call("PUT", f"/targets/{name}", {"percentile": 50, "limit_ms": 10, "servers": [name]}, 201)
    for n in range(200):
        post(name, FUTURE, n)

    for n in range(150):
        post(name, OLD, n * 7)
        total = (200 + n + 1) * 1000
        if n % 2 == 0:
            answer = call("GET", f"/percentiles?{ALWAYS}&server={name}&p=50")
        else:
            answer = call("GET", f"/verdicts?{ALWAYS}&target={name}")["verdicts"][0]
        assert answer["requests"] == {"at_least": total, "at_most": total}, (total, answer)


server = subprocess.Popen([os.environ["PROGRAM"]], stdout=subprocess.PIPE)
try:
    assert server.stdout.readline(), "the server didn't start"
    with ThreadPoolExecutor() as pool:
        list(pool.map(post_and_ask, ["a", "b", "c"]))

    part_of_day = "/histogram?server=*&from=2020-01-01T00:00:00Z&to=2020-01-01T23:00:00Z"
    deadline = time.time() + 60
    while call("GET", part_of_day)["requests"] != {"at_least": 0, "at_most": 450_000}:
        assert time.time() < deadline, "the minutes weren't folded"
        time.sleep(0.2)
finally:
    server.kill()
