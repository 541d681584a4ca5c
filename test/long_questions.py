#!/usr/bin/env python3
# Asks the built server ever longer questions with large answers. A request's usual limit on CPU
# time is 250 ms, and those that take about that long are the ones that it would stop.
import http.client
import json
import os
import subprocess
import time
from concurrent.futures import ThreadPoolExecutor
from datetime import datetime, timedelta

START = datetime(2200, 1, 1)  # Its minutes aren't folded.


# Returns how many seconds it took.
def call(method, path, body=None, status=200):
    began = time.perf_counter()
    connection = http.client.HTTPConnection("127.0.0.1", int(os.environ["PORT"]), timeout=60)
    connection.request(method, path, body and json.dumps(body), {"content-type": "application/json"})
    reply = connection.getresponse()
    text = reply.read()
    connection.close()
    assert reply.status == status, (method, path[:100], reply.status, text[:200])
    return time.perf_counter() - began


def minute(n):
    return (START + timedelta(minutes=n)).isoformat() + "Z"


def period(minutes):
    return f"from={minute(0)}&to={minute(minutes)}"


def post(server, n, edges, counts):
    posted = {"server": server, "minute": minute(n), "edges_ms": edges, "counts": counts}
    return call("POST", "/histograms", posted, 201)


# Each question is a tenth larger than the last, until one takes twice the limit.
def sweep(question, size, largest):
    while size <= largest and min(call("GET", question(size)) for _ in range(3)) < 0.5:
        size += size // 10


def advice(targets):
    return f"/advice?{period(1)}" + "".join(f"&target=wide{n}" for n in range(targets))


def check_advice():
    with ThreadPoolExecutor(16) as pool:
        list(pool.map(lambda n: post(f"s{n:047}", 0, [50, 100], [5, 5, 5]), range(3000)))

    for n in range(300):
        target = {"percentile": 50, "limit_ms": (5001 + n) / 100, "servers": ["s*"]}
        call("PUT", f"/targets/wide{n}", target, 201)

    sweep(advice, 30, 300)


def check_verdicts():
    targets = "".join(f"&target=wide{n}" for n in range(60))
    sweep(lambda minutes: f"/verdicts?{period(minutes)}&per=minute{targets}", 200, 1666)


def check_posts_are_prompt():
    with ThreadPoolExecutor(4) as pool:
        questions = [pool.submit(call, "GET", advice(300)) for _ in range(12)]
        waits = []
        while not questions[-1].done():
            waits.append(post("prompt", 0, [], [1]))

    # The median leaves out what else the machine is doing.
    wait = sorted(waits)[len(waits) // 2]
    shortest = min(question.result() for question in questions)
    assert wait < shortest / 4, f"a post took {wait:.2f} s, and a question {shortest:.2f} s"


server = subprocess.Popen([os.environ["PROGRAM"]], stdout=subprocess.PIPE)
try:
    assert server.stdout.readline(), "the server didn't start"
    check_advice()
    check_verdicts()
    check_posts_are_prompt()
finally:
    server.kill()
