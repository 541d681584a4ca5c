#!/usr/bin/env python3
# Runs the largest roster through the built server, and times years of silence against a minute.
import http.client
import json
import os
import subprocess
import time
from datetime import datetime, timedelta

START = datetime(2000, 1, 1)
YEARS = 9000 * 1440  # in minutes, all of which have ended
MOST = 10**7
NAMES = [f"{n:04}".ljust(200, "s") for n in range(10_000)]

connection = http.client.HTTPConnection("127.0.0.1", int(os.environ["PORT"]), timeout=60)


def start():
    server = subprocess.Popen([os.environ["PROGRAM"]], stdout=subprocess.PIPE)
    assert server.stdout.readline(), "the server didn't start"
    return server


def call(method, path, body=None, status=200):
    connection.request(method, path, body and json.dumps(body), {"content-type": "application/json"})
    reply = connection.getresponse()
    text = reply.read()
    assert reply.status == status, (method, path[:80], reply.status, text[:200])
    return json.loads(text)


def minute(n):
    return (START + timedelta(minutes=n)).isoformat() + ".000Z"


def period(minutes):
    return f"from={minute(0)}&to={minute(minutes)}"


def set_entries(names, spans, status):
    entry = {"max_per_minute": MOST, "spans": spans}
    return [call("PUT", f"/roster/{name}", entry, status) for name in names]


def seconds_for(path):
    began = time.perf_counter()
    call("GET", path)
    return time.perf_counter() - began


def check_years_of_silence():
    endless = [{"from": minute(0)}]
    set_entries(NAMES, endless, 201)
    assert set_entries(["another"], endless, 409)[0]["error"] == "too_many_servers"

    answer = call("GET", f"/percentiles?server=*&p=50&{period(YEARS)}")
    assert answer["requests"] == {"at_least": 0, "at_most": 10_000 * YEARS * MOST}
    verdicts = call("GET", f"/verdicts?{period(100_000)}&per=minute")["verdicts"]
    assert [it["silent_minutes"] for it in verdicts] == [10_000] * 100_000

    # Taking turns, and the best time of each, leaves out what else the machine is doing.
    for path in ["/gaps?server=*&", "/percentiles?server=*&p=50&", "/verdicts?", "/advice?"]:
        times = [(seconds_for(path + period(YEARS)), seconds_for(path + period(1))) for _ in range(7)]
        ratio = min(it[0] for it in times) / min(it[1] for it in times)
        assert ratio < 4, f"{path} took {ratio:.0f} times as long for years as for a minute"


def check_most_gaps():
    assert call("GET", f"/percentiles?server=*&p=50&{period(YEARS)}")["silent_minutes"] == 999 * 10**6
    assert call("GET", f"/advice?{period(100_000)}&per=minute") == {"undecided": 99_900, "edges": []}

    path = f"/gaps?server=0*&{period(YEARS)}"
    assert len(call("GET", path)["gaps"]) == 100_000
    posted = {"server": NAMES[0], "minute": minute(1), "edges_ms": [], "counts": [0]}
    call("POST", "/histograms", posted, 201)
    call("GET", path, status=400)


server = start()
try:
    call("PUT", "/targets/all", {"percentile": 50, "limit_ms": 10, "servers": ["*"]}, 201)
    check_years_of_silence()

    spans = [{"from": minute(1000 * n), "to": minute(1000 * n + 999)} for n in range(100)]
    entries = set_entries(NAMES, spans, 200)
    server.kill()
    server.wait()
    connection.close()
    server = start()
    assert call("GET", "/roster") == {"roster": entries}
    check_most_gaps()
finally:
    server.kill()
