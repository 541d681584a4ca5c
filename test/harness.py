# What the scripts in test/ and slow/ share: running the built server, calling it and timing it.
# `stet test --scripts` sets PROGRAM and PORT. To run a script by hand, start it from the project's
# top after `stet build`.
import http.client
import json
import os
import subprocess
import tempfile
import threading
import time
from concurrent.futures import ThreadPoolExecutor
from contextlib import closing, contextmanager, nullcontext
from datetime import datetime, timedelta

PROGRAM = os.environ.get("PROGRAM", "tmp/main")
PORT = os.environ.get("PORT", "8181")


class DidNotStart(Exception):
    def __init__(self, exit_code, log):
        super().__init__(f"the server exited with {exit_code}: {log}")
        self.exit_code, self.log = exit_code, log


class Server:
    def __init__(self, data, stderr):
        self.env = {**os.environ, "PORT": PORT, "DATA": data}
        self.stderr = stderr

    def start(self):
        self.process = subprocess.Popen([PROGRAM], env=self.env, stdout=subprocess.PIPE, stderr=self.stderr)
        if not self.process.stdout.readline():
            _, log = self.process.communicate(timeout=30)
            raise DidNotStart(self.process.returncode, log)

    def stop_cleanly(self):
        self.process.terminate()
        assert self.process.wait(30) == 0, "the server didn't stop cleanly"

    def kill(self):
        self.process.kill()
        self.process.wait()


# Runs the server on that data folder, or else on a new one.
@contextmanager
def running_server(data=None, stderr=None):
    with nullcontext(data) if data else tempfile.TemporaryDirectory() as folder:
        server = Server(folder, stderr)
        try:
            server.start()
            yield server
        finally:
            server.kill()


this_thread = threading.local()


# Inside this, a thread's calls share a connection, so that thousands don't use up the ports.
@contextmanager
def one_connection():
    if getattr(this_thread, "connection", None):
        yield this_thread.connection
        return

    with closing(http.client.HTTPConnection("127.0.0.1", int(PORT), timeout=60)) as connection:
        this_thread.connection = connection
        try:
            yield connection
        finally:
            this_thread.connection = None


# Returns the answer's bytes. `status` is the one that it must have, or a list of them.
def send(method, path, body=None, status=200, key=None):
    headers = {"content-type": "application/json"} | ({"idempotency-key": key} if key else {})
    with one_connection() as connection:
        connection.request(method, path, body and json.dumps(body), headers)
        reply = connection.getresponse()
        text = reply.read()

    expected = status if isinstance(status, list) else [status]
    assert reply.status in expected, (method, path[:100], reply.status, text[:200])
    return text


def get(path, status=200):
    return json.loads(send("GET", path, status=status))


def post(server, minute, edges, counts, status=201, key=None):
    posted = {"server": server, "minute": minute, "edges_ms": edges, "counts": counts}
    return json.loads(send("POST", "/histograms", posted, status, key))


# Has every server post the same histogram for each minute.
def post_each(servers, minutes, edges=(100, 500), counts=(80, 10, 1)):
    def post_some(names):
        with one_connection():
            for name in names:
                for minute in minutes:
                    post(name, minute, edges, counts)

    with ThreadPoolExecutor(32) as pool:
        list(pool.map(post_some, [servers[n::32] for n in range(32)]))


def set_target(name, percentile, limit_ms, servers, status=201, **more):
    target = {"percentile": percentile, "limit_ms": limit_ms, "servers": servers, **more}
    return json.loads(send("PUT", f"/targets/{name}", target, status))


def set_entry(name, max_per_minute, spans, status=201):
    entry = {"max_per_minute": max_per_minute, "spans": spans}
    return json.loads(send("PUT", f"/roster/{name}", entry, status))


def exactly(count):
    return {"at_least": count, "at_most": count}


# Minutes that are counted from a start, in UTC.
class Timeline:
    def __init__(self, start):
        self.start = start

    def minute(self, n):
        return f"{self.start + timedelta(minutes=n):%Y-%m-%dT%H:%M}:00Z"

    def first(self, count):
        return [self.minute(n) for n in range(count)]

    def period(self, minutes):
        return f"from={self.minute(0)}&to={self.minute(minutes)}"


PAST = Timeline(datetime(2020, 1, 1))  # Its minutes are folded as soon as they're posted.
FUTURE = Timeline(datetime(2200, 1, 1))  # Its minutes are never folded.


# Waits until the first day of PAST is one row for each server. Then no request is certainly in its
# first 23 hours, and this returns their count.
def wait_for_folds():
    deadline = time.time() + 60
    while (requests := get(f"/histogram?server=*&{PAST.period(23 * 60)}")["requests"])["at_least"] > 0:
        assert time.time() < deadline, "the minutes weren't folded"
        time.sleep(0.2)

    return requests


def seconds_for(action):
    began = time.perf_counter()
    action()
    return time.perf_counter() - began


# This leaves out the time that Python would take to parse the answer.
def seconds_to_answer(path):
    return seconds_for(lambda: send("GET", path))


# Returns how many times as long the first question takes as the second. Taking turns, and the best
# time of each, leaves out what else the machine is doing.
def cost_ratio(path, plain_path):
    get(path), get(plain_path)  # Both answers have to be JSON.
    times = [(seconds_to_answer(path), seconds_to_answer(plain_path)) for _ in range(7)]
    return min(it[0] for it in times) / min(it[1] for it in times)
