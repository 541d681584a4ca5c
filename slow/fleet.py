# What the scripts here share. Each takes minutes, so the gate leaves them out. After `stet build`,
# run one from the project's top, as in `slow/quarter_second.py`.
import http.client
import json
import os
import subprocess
import tempfile
import time
from concurrent.futures import ThreadPoolExecutor
from contextlib import closing, contextmanager
from datetime import datetime, timedelta

PROGRAM = os.environ.get("PROGRAM", "tmp/main")
PORT = os.environ.get("PORT", "8181")
START = datetime(2200, 1, 1)  # Its minutes aren't folded.


@contextmanager
def new_server():
    with tempfile.TemporaryDirectory() as data:
        env = {**os.environ, "PORT": PORT, "DATA": data}
        server = subprocess.Popen([PROGRAM], env=env, stdout=subprocess.PIPE)
        try:
            assert server.stdout.readline(), "the server didn't start"
            yield
        finally:
            server.kill()
            server.wait()


def connect():
    return closing(http.client.HTTPConnection("127.0.0.1", int(PORT), timeout=60))


def send(connection, method, path, body, statuses):
    connection.request(method, path, body and json.dumps(body), {"content-type": "application/json"})
    reply = connection.getresponse()
    text = reply.read()
    assert reply.status in statuses, (method, path[:100], reply.status, text[:200])
    return text


# Returns the answer's JSON, and how many seconds it took.
def ask(path):
    began = time.perf_counter()
    with connect() as connection:
        return send(connection, "GET", path, None, [200]), time.perf_counter() - began


def set_target(name, percentile, limit, servers):
    target = {"percentile": percentile, "limit_ms": limit, "servers": servers}
    with connect() as connection:
        send(connection, "PUT", f"/targets/{name}", target, [200, 201])


def minute(n):
    return (START + timedelta(minutes=n)).isoformat() + "Z"


def period(minutes):
    return f"from={minute(0)}&to={minute(minutes)}"


def post_each(servers, minutes, edges=(100, 500), counts=(80, 10, 1)):
    def post_some(names):
        with connect() as connection:
            for name in names:
                for start in minutes:
                    posted = {"server": name, "minute": start, "edges_ms": edges, "counts": counts}
                    send(connection, "POST", "/histograms", posted, [201])

    with ThreadPoolExecutor(32) as pool:
        list(pool.map(post_some, [servers[n::32] for n in range(32)]))
