#!/usr/bin/env python3
# Damages each file that the built server saved, in several ways, and then retries a post. The
# server has to refuse to start and say why, or else count that post once.
import http.client
import json
import os
import shutil
import subprocess
from pathlib import Path

POST = {"server": "r", "minute": "2200-01-01T10:00:00Z", "edges_ms": [100, 500], "counts": [2, 0, 1]}

DAMAGES = {
    "removed": lambda path: path.unlink(),
    "emptied": lambda path: path.write_bytes(b""),
    "cut to 10 bytes": lambda path: path.write_bytes(path.read_bytes()[:10]),
    "cut in half": lambda path: os.truncate(path, path.stat().st_size // 2),
    "changed at its start": lambda path: flip(path, 0),
    "changed in its middle": lambda path: flip(path, path.stat().st_size // 2),
}


def flip(path, at):
    contents = bytearray(path.read_bytes())
    contents[at] ^= 1
    path.write_bytes(contents)


def call(method, path, body=None):
    connection = http.client.HTTPConnection("127.0.0.1", int(os.environ["PORT"]), timeout=60)
    headers = {"content-type": "application/json", "idempotency-key": "r-1000"} if body else {}
    connection.request(method, path, body and json.dumps(body), headers)
    reply = connection.getresponse()
    answer = json.loads(reply.read())
    connection.close()
    return answer


# Returns the servers' counts after the post, or None if the server refused to start.
def post_to(folder):
    env = {**os.environ, "DATA": folder}
    pipe = subprocess.PIPE
    server = subprocess.Popen([os.environ["PROGRAM"]], env=env, stdout=pipe, stderr=pipe)
    try:
        if not server.stdout.readline():
            assert server.wait(30) != 0 and server.stderr.read(), "it stopped without saying why"
            return None

        call("POST", "/histograms", POST)
        servers = call("GET", "/servers")["servers"]
        server.terminate()
        assert server.wait(30) == 0, "the server didn't stop cleanly"
        return servers
    finally:
        server.kill()


ONCE = [{"name": "r", "requests": 3}]
assert post_to("new") == ONCE

# The files named room only hold space in reserve, and are large.
shutil.copytree("new", "saved", ignore=shutil.ignore_patterns("*room"))
names = [path.relative_to("saved") for path in Path("saved").rglob("*") if path.is_file()]
assert Path("state.repeats") in names
for name in sorted(names):
    for how, damage in DAMAGES.items():
        if how != "removed" and Path("saved", name).stat().st_size == 0:
            continue
        shutil.copytree("saved", "damaged")
        damage(Path("damaged", name))
        servers = post_to("damaged")
        assert servers in [ONCE, None], f"with {name} {how}, it counted {servers}"
        shutil.rmtree("damaged")

assert post_to("saved") == ONCE
