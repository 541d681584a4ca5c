#!/usr/bin/env python3
# Damages each file that the built server saved, in several ways, and then retries a post. The
# server has to refuse to start and say why, or else count that post once.
import os
import shutil
import subprocess
from pathlib import Path

from harness import FUTURE, DidNotStart, get, post, running_server

DAMAGES = {
    "removed": lambda path: path.unlink(),
    "emptied": lambda path: path.write_bytes(b""),
    "cut to 10 bytes": lambda path: path.write_bytes(path.read_bytes()[:10]),
    "cut in half": lambda path: os.truncate(path, path.stat().st_size // 2),
    "changed at its start": lambda path: flip(path, 0),
    "changed in its middle": lambda path: flip(path, path.stat().st_size // 2),
}


def flip(path, at):
    contents = bytearray(path.read_bytes())
    contents[at] ^= 1
    path.write_bytes(contents)


# Returns the servers' counts after the post, or None if the server refused to start.
def post_to(folder):
    try:
        with running_server(folder, stderr=subprocess.PIPE) as server:
            post("r", FUTURE.minute(600), [100, 500], [2, 0, 1], status=[201, 409], key="r-1000")
            servers = get("/servers")["servers"]
            server.stop_cleanly()
            return servers
    except DidNotStart as refusal:
        assert refusal.exit_code != 0 and refusal.log, "it stopped without saying why"
        return None


ONCE = [{"name": "r", "requests": 3}]
assert post_to("new") == ONCE

# The files named room only hold space in reserve, and are large.
shutil.copytree("new", "saved", ignore=shutil.ignore_patterns("*room"))
names = [path.relative_to("saved") for path in Path("saved").rglob("*") if path.is_file()]
assert Path("state.repeats") in names
for name in sorted(names):
    for how, damage in DAMAGES.items():
        if how != "removed" and Path("saved", name).stat().st_size == 0:
            continue
        shutil.copytree("saved", "damaged")
        damage(Path("damaged", name))
        servers = post_to("damaged")
        assert servers in [ONCE, None], f"with {name} {how}, it counted {servers}"
        shutil.rmtree("damaged")

assert post_to("saved") == ONCE
