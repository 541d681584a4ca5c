#!/usr/bin/env python3
# Asks the built server questions while it folds. A scene's reads take no time, so only here can a
# row move from its minute to its hour in the middle of a scan.
from concurrent.futures import ThreadPoolExecutor

from harness import FUTURE, PAST, exactly, get, post, running_server, set_target, wait_for_folds

ALWAYS = "from=2020-01-01T00:00:00Z&to=2300-01-01T00:00:00Z"
EDGES = list(range(999))
COUNTS = [1] * 1000


def post_and_ask(name):
    set_target(name, 50, 10, [name])
    for minute in FUTURE.first(200):  # These make each scan long.
        post(name, minute, EDGES, COUNTS)

    for n in range(150):
        post(name, PAST.minute(n * 7), EDGES, COUNTS)
        total = (200 + n + 1) * 1000
        if n % 2 == 0:
            answer = get(f"/percentiles?{ALWAYS}&server={name}&p=50")
        else:
            answer = get(f"/verdicts?{ALWAYS}&target={name}")["verdicts"][0]
        assert answer["requests"] == exactly(total), (total, answer)


with running_server():
    with ThreadPoolExecutor() as pool:
        list(pool.map(post_and_ask, ["a", "b", "c"]))

    assert wait_for_folds() == {"at_least": 0, "at_most": 450_000}
