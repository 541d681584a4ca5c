#!/usr/bin/env python3
# Judges targets whose groups overlap, on a day of 300 servers and then on 100,000 retired ones.
import sys
import time
from datetime import datetime, timedelta, timezone
from pathlib import Path

sys.path.insert(0, str(Path(__file__).parent.parent / "test"))
from harness import FUTURE, exactly, get, post_each, running_server, seconds_to_answer, set_target


def best_of_three(path):
    return min(seconds_to_answer(path) for _ in range(3))


# Returns the verdicts by target, and the advice.
def judge(count, pattern, query):
    paths = [f"/verdicts?{query}", f"/advice?{query}"]
    for n in range(count):
        set_target(f"t{n}", 90, 300, [pattern])

    same = [best_of_three(path) for path in paths]
    for n in range(count):
        set_target(f"t{n}", 90, 300, [pattern, f"db{n}"], status=200)

    for path, plain in zip(paths, same):
        seconds = best_of_three(path)
        print(f"{path} on {pattern} took {seconds:.1f} s, and {plain:.1f} s with the same lists")
        assert seconds < 3 * plain

    verdicts, advice = [get(path) for path in paths]
    return {it["target"]: it for it in verdicts["verdicts"]}, advice


def expect_settled(advice, targets, servers):
    edge = {"edge_ms": 300, "settles": len(targets), "may_settle": 0}
    edge |= {"targets": sorted(targets), "servers": sorted(servers)}
    assert advice == {"undecided": len(targets), "edges": [edge]}


with running_server():
    web = [f"web-{n}" for n in range(300)]
    post_each(web, FUTURE.first(1440))
    post_each(["db0"], FUTURE.first(1), counts=[0, 0, 10_000_000])
    post_each(["db1"], FUTURE.first(1), counts=[10_000_000, 0, 0])
    verdicts, advice = judge(60, "web-*", FUTURE.period(1440))
    for name, verdict in [("t0", "missed"), ("t1", "met")]:
        found = verdicts.pop(name)
        assert (found["verdict"], found["requests"]) == (verdict, exactly(49_312_000))

    assert len(verdicts) == 58
    for found in verdicts.values():
        assert (found["verdict"], found["requests"]) == ("undecided", exactly(39_312_000))
        assert found["within_limit"] == {"at_least": 34_560_000, "at_most": 38_880_000}

    expect_settled(advice, verdicts, web)

with running_server():
    long_ago = datetime.now(timezone.utc) - timedelta(days=210)
    post_each([f"api-old{n}" for n in range(100_000)], [f"{long_ago:%Y-%m-%d}T10:00:00Z"])
    current = [f"api-{n}" for n in range(10)]
    post_each(current, FUTURE.first(1))
    time.sleep(60)  # for the folds, which would slow some of the questions
    verdicts, advice = judge(20, "api-*", FUTURE.period(1))
    assert [(it["verdict"], it["requests"]) for it in verdicts.values()] == [("undecided", exactly(910))] * 20
    expect_settled(advice, verdicts, current)
