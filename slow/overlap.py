#!/usr/bin/env python3
# Judges targets whose groups overlap, on a day of 300 servers and then on 100,000 retired ones.
import json
import time
from datetime import datetime, timedelta, timezone

from fleet import ask, minute, new_server, period, post_each, set_target


def best_of_three(path):
    tries = [ask(path) for _ in range(3)]
    return json.loads(tries[0][0]), min(seconds for _, seconds in tries)


# Returns the verdicts by target, and the advice.
def judge(count, pattern, query):
    paths = [f"/verdicts?{query}", f"/advice?{query}"]
    for n in range(count):
        set_target(f"t{n}", 90, 300, [pattern])

    same = [best_of_three(path)[1] for path in paths]
    for n in range(count):
        set_target(f"t{n}", 90, 300, [pattern, f"db{n}"])

    answers, overlapping = zip(*[best_of_three(path) for path in paths])
    for path, plain, seconds in zip(paths, same, overlapping):
        print(f"{path} on {pattern} took {seconds:.1f} s, and {plain:.1f} s with the same lists")
        assert seconds < 3 * plain

    return {it["target"]: it for it in answers[0]["verdicts"]}, answers[1]


def exactly(count):
    return {"at_least": count, "at_most": count}


def expect_settled(advice, targets, servers):
    edge = {"edge_ms": 300, "settles": len(targets), "may_settle": 0}
    edge |= {"targets": sorted(targets), "servers": sorted(servers)}
    assert advice == {"undecided": len(targets), "edges": [edge]}


with new_server():
    web = [f"web-{n}" for n in range(300)]
    post_each(web, [minute(n) for n in range(1440)])
    post_each(["db0"], [minute(0)], counts=[0, 0, 10_000_000])
    post_each(["db1"], [minute(0)], counts=[10_000_000, 0, 0])
    verdicts, advice = judge(60, "web-*", period(1440))
    for name, verdict in [("t0", "missed"), ("t1", "met")]:
        found = verdicts.pop(name)
        assert (found["verdict"], found["requests"]) == (verdict, exactly(49_312_000))

    assert len(verdicts) == 58
    for found in verdicts.values():
        assert (found["verdict"], found["requests"]) == ("undecided", exactly(39_312_000))
        assert found["within_limit"] == {"at_least": 34_560_000, "at_most": 38_880_000}

    expect_settled(advice, verdicts, web)

with new_server():
    long_ago = datetime.now(timezone.utc) - timedelta(days=210)
    post_each([f"api-old{n}" for n in range(100_000)], [f"{long_ago:%Y-%m-%d}T10:00:00Z"])
    current = [f"api-{n}" for n in range(10)]
    post_each(current, [minute(0)])
    time.sleep(60)  # for the folds, which would slow some of the questions
    verdicts, advice = judge(20, "api-*", period(1))
    assert [(it["verdict"], it["requests"]) for it in verdicts.values()] == [("undecided", exactly(910))] * 20
    expect_settled(advice, verdicts, current)
