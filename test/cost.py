#!/usr/bin/env python3
# Times pairs of questions that should cost about the same, on the built server. A question that
# takes 30 s gets no answer, so one that costs many times what it should fails on a real fleet.
import random

from harness import FUTURE, cost_ratio, get, post, running_server, set_target

MINUTES = 500
PERIOD = FUTURE.period(1440)


def post_minutes(name, edges_of_minute):
    for n in range(MINUTES):
        post(name, FUTURE.minute(n), edges_of_minute(n), [1] * 1000)


def expect_similar_cost(path, plain_path):
    ratio = cost_ratio(path, plain_path)
    assert ratio < 6, f"{path} took {ratio:.0f} times as long as {plain_path}"


def check_targets_share_their_rows():
    post_minutes("steady", lambda _: list(range(10, 10_000, 10)))

    # Each of these is undecided, so that advice has to look for the servers that lack its edge.
    for n in range(1, 21):
        set_target(f"t{n}", n, n * 100 - 5, ["steady"])

    assert get(f"/advice?{PERIOD}")["undecided"] == 20
    for route in ["verdicts", "advice"]:
        for per in ["", "&per=hour"]:
            question = f"/{route}?{PERIOD}{per}"
            expect_similar_cost(question, f"{question}&target=t1")


# No two minutes share an edge. Only the order differs, so each server is widened as often.
def check_changing_edges_merge_in_any_order():
    blocks = [list(range(1000 * n, 1000 * n + 999)) for n in range(1, MINUTES + 1)]
    post_minutes("rising", lambda n: blocks[n])
    post_minutes("falling", lambda n: blocks[-1 - n])
    random.Random(1).shuffle(blocks)
    post_minutes("scattered", lambda n: blocks[n])
    for question in [f"/percentiles?{PERIOD}&p=50", f"/histogram?{PERIOD}"]:
        for name in ["scattered", "falling"]:
            expect_similar_cost(f"{question}&server={name}", f"{question}&server=rising")


with running_server():
    check_targets_share_their_rows()
    check_changing_edges_merge_in_any_order()
