#!/usr/bin/env python3
# Times targets whose groups overlap against as many whose lists are the same, on the built server.
# slow/overlapping_groups.py does so at full size.
from datetime import datetime, timedelta, timezone

from harness import Timeline, cost_ratio, get, post_each, running_server, set_entry, set_target

# These minutes have ended, so they can be silent, and they aren't due to be folded.
YESTERDAY = Timeline(datetime.now(timezone.utc) - timedelta(days=1))
MINUTES = 400
TARGETS = 30


# Returns the query that asks about them. Each is undecided, so advice has to name its servers.
def set_targets(prefix, group_of):
    for n in range(TARGETS):
        set_target(f"{prefix}{n}", 90, 300, group_of(n), status=[200, 201])

    return YESTERDAY.period(MINUTES) + "".join(f"&target={prefix}{n}" for n in range(TARGETS))


# Ways for the groups to differ, when they're all within NAME-*.
SHAPES = {
    "a name of their own": lambda name, n: [f"{name}-*", f"db{n}"],
    "repeated patterns": lambda name, n: [f"{name}-*"] * (n + 1),
    "nested patterns": lambda name, n: [f"{name}-{n}*", f"{name}-"[: 1 + n % 4] + "*"],
    "no pattern that all have": lambda name, n: [f"{name}-{k}*" for k in range(10) if k != n % 10],
    "listed servers": lambda name, n: [f"{name}-{k}" for k in range(32) if k != n],
}


def expect_shared_cost(name):
    same = set_targets("same", lambda _: [f"{name}-*"])
    for shape, group_of in SHAPES.items():
        overlapping = set_targets("other", lambda n: group_of(name, n))
        assert get(f"/advice?{overlapping}")["undecided"] == TARGETS
        for route in ["verdicts", "advice"]:
            ratio = cost_ratio(f"/{route}?{overlapping}", f"/{route}?{same}")
            assert ratio < 3, f"/{route} on {name} with {shape} took {ratio:.0f} times as long"


with running_server():
    web = [f"web-{n}" for n in range(32)]
    post_each(web, YESTERDAY.first(MINUTES))
    expect_shared_cost("web")

    # Looking for silence reads each server's minutes too.
    for name in web:
        set_entry(name, 1, [{"from": YESTERDAY.minute(0)}])

    expect_shared_cost("web")

    # Nearly all of these last posted before the period.
    post_each([f"api-{n}" for n in range(3000)], [YESTERDAY.minute(-60)])
    post_each([f"api-{n}" for n in range(10)], YESTERDAY.first(1))
    expect_shared_cost("api")
