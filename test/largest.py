#!/usr/bin/env python3
# Runs the largest inputs through the built server, and kills it to see that they're on the disk.
from harness import PAST, exactly, get, post, running_server, set_target, wait_for_folds

MOST = 10**9
NAME = "s" * 200
GROUP = [NAME] + [f"{n:019}" for n in range(999)]
EACH_DAY = f"{PAST.period(100 * 1440)}&per=day"


def check_widened_day():
    total = 120 * 1001 * MOST
    assert get("/servers")["servers"] == [{"name": NAME, "requests": total}]
    merged = get(f"/histogram?server=*&{PAST.period(1440)}")
    assert sum(bucket["count"] for bucket in merged["buckets"]) == total
    assert len(merged["buckets"]) <= 20_000

    # Unwidened, the median's bounds would be 7492.5 and 7507.5.
    answer = get(f"/percentiles?server=*&{PAST.period(1440)}" + "&p=50" * 100)
    assert answer["requests"] == exactly(total)
    median = answer["percentiles"][99]
    assert 7490 <= median["above_ms"] <= 7492.5 and 7507.5 <= median["up_to_ms"] <= 7510, median


def check_most_verdicts():
    assert len(get("/targets")["targets"]) == 1000
    assert len(get(f"/verdicts?{EACH_DAY}")["verdicts"]) == 100_000
    assert get(f"/advice?{EACH_DAY}")["edges"][0]["servers"] == [NAME]


# The next day is quiet until its last request is posted.
def check_largest_min_requests():
    for n in range(1000):
        target = set_target(f"t{n}", 50, 7000 + n, GROUP, status=200, min_requests=MOST)
        assert target["min_requests"] == MOST

    for count, verdict in [(MOST - 1, "met"), (1, "missed")]:
        post(NAME, PAST.minute(1440), [9000], [0, count])
        next_day = get(f"/verdicts?{EACH_DAY}")["verdicts"][1::100]
        assert [each["verdict"] for each in next_day] == [verdict] * 1000

    assert get(f"/advice?{EACH_DAY}")["edges"][0]["servers"] == [NAME]


with running_server() as server:
    # Every histogram is full, and no two share an edge, so they have to be widened to fold.
    for n in range(120):
        post(NAME, PAST.minute(n), [(at * 120 + n + 1) / 8 for at in range(1000)], [MOST] * 1001)

    for n in range(1000):
        set_target(f"t{n}", 50, 7000 + n, GROUP)

    server.kill()
    server.start()
    wait_for_folds()
    check_widened_day()
    check_most_verdicts()
    check_largest_min_requests()
    server.stop_cleanly()
