#!/usr/bin/env python3
# Runs the largest roster through the built server, and times years of silence against a minute.
from datetime import datetime

from harness import Timeline, cost_ratio, get, one_connection, post, running_server, set_entry, set_target

SINCE_2000 = Timeline(datetime(2000, 1, 1))
YEARS = 9000 * 1440  # in minutes, all of which have ended
ALL_YEARS = SINCE_2000.period(YEARS)
MOST_WINDOWS = f"{SINCE_2000.period(100_000)}&per=minute"
MOST = 10**7
NAMES = [f"{n:04}".ljust(200, "s") for n in range(10_000)]


def set_entries(spans, status):
    with one_connection():
        return [set_entry(name, MOST, spans, status) for name in NAMES]


def check_years_of_silence():
    endless = [{"from": SINCE_2000.minute(0)}]
    set_entries(endless, 201)
    assert set_entry("another", MOST, endless, 409)["error"] == "too_many_servers"

    answer = get(f"/percentiles?server=*&p=50&{ALL_YEARS}")
    assert answer["requests"] == {"at_least": 0, "at_most": 10_000 * YEARS * MOST}
    verdicts = get(f"/verdicts?{MOST_WINDOWS}")["verdicts"]
    assert [it["silent_minutes"] for it in verdicts] == [10_000] * 100_000

    for path in ["/gaps?server=*&", "/percentiles?server=*&p=50&", "/verdicts?", "/advice?"]:
        ratio = cost_ratio(path + ALL_YEARS, path + SINCE_2000.period(1))
        assert ratio < 4, f"{path} took {ratio:.0f} times as long for years as for a minute"


def check_most_gaps():
    assert get(f"/percentiles?server=*&p=50&{ALL_YEARS}")["silent_minutes"] == 999 * 10**6
    assert get(f"/advice?{MOST_WINDOWS}") == {"undecided": 99_900, "edges": []}

    path = f"/gaps?server=0*&{ALL_YEARS}"
    assert len(get(path)["gaps"]) == 100_000
    post(NAMES[0], SINCE_2000.minute(1), [], [0])
    get(path, status=400)


with running_server() as server:
    set_target("all", 50, 10, ["*"])
    check_years_of_silence()

    spans = [{"from": SINCE_2000.minute(n), "to": SINCE_2000.minute(n + 999)} for n in range(0, 100_000, 1000)]
    entries = set_entries(spans, 200)
    server.kill()
    server.start()
    assert get("/roster") == {"roster": entries}
    check_most_gaps()
