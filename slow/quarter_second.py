#!/usr/bin/env python3
# Asks hundreds of questions that take about 250 ms, which is a request's usual limit on CPU time.
import sys
from pathlib import Path

sys.path.insert(0, str(Path(__file__).parent.parent / "test"))
from harness import FUTURE, post_each, running_server, seconds_to_answer, send, set_target

with running_server():
    post_each([f"web-{n}" for n in range(100)], FUTURE.first(1440))
    for n in range(60):
        set_target(f"t{n}", 90, 100 + 10 * n, ["web-*"])

    for minutes in range(300, 1441, 5):
        send("GET", f"/verdicts?{FUTURE.period(minutes)}&per=minute")

with running_server():
    post_each([f"{n:048}" for n in range(3000)], FUTURE.first(1), [50, 100], [5, 5, 5])
    for count in range(1, 201):
        set_target(f"t{count}", 50, (5000 + count) / 100, ["*"])
        if count >= 100 and count % 10 == 0:
            for _ in range(10):
                send("GET", f"/advice?{FUTURE.period(1)}")

    # These stay close to the limit, whatever the machine's speed.
    count = 100
    for _ in range(400):
        targets = "".join(f"&target=t{n + 1}" for n in range(count))
        seconds = seconds_to_answer(f"/advice?{FUTURE.period(1)}{targets}")
        count = min(count + 1, 200) if seconds < 0.27 else max(count - 1, 1)
