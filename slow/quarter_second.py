#!/usr/bin/env python3
# Asks hundreds of questions that take about 250 ms, which is a request's usual limit on CPU time.
from fleet import ask, minute, new_server, period, post_each, set_target

with new_server():
    post_each([f"web-{n}" for n in range(100)], [minute(n) for n in range(1440)])
    for n in range(60):
        set_target(f"t{n}", 90, 100 + 10 * n, ["web-*"])

    for minutes in range(300, 1441, 5):
        ask(f"/verdicts?{period(minutes)}&per=minute")

with new_server():
    post_each([f"{n:048}" for n in range(3000)], [minute(0)], [50, 100], [5, 5, 5])
    for count in range(1, 201):
        set_target(f"t{count}", 50, (5000 + count) / 100, ["*"])
        if count >= 100 and count % 10 == 0:
            for _ in range(10):
                ask(f"/advice?{period(1)}")

    # These stay close to the limit, whatever the machine's speed.
    count = 100
    for _ in range(400):
        targets = "".join(f"&target=t{n + 1}" for n in range(count))
        _, seconds = ask(f"/advice?{period(1)}{targets}")
        count = min(count + 1, 200) if seconds < 0.27 else max(count - 1, 1)
