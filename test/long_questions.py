#!/usr/bin/env python3
# Asks the built server ever longer questions with large answers. A request's usual limit on CPU
# time is 250 ms, and those that take about that long are the ones that it would stop.
from concurrent.futures import ThreadPoolExecutor

from harness import FUTURE, post, post_each, running_server, seconds_for, seconds_to_answer, set_target


# Each question is a tenth larger than the last, until one takes twice the limit.
def sweep(question, size, largest):
    while size <= largest and min(seconds_to_answer(question(size)) for _ in range(3)) < 0.5:
        size += size // 10


def advice(targets):
    return f"/advice?{FUTURE.period(1)}" + "".join(f"&target=wide{n}" for n in range(targets))


def check_advice():
    post_each([f"s{n:047}" for n in range(3000)], FUTURE.first(1), [50, 100], [5, 5, 5])
    for n in range(300):
        set_target(f"wide{n}", 50, (5001 + n) / 100, ["s*"])

    sweep(advice, 30, 300)


def check_verdicts():
    targets = "".join(f"&target=wide{n}" for n in range(60))
    sweep(lambda minutes: f"/verdicts?{FUTURE.period(minutes)}&per=minute{targets}", 200, 1666)


def check_posts_are_prompt():
    with ThreadPoolExecutor(4) as pool:
        questions = [pool.submit(seconds_to_answer, advice(300)) for _ in range(12)]
        waits = []
        while not questions[-1].done():
            waits.append(seconds_for(lambda: post("prompt", FUTURE.minute(0), [], [1])))

    # The median leaves out what else the machine is doing.
    wait = sorted(waits)[len(waits) // 2]
    shortest = min(question.result() for question in questions)
    assert wait < shortest / 4, f"a post took {wait:.2f} s, and a question {shortest:.2f} s"


with running_server():
    check_advice()
    check_verdicts()
    check_posts_are_prompt()
