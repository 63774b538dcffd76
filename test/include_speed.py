#!/usr/bin/env python3
"""Checks that including a book that everyone left blank takes at most three times as long."""
import hashlib
import os
import random
import sys

sys.dont_write_bytecode = True
from support import program
from support.clubs import Club


def even_ballots(rng, member_count, title_count):
    """The marks are drawn evenly, but for the last title, Visit, which everyone leaves blank."""
    rows = [["member", *(f"T{title}" for title in range(title_count - 1)), "Visit"]]
    for member in range(member_count):
        marks = rng.choices(["love", "like", "maybe", "", "no"], [1, 2, 2, 4, 1], k=title_count - 1)
        rows.append([f"m{member}", *marks, ""])
    return "".join(",".join(row) + "\n" for row in rows)


def timed(club, include=None):
    """Returns the report and the processor's time, which other scripts don't add much to."""
    before = os.times()
    report = program.run(club, include)
    after = os.times()
    return report, sum(after[2:4]) - sum(before[2:4])


def check_speed(club):
    """Returns the report with Visit. Noise only adds time, so the quickest of three runs counts."""
    _, usual = timed(club)
    for _ in range(3):
        report, included = timed(club, include="Visit")
        if included <= 3 * usual:
            return report
    sys.exit(f"--include took {included / usual:.1f} times as long, with {club}")


ballots = even_ballots(random.Random(1), 1000, 150)
report = check_speed(Club(ballots, books=110, min_size=5, max_size=12))

# Many results tie here. This is the one that organisers have been given before.
assert hashlib.sha256(report.encode()).hexdigest().startswith("645531c1ccdaf982")

# Each drawn club is tried with seats to spare, with just enough, so that Visit's circle has to be
# full, and with a minimum that's hard to reach.
for seed in range(3):
    rng = random.Random(seed)
    books, size = rng.randint(40, 60), rng.randint(8, 12)
    ballots = even_ballots(rng, books * size, books + rng.randint(30, 50))
    for min_size, max_size in [(rng.randint(1, 5), size + 2), (5, size), (size - 1, size + 3)]:
        check_speed(Club(ballots, books, min_size, max_size))
