#!/usr/bin/env python3
"""Checks that including a book that everyone left blank takes at most three times as long."""
import hashlib
import os
import random
import subprocess
import sys
from pathlib import Path

sys.dont_write_bytecode = True
from large import command_for

BALLOTS = Path("ballots.csv")


def write_ballots(rng, member_count, title_count):
    """The marks are drawn evenly, but for the last title, Visit, which everyone leaves blank."""
    rows = [["member", *(f"T{title}" for title in range(title_count - 1)), "Visit"]]
    for member in range(member_count):
        marks = rng.choices(["love", "like", "maybe", "", "no"], [1, 2, 2, 4, 1], k=title_count - 1)
        rows.append([f"m{member}", *marks, ""])
    BALLOTS.write_text("".join(",".join(row) + "\n" for row in rows))


def timed(**options):
    """Returns the report and the processor's time, which other scripts don't add much to."""
    before = os.times()
    report = subprocess.check_output(command_for(BALLOTS, **options))
    after = os.times()
    return report, sum(after[2:4]) - sum(before[2:4])


def check_speed(**options):
    """Returns the report with Visit. Noise only adds time, so the quickest of three runs counts."""
    _, usual = timed(**options)
    for _ in range(3):
        report, included = timed(include="Visit", **options)
        if included <= 3 * usual:
            return report
    sys.exit(f"--include took {included / usual:.1f} times as long, with {options}")


write_ballots(random.Random(1), 1000, 150)
report = check_speed(books=110, min_size=5, max_size=12)

# Many results tie here. This is the one that organisers have been given before.
assert hashlib.sha256(report).hexdigest().startswith("645531c1ccdaf982")

# Each drawn club is tried with seats to spare, with just enough, so that Visit's circle has to be
# full, and with a minimum that's hard to reach.
for seed in range(3):
    rng = random.Random(seed)
    books, size = rng.randint(40, 60), rng.randint(8, 12)
    write_ballots(rng, books * size, books + rng.randint(30, 50))
    for min_size, max_size in [(rng.randint(1, 5), size + 2), (5, size), (size - 1, size + 3)]:
        check_speed(books=books, min_size=min_size, max_size=max_size)
