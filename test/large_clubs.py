#!/usr/bin/env python3
"""Runs the built program on clubs that are too large to try every set of books."""
import sys

sys.dont_write_bytecode = True
from support.checks import check, check_include
from support.clubs import Club, make_ballots, make_past

ballots, past = make_ballots(300, 50), make_past(300, 50, 24)
check(Club(ballots, books=35, min_size=5, max_size=10))  # There are seats to spare.
check(Club(ballots, books=12, min_size=5, max_size=10))  # Seats are short.
check(Club(ballots, books=9, min_size=40, max_size=45))  # The minimum is hard to reach.
check(Club(ballots, books=12, min_size=5, max_size=10, past=past))
check(Club(ballots, books=9, min_size=30, max_size=31, past=past))
check_include(Club(ballots, books=12, min_size=5, max_size=10))

# These circles are huge, and the report is more than a pipe holds.
ballots, past = make_ballots(6000, 5), make_past(6000, 5, 8)
check(Club(ballots, books=3, min_size=500, max_size=1500))
check(Club(ballots, books=3, min_size=500, max_size=1500, past=past))
check_include(Club(ballots, books=3, min_size=500, max_size=1500, past=past))
