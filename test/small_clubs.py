#!/usr/bin/env python3
"""Runs the built program on small clubs of 200 members, which get every set of books tried."""
import sys

sys.dont_write_bytecode = True
from support.checks import check, check_include
from support.clubs import Club, make_ballots, make_past

# This may take only a few seconds, even with ten years of reports. With seats this short, hardly
# any set can be skipped.
ballots, past = make_ballots(200, 12), make_past(200, 12, 120)
check(Club(ballots, books=12, min_size=1, max_size=10), timeout=10)
check(Club(ballots, books=12, min_size=1, max_size=10, past=past), timeout=10)

# With one title left over, including it has the sets of books tried a second time.
check_include(Club(ballots, books=11, min_size=1, max_size=10, past=past), timeout=10)

# These have nearly the most sets of books that are ever tried.
check_include(Club(make_ballots(200, 14), books=7, min_size=1, max_size=20), timeout=60)
check_include(Club(make_ballots(200, 140), books=2, min_size=1, max_size=50), timeout=60)
