#!/usr/bin/env python3
"""Runs the small club with the most titles, with the checks of test/support. It takes minutes.

Run it in an empty folder, with the built program's path in PROGRAM.
"""
import sys
from pathlib import Path

sys.dont_write_bytecode = True
sys.path.insert(0, str(Path(__file__).resolve().parent.parent / "test"))
from support.checks import check
from support.clubs import Club, make_ballots

check(Club(make_ballots(200, 10_000), books=1, min_size=1, max_size=50), include="Title 9999")
