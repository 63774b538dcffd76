#!/usr/bin/env python3
"""Runs the built program with --include on large communities, with the checks of large.py."""
import subprocess
import sys
from pathlib import Path

sys.dont_write_bytecode = True
from large import check, command_for, make_ballots, make_past


def check_include(member_count, title_count, timeout=None, **options):
    """Names the first book that's picked anyway, and the last that isn't."""
    path = Path("ballots.csv")
    path.write_text(make_ballots(member_count, title_count))
    usual = subprocess.check_output(command_for(path, **options), text=True)

    titles = [f"Title {title}" for title in range(title_count)]
    picked = [title for title in titles if f"Reading {title} (" in usual]
    others = [title for title in titles if title not in picked]
    command = command_for(path, include=picked[0], **options)
    assert subprocess.check_output(command, text=True) == usual
    check(path, include=others[-1], timeout=timeout, **options)


check_include(300, 50, books=12, min_size=5, max_size=10)
check_include(6000, 5, books=3, min_size=500, max_size=1500, past=make_past(6000, 5, 8))

# With one title left over, a small club has its sets of books tried a second time.
check_include(200, 12, timeout=10, books=11, min_size=1, max_size=10, past=make_past(200, 12, 120))

# These small clubs have nearly the most sets of books that are ever tried.
check_include(200, 14, timeout=60, books=7, min_size=1, max_size=20)
check_include(200, 140, timeout=60, books=2, min_size=1, max_size=50)
