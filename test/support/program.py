"""Runs the built program, whose path is in PROGRAM."""
import os
import subprocess
from pathlib import Path

from .clubs import past_text

BALLOTS = Path("ballots.csv")
PAST = Path("past.txt")
CAN_USE_ONE_CORE = hasattr(os, "sched_setaffinity")


def run(club, include=None, timeout=None, on_one_core=False):
    """Writes the club's files in the current folder, and returns the report for them."""
    write_files(club)
    return subprocess.check_output(
        command_for(club, include),
        text=True,
        timeout=timeout,
        preexec_fn=use_one_core if on_one_core else None,
    )


def write_files(club):
    BALLOTS.write_text(club.ballots)
    if club.past is not None:
        PAST.write_text(past_text(club.past))


def command_for(club, include):
    options = [f"--books={club.books}", f"--min={club.min_size}", f"--max={club.max_size}"]
    if club.past is not None:
        options.append(f"--past={PAST}")
    if include is not None:
        options.append(f"--include={include}")
    return [os.environ["PROGRAM"], BALLOTS, *options]


def use_one_core():
    os.sched_setaffinity(0, [min(os.sched_getaffinity(0))])
