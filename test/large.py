#!/usr/bin/env python3
"""Runs the built program on a large community, and checks the rules in the text that it prints."""
import os
import random
import subprocess
import sys
from pathlib import Path

sys.dont_write_bytecode = True
sys.path.insert(0, str(Path(__file__).resolve().parent.parent / "legacy"))
import reading_circles

MEMBER_COUNT = 300
TITLE_COUNT = 50
LEFT_OUT = -1  # Being left out is worse than any rating.


def make_ballots():
    """Each member has a favorite genre, and over half of them share one."""
    rng = random.Random(1)
    marks = ["love", "like", "maybe", "", "no"]
    rows = [["member"] + [f"Title {title}" for title in range(TITLE_COUNT)]]
    for member in range(MEMBER_COUNT):
        [genre] = rng.choices(range(5), [12, 4, 2, 1, 1])
        row = [f"Member {member}"]
        for title in range(TITLE_COUNT):
            row += rng.choices(marks, [2, 4, 3, 2, 1] if title % 5 == genre else [1, 3, 9, 30, 80])
        rows.append(row)
    return "".join(",".join(row) + "\n" for row in rows)


def check(path, books, min_size, max_size):
    titles, ballots = reading_circles.read_ballots(path.read_text())
    names, ratings = zip(*ballots)
    picked = reading_circles.pick_titles(len(titles), ratings, books)
    circles = reading_circles.fill_circles(picked, ratings, min_size, max_size)
    old = {names[reader]: ratings[reader][book] for book in circles for reader in circles[book]}

    options = [f"--books={books}", f"--min={min_size}", f"--max={max_size}"]
    output = subprocess.check_output([os.environ["PROGRAM"], path, *options], text=True)
    *sections, comparison = output.split("\n\n")

    listed, chosen, new = [], [], {}
    for section in sections:
        heading, *readers = section.split("\n  ")
        listed += readers
        label = heading.removesuffix(f" ({len(readers)})")
        if label != "Left out":
            book = titles.index(label.removeprefix("Reading "))
            chosen.append(book)
            assert min_size <= len(readers) <= max_size, heading
            new |= {name: ratings[names.index(name)][book] for name in readers}

    assert None not in new.values()
    assert sorted(listed) == sorted(names)
    assert len(set(chosen)) == len(chosen) <= books
    assert (len(new), sum(new.values())) > (len(old), sum(old.values()))

    changes = [new.get(name, LEFT_OUT) - old.get(name, LEFT_OUT) for name in names]
    assert comparison.splitlines() == [
        "Against the old result",
        f"  Members placed: {len(new)} of {len(names)} (was {len(old)})",
        f"  Total rating: {sum(new.values())} (was {sum(old.values())})",
        f"  Readers who gained: {sum(change > 0 for change in changes)}",
        f"  Readers who lost: {sum(change < 0 for change in changes)}",
    ], comparison


ballot_file = Path("ballots.csv")
ballot_file.write_text(make_ballots())
check(ballot_file, books=35, min_size=5, max_size=10)  # There are seats to spare.
check(ballot_file, books=12, min_size=5, max_size=10)  # Seats are short.
check(ballot_file, books=9, min_size=40, max_size=45)  # The minimum is hard to reach.
