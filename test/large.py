#!/usr/bin/env python3
"""Runs the built program on a large community, and checks the rules in the text that it prints."""
import os
import random
import subprocess
import sys
from itertools import product
from operator import add, sub
from pathlib import Path

sys.dont_write_bytecode = True
sys.path.insert(0, str(Path(__file__).resolve().parent.parent / "legacy"))
import reading_circles

LEFT_OUT = -1  # Being left out is worse than any rating.


def make_ballots(member_count, title_count):
    """Each member has a favorite genre, and over half of them share one."""
    rng = random.Random(1)
    marks = ["love", "like", "maybe", "", "no"]
    rows = [["member"] + [f"Title {title}" for title in range(title_count)]]
    for member in range(member_count):
        [genre] = rng.choices(range(5), [12, 4, 2, 1, 1])
        row = [f"Member {member}"]
        for title in range(title_count):
            row += rng.choices(marks, [2, 4, 3, 2, 1] if title % 5 == genre else [1, 3, 9, 30, 80])
        rows.append(row)
    return "".join(",".join(row) + "\n" for row in rows)


def merit(row, book, old_worth):
    """One member's share of the members placed, the total rating and those who didn't lose."""
    worth = LEFT_OUT if book is None else row[book]
    return int(book is not None), max(worth, 0), int(worth >= old_worth)


def can_reseat_for_better(ratings, seats, old_worths, min_size, max_size):
    """Whether any other seating for the same books is better.

    If one is, so is some cycle of moves. This looks for such a cycle, and compares merits as
    tuples, so it needs none of the flow's prices.
    """
    books = sorted(set(seats) - {None})
    places = [*books, None]  # None is where those who are left out sit.
    nothing = (0, 0, 0)
    gains = {}

    def offer(start, end, gain):
        gains[start, end] = max(gain, gains.get((start, end), gain))

    for row, seat, old_worth in zip(ratings, seats, old_worths):
        now = merit(row, seat, old_worth)
        for place in places:
            if place is None or row[place] is not None:
                offer(seat, place, tuple(map(sub, merit(row, place, old_worth), now)))

    # A chain of moves may end where there's room, and start where a reader can be spared.
    for place in places:
        if place is None or seats.count(place) < max_size:
            offer(place, "slack", nothing)
        if place is None or seats.count(place) > min_size:
            offer("slack", place, nothing)

    nodes = [*places, "slack"]
    for via, start, end in product(nodes, repeat=3):
        if (start, via) in gains and (via, end) in gains:
            offer(start, end, tuple(map(add, gains[start, via], gains[via, end])))
    return any(gains.get((node, node), nothing) > nothing for node in nodes)


def use_one_core():
    os.sched_setaffinity(0, [min(os.sched_getaffinity(0))])


def check(path, books, min_size, max_size, timeout=None):
    titles, ballots = reading_circles.read_ballots(path.read_text())
    names, ratings = zip(*ballots)
    picked = reading_circles.pick_titles(len(titles), ratings, books)
    circles = reading_circles.fill_circles(picked, ratings, min_size, max_size)
    old = {names[reader]: ratings[reader][book] for book in circles for reader in circles[book]}

    options = [f"--books={books}", f"--min={min_size}", f"--max={max_size}"]
    command = [os.environ["PROGRAM"], path, *options]
    output = subprocess.check_output(command, text=True, timeout=timeout)
    if hasattr(os, "sched_setaffinity"):
        assert subprocess.check_output(command, text=True, preexec_fn=use_one_core) == output

    *sections, comparison = output.split("\n\n")

    listed, chosen, new, seats = [], [], {}, {}
    for section in sections:
        heading, *readers = section.split("\n  ")
        listed += readers
        label = heading.removesuffix(f" ({len(readers)})")
        if label != "Left out":
            book = titles.index(label.removeprefix("Reading "))
            chosen.append(book)
            assert min_size <= len(readers) <= max_size, heading
            new |= {name: ratings[names.index(name)][book] for name in readers}
            seats |= {name: book for name in readers}

    assert None not in new.values()
    assert sorted(listed) == sorted(names)
    assert len(set(chosen)) == len(chosen) <= books
    assert (len(new), sum(new.values())) > (len(old), sum(old.values()))

    old_worths = [old.get(name, LEFT_OUT) for name in names]
    new_seats = [seats.get(name) for name in names]
    assert not can_reseat_for_better(ratings, new_seats, old_worths, min_size, max_size)

    # The old result can be bettered with its own books, which shows that the search above works.
    old_books = {reader: book for book in circles for reader in circles[book]}
    old_seats = [old_books.get(reader) for reader in range(len(names))]
    assert can_reseat_for_better(ratings, old_seats, old_worths, min_size, max_size)

    changes = [new.get(name, LEFT_OUT) - old.get(name, LEFT_OUT) for name in names]
    assert comparison.splitlines() == [
        "Against the old result",
        f"  Members placed: {len(new)} of {len(names)} (was {len(old)})",
        f"  Total rating: {sum(new.values())} (was {sum(old.values())})",
        f"  Readers who gained: {sum(change > 0 for change in changes)}",
        f"  Readers who lost: {sum(change < 0 for change in changes)}",
    ], comparison


ballot_file = Path("ballots.csv")
ballot_file.write_text(make_ballots(300, 50))
check(ballot_file, books=35, min_size=5, max_size=10)  # There are seats to spare.
check(ballot_file, books=12, min_size=5, max_size=10)  # Seats are short.
check(ballot_file, books=9, min_size=40, max_size=45)  # The minimum is hard to reach.

# These circles are huge, and the report is more than a pipe holds.
ballot_file.write_text(make_ballots(6000, 5))
check(ballot_file, books=3, min_size=500, max_size=1500)

# The largest club that gets every set of books tried, which may take only a few seconds. With seats
# this short, hardly any set can be skipped.
ballot_file.write_text(make_ballots(200, 12))
check(ballot_file, books=12, min_size=1, max_size=10, timeout=10)
