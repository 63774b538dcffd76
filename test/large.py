#!/usr/bin/env python3
"""Runs the built program on a large community, and checks the rules in the text that it prints."""
import os
import random
import subprocess
import sys
from itertools import product
from operator import add, sub
from pathlib import Path

sys.dont_write_bytecode = True
sys.path.insert(0, str(Path(__file__).resolve().parent.parent / "legacy"))
import reading_circles

LEFT_OUT = -1  # Being left out is worse than any rating.


def make_ballots(member_count, title_count):
    """Each member has a favorite genre, and over half of them share one."""
    rng = random.Random(1)
    marks = ["love", "like", "maybe", "", "no"]
    rows = [["member"] + [f"Title {title}" for title in range(title_count)]]
    for member in range(member_count):
        [genre] = rng.choices(range(5), [12, 4, 2, 1, 1])
        row = [f"Member {member}"]
        for title in range(title_count):
            row += rng.choices(marks, [2, 4, 3, 2, 1] if title % 5 == genre else [1, 3, 9, 30, 80])
        rows.append(row)
    return "".join(",".join(row) + "\n" for row in rows)


def make_past(member_count, title_count, month_count):
    """Each month has the names under each heading. Some members miss far more than others."""
    rng = random.Random(2)
    months = []
    for _ in range(month_count):
        headings = [f"Reading Title {title}" for title in rng.sample(range(title_count * 20), 8)]
        lists = {heading: [] for heading in [*headings, "Left out"]}
        for member in range(member_count):
            is_left_out = rng.random() < member % 7 / 6
            lists["Left out" if is_left_out else rng.choice(headings)].append(f"Member {member}")
        months.append({heading: names for heading, names in lists.items() if names})
    return months


def past_text(months):
    lines = []
    for lists in months:
        for heading, names in lists.items():
            lines += [f"{heading} ({len(names)})", *(f"  {name}" for name in names), ""]
        lines += ["Against the old result", "  Members placed: 0 of 0 (was 0)"]
        lines += ["  Total rating: 0 (was 0)", "  Readers who gained: 0", "  Readers who lost: 0"]
    return "".join(line + "\n" for line in lines)


def merit(row, missed, book, old_worth):
    """One member's share of the members placed, the months made up, the total rating and those who
    didn't lose."""
    worth = LEFT_OUT if book is None else row[book]
    placed = int(book is not None)
    return placed, placed * missed, max(worth, 0), int(worth >= old_worth)


def can_reseat_for_better(ratings, missed, seats, old_worths, min_size, max_size):
    """Whether any other seating for the same books is better.

    If one is, so is some cycle of moves. This looks for such a cycle, and compares merits as
    tuples, so it needs none of the flow's prices.
    """
    books = sorted(set(seats) - {None})
    places = [*books, None]  # None is where those who are left out sit.
    nothing = (0, 0, 0, 0)
    gains = {}

    def offer(start, end, gain):
        gains[start, end] = max(gain, gains.get((start, end), gain))

    for row, months, seat, old_worth in zip(ratings, missed, seats, old_worths):
        now = merit(row, months, seat, old_worth)
        for place in places:
            if place is None or row[place] is not None:
                offer(seat, place, tuple(map(sub, merit(row, months, place, old_worth), now)))

    # A chain of moves may end where there's room, and start where a reader can be spared.
    for place in places:
        if place is None or seats.count(place) < max_size:
            offer(place, "slack", nothing)
        if place is None or seats.count(place) > min_size:
            offer("slack", place, nothing)

    nodes = [*places, "slack"]
    for via, start, end in product(nodes, repeat=3):
        if (start, via) in gains and (via, end) in gains:
            offer(start, end, tuple(map(add, gains[start, via], gains[via, end])))
    return any(gains.get((node, node), nothing) > nothing for node in nodes)


def use_one_core():
    os.sched_setaffinity(0, [min(os.sched_getaffinity(0))])


def command_for(path, books, min_size, max_size, past=None, include=None):
    options = [f"--books={books}", f"--min={min_size}", f"--max={max_size}"]
    if past is not None:
        Path("past.txt").write_text(past_text(past))
        options.append("--past=past.txt")
    if include is not None:
        options.append(f"--include={include}")
    return [os.environ["PROGRAM"], path, *options]


def check(path, books, min_size, max_size, timeout=None, past=None, include=None):
    titles, ballots = reading_circles.read_ballots(path.read_text())
    names, ratings = zip(*ballots)
    months = past or []
    have_read = {(name, label) for lists in months for label in lists for name in lists[label]}
    for name, row in ballots:
        for book, title in enumerate(titles):
            if row[book] == 0 and (name, f"Reading {title}") in have_read:
                row[book] = None

    left_out = [set(lists.get("Left out", [])) for lists in months]
    missed = {name: sum(name in some for some in left_out[-6:]) for name in names}

    picked = reading_circles.pick_titles(len(titles), ratings, books)
    circles = reading_circles.fill_circles(picked, ratings, min_size, max_size)
    old = {names[reader]: ratings[reader][book] for book in circles for reader in circles[book]}

    command = command_for(path, books, min_size, max_size, past, include)
    output = subprocess.check_output(command, text=True, timeout=timeout)
    if hasattr(os, "sched_setaffinity"):
        assert subprocess.check_output(command, text=True, preexec_fn=use_one_core) == output

    *sections, comparison = output.split("\n\n")

    listed, chosen, new, seats = [], [], {}, {}
    for section in sections:
        heading, *readers = section.split("\n  ")
        listed += readers
        label = heading.removesuffix(f" ({len(readers)})")
        if label.startswith("Left out"):
            for name in readers:
                is_again = any(name in latest for latest in left_out[-1:])
                assert label == ("Left out again" if is_again else "Left out"), name
        else:
            book = titles.index(label.removeprefix("Reading "))
            chosen.append(book)
            assert min_size <= len(readers) <= max_size, heading
            new |= {name: ratings[names.index(name)][book] for name in readers}
            seats |= {name: book for name in readers}

    assert None not in new.values()
    assert sorted(listed) == sorted(names)
    assert len(set(chosen)) == len(chosen) <= books
    made_up, old_made_up = (sum(missed[name] for name in placed) for placed in (new, old))
    assert len(new) >= len(old)
    assert include is None or titles.index(include) in chosen
    if include is None or titles.index(include) in circles:
        assert (len(new), made_up, sum(new.values())) > (len(old), old_made_up, sum(old.values()))

    old_worths = [old.get(name, LEFT_OUT) for name in names]
    new_seats = [seats.get(name) for name in names]
    shares = [missed[name] for name in names]
    assert not can_reseat_for_better(ratings, shares, new_seats, old_worths, min_size, max_size)

    # The old result can be bettered with its own books, which shows that the search above works.
    old_books = {reader: book for book in circles for reader in circles[book]}
    old_seats = [old_books.get(reader) for reader in range(len(names))]
    assert can_reseat_for_better(ratings, shares, old_seats, old_worths, min_size, max_size)

    changes = [new.get(name, LEFT_OUT) - old.get(name, LEFT_OUT) for name in names]
    assert comparison.splitlines() == [
        "Against the old result",
        f"  Members placed: {len(new)} of {len(names)} (was {len(old)})",
        *([] if past is None else [f"  Missed months made up: {made_up} (was {old_made_up})"]),
        f"  Total rating: {sum(new.values())} (was {sum(old.values())})",
        f"  Readers who gained: {sum(change > 0 for change in changes)}",
        f"  Readers who lost: {sum(change < 0 for change in changes)}",
    ], comparison


def main():
    ballot_file = Path("ballots.csv")
    ballot_file.write_text(make_ballots(300, 50))
    check(ballot_file, books=35, min_size=5, max_size=10)  # There are seats to spare.
    check(ballot_file, books=12, min_size=5, max_size=10)  # Seats are short.
    check(ballot_file, books=9, min_size=40, max_size=45)  # The minimum is hard to reach.
    check(ballot_file, books=12, min_size=5, max_size=10, past=make_past(300, 50, 24))
    check(ballot_file, books=9, min_size=30, max_size=31, past=make_past(300, 50, 24))

    # These circles are huge, and the report is more than a pipe holds.
    ballot_file.write_text(make_ballots(6000, 5))
    check(ballot_file, books=3, min_size=500, max_size=1500)
    check(ballot_file, books=3, min_size=500, max_size=1500, past=make_past(6000, 5, 8))

    # This club gets every set of books tried, which may take only a few seconds. With seats this
    # short, hardly any set can be skipped.
    ballot_file.write_text(make_ballots(200, 12))
    check(ballot_file, books=12, min_size=1, max_size=10, timeout=10)

    # So may that club with ten years of reports.
    check(ballot_file, books=12, min_size=1, max_size=10, timeout=10, past=make_past(200, 12, 120))


if __name__ == "__main__":
    main()
