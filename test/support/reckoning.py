"""The scripts' own account of a month, and of how good a seating is.

It calls the old module, and none of the program's code. A seating has each member's book, in
sign-up order, or None if they're left out.
"""
import sys
from dataclasses import dataclass
from itertools import product
from operator import add, sub
from pathlib import Path

sys.path.insert(0, str(Path(__file__).resolve().parents[2] / "legacy"))
import reading_circles

LEFT_OUT = -1  # Being left out is worse than any rating.


@dataclass
class Month:
    titles: list
    names: list
    ratings: list  # A row for each member, with None for a book that's ruled out.
    missed: list  # Each member's missed months.
    left_out_last_month: set
    old_seats: list


def month_of(club):
    titles, ballots = reading_circles.read_ballots(club.ballots)
    past = club.past or []
    names = [name for name, _ in ballots]
    ratings = ratings_after(past, titles, ballots)
    left_out = [set(lists.get("Left out", [])) for lists in past]
    return Month(
        titles=titles,
        names=names,
        ratings=ratings,
        missed=[sum(name in some for some in left_out[-6:]) for name in names],
        left_out_last_month=left_out[-1] if left_out else set(),
        old_seats=old_seating(club, len(titles), ratings),
    )


def ratings_after(past, titles, ballots):
    """A blank counts as `no` for a book that the member has read."""
    have_read = {(name, label) for lists in past for label in lists for name in lists[label]}
    return [
        [
            None if rating == 0 and (name, f"Reading {title}") in have_read else rating
            for title, rating in zip(titles, row)
        ]
        for name, row in ballots
    ]


def old_seating(club, title_count, ratings):
    picked = reading_circles.pick_titles(title_count, ratings, club.books)
    circles = reading_circles.fill_circles(picked, ratings, club.min_size, club.max_size)
    books = {reader: book for book in circles for reader in circles[book]}
    return [books.get(reader) for reader in range(len(ratings))]


def worth(row, book):
    return LEFT_OUT if book is None else row[book]


def worths(month, seats):
    return [worth(row, book) for row, book in zip(month.ratings, seats)]


def totals(month, seats):
    """The members placed, the missed months made up and the total rating."""
    placed = [(reader, book) for reader, book in enumerate(seats) if book is not None]
    made_up = sum(month.missed[reader] for reader, _ in placed)
    return len(placed), made_up, sum(month.ratings[reader][book] for reader, book in placed)


def merit(row, missed, book, old_worth):
    """One member's share of the members placed, the months made up, the total rating and those who
    didn't lose."""
    now = worth(row, book)
    placed = int(book is not None)
    return placed, placed * missed, max(now, 0), int(now >= old_worth)


def can_reseat_for_better(month, seats, min_size, max_size):
    """Whether any other seating for the same books is better.

    If one is, so is some cycle of moves. This looks for such a cycle, and compares merits as
    tuples, so it needs none of the flow's prices.
    """
    books = sorted(set(seats) - {None})
    places = [*books, None]  # None is where those who are left out sit.
    nothing = (0, 0, 0, 0)
    gains = {}

    def offer(start, end, gain):
        gains[start, end] = max(gain, gains.get((start, end), gain))

    old_worths = worths(month, month.old_seats)
    for row, months, seat, old_worth in zip(month.ratings, month.missed, seats, old_worths):
        now = merit(row, months, seat, old_worth)
        for place in places:
            if place is None or row[place] is not None:
                offer(seat, place, tuple(map(sub, merit(row, months, place, old_worth), now)))

    # A chain of moves may end where there's room, and start where a reader can be spared.
    for place in places:
        if place is None or seats.count(place) < max_size:
            offer(place, "slack", nothing)
        if place is None or seats.count(place) > min_size:
            offer("slack", place, nothing)

    nodes = [*places, "slack"]
    for via, start, end in product(nodes, repeat=3):
        if (start, via) in gains and (via, end) in gains:
            offer(start, end, tuple(map(add, gains[start, via], gains[via, end])))
    return any(gains.get((node, node), nothing) > nothing for node in nodes)
