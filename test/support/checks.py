"""Judges the program's reports by the scripts' own reckoning."""
from . import program
from .reckoning import can_reseat_for_better, month_of, totals, worths
from .report import parse_report


def check(club, include=None, timeout=None):
    """Runs the program on all cores, within the timeout, and on one. Then it judges the report."""
    text = program.run(club, include, timeout)
    if program.CAN_USE_ONE_CORE:
        assert program.run(club, include, on_one_core=True) == text

    month, report = month_of(club), parse_report(text)
    check_lists(report, month, club)
    seats = seating_in(report, month)
    check_against_old(seats, month, include)
    check_best_seating(seats, month, club)
    check_figures(report, seats, month, club)


def check_include(club, timeout=None):
    """Includes the first book that's picked anyway, and then the last that isn't."""
    usual = program.run(club)
    picked = [title for title, _ in parse_report(usual).circles]
    others = [title for title in month_of(club).titles if title not in picked]
    assert program.run(club, include=picked[0]) == usual
    check(club, include=others[-1], timeout=timeout)


def seating_in(report, month):
    books = {name: month.titles.index(title) for title, names in report.circles for name in names}
    return [books.get(name) for name in month.names]


def check_lists(report, month, club):
    listed = [name for _, names in report.circles + report.left_out for name in names]
    assert sorted(listed) == sorted(month.names)

    picked = [title for title, _ in report.circles]
    assert len(set(picked)) == len(picked) <= club.books
    for title, names in report.circles:
        assert club.min_size <= len(names) <= club.max_size, title
        book = month.titles.index(title)
        for name in names:
            assert month.ratings[month.names.index(name)][book] is not None, name

    for label, names in report.left_out:
        for name in names:
            is_again = name in month.left_out_last_month
            assert label == ("Left out again" if is_again else "Left out"), name


def check_against_old(seats, month, include):
    """Each of the scripts' clubs can beat its old result, unless that lacks the included book."""
    new, old = totals(month, seats), totals(month, month.old_seats)
    assert new[0] >= old[0]
    assert include is None or month.titles.index(include) in seats
    if include is None or month.titles.index(include) in month.old_seats:
        assert new > old


def check_best_seating(seats, month, club):
    assert not can_reseat_for_better(month, seats, club.min_size, club.max_size)

    # The old result can be bettered with its own books, which shows that the search above works.
    assert can_reseat_for_better(month, month.old_seats, club.min_size, club.max_size)


def check_figures(report, seats, month, club):
    placed, made_up, rating = totals(month, seats)
    old_placed, old_made_up, old_rating = totals(month, month.old_seats)
    changes = [new - old for new, old in zip(worths(month, seats), worths(month, month.old_seats))]
    made_up_line = f"  Missed months made up: {made_up} (was {old_made_up})"
    assert report.figures == [
        "Against the old result",
        f"  Members placed: {placed} of {len(month.names)} (was {old_placed})",
        *([] if club.past is None else [made_up_line]),
        f"  Total rating: {rating} (was {old_rating})",
        f"  Readers who gained: {sum(change > 0 for change in changes)}",
        f"  Readers who lost: {sum(change < 0 for change in changes)}",
    ], report.figures
