"""The Python side of old_module.stet."""
import reading_circles
from stet import BadBallots, Ballots, Member


def read_ballots(text):
    try:
        titles, ballots = reading_circles.read_ballots(text)
    except reading_circles.BallotError as error:
        raise BadBallots(str(error)) from error
    return Ballots(titles, [Member(name, ratings) for name, ratings in ballots])


def pick_and_fill(month):
    limits = month.limits
    ratings = [member.ratings for member in month.members]
    picked = reading_circles.pick_titles(len(month.titles), ratings, limits.max_books)
    circles = reading_circles.fill_circles(picked, ratings, limits.min_size, limits.max_size)
    return [(reader, book) for book, readers in circles.items() for reader in readers]
