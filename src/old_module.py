"""The Python side of old_module.stet."""
import reading_circles
from stet import BadBallots, Ballots, Member


def read_ballots(text):
    try:
        titles, ballots = reading_circles.read_ballots(text)
    except reading_circles.BallotError as error:
        raise BadBallots(str(error)) from error
    return Ballots(titles, [Member(name, ratings) for name, ratings in ballots])
