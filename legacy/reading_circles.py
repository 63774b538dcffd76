"""The community's old way to make reading circles."""
import csv
import io

# A rating of None means that the member has ruled the book out.
RATINGS = {"love": 3, "like": 2, "maybe": 1, "": 0, "no": None}


class BallotError(ValueError):
    pass


def read_ballots(text):
    """Returns the titles, and each member's name and ratings in sign-up order."""
    rows = _rows(text)
    if not rows:
        raise BallotError("the file is empty")

    line, cells = rows[0]
    heading, *titles = _trimmed(line, cells)
    if not titles:
        raise BallotError(f"line {line}: expected a heading, and then titles with commas between")
    # The heading "member" settles it, so that a book can still be called Love.
    if heading.lower() != "member" and all(title.lower() in RATINGS for title in titles):
        raise BallotError(
            f'line {line}: expected "member" and the titles, but this looks like a ballot'
        )
    if not all(titles):
        raise BallotError(f"line {line}: a title is blank")
    return titles, [_ballot(line, cells, titles) for line, cells in rows[1:]]


def _rows(text):
    """Returns the first line number and the cells of each row that isn't blank."""
    # Spreadsheets often begin the file with a byte-order mark.
    lines = io.StringIO(text.removeprefix("\ufeff"), newline="")
    reader = csv.reader(lines, skipinitialspace=True, strict=True)
    rows, start = [], 1
    try:
        for row in reader:
            rows.append((start, row))
            start = reader.line_num + 1
    except csv.Error as error:
        raise BallotError(f"line {start}: {error}") from error
    return [(line, cells) for line, cells in rows if any(cell.strip() for cell in cells)]


def _trimmed(line, cells):
    """Returns a row's cells without the spaces and line breaks around them."""
    if any(_spans_rows(cell, len(cells)) for cell in cells):
        raise BallotError(f"line {line}: a cell has a line break in it, so look for a stray quote")
    return [cell.strip() for cell in cells]


def _spans_rows(cell, row_size):
    if not _has_line_break(cell):
        return False
    # A line break at a cell's edge is harmless, unless the rest of the cell is a whole ballot.
    return _has_line_break(cell.strip()) or _is_ballot(cell, row_size)


def _has_line_break(text):
    return "\n" in text or "\r" in text


def _is_ballot(text, row_size):
    _, *marks = text.split(",")
    return 0 < len(marks) == row_size - 1 and all(mark.strip().lower() in RATINGS for mark in marks)


def _ballot(line, cells, titles):
    name, *marks = _trimmed(line, cells)
    if not name:
        raise BallotError(f"line {line}: the name is blank")
    if len(marks) != len(titles):
        raise BallotError(f"line {line}: expected {len(titles) + 1} cells, but found {len(cells)}")
    for mark in marks:
        if mark.lower() not in RATINGS:
            raise BallotError(f'line {line}: "{mark}" should be love, like, maybe, no or blank')
    return name, [RATINGS[mark.lower()] for mark in marks]


def pick_titles(title_count, ratings, count):
    """Returns the positions of the titles whose ratings add up to the most, best first."""
    votes = [sum(row[title] or 0 for row in ratings) for title in range(title_count)]
    return sorted(range(title_count), key=lambda title: -votes[title])[:count]


def fill_circles(picked, ratings, min_size, max_size):
    """Returns a dictionary from each title's position to its readers' positions.

    In sign-up order, each member joins their favorite of the circles that still have room. A circle
    that ends up too small is called off.
    """
    circles = {title: [] for title in picked}
    for member, row in enumerate(ratings):
        choices = [
            title for title in picked if row[title] is not None and len(circles[title]) < max_size
        ]
        if choices:
            circles[max(choices, key=lambda title: row[title])].append(member)
    return {title: readers for title, readers in circles.items() if len(readers) >= min_size}
