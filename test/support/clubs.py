"""The clubs that the scripts give to the program."""
import random
from dataclasses import dataclass, field


@dataclass
class Club:
    ballots: str = field(repr=False)
    books: int
    min_size: int
    max_size: int
    past: list | None = None  # As make_past returns it, or None to leave out --past.


def make_ballots(member_count, title_count):
    """Each member has a favorite genre, and over half of them share one."""
    rng = random.Random(1)
    marks = ["love", "like", "maybe", "", "no"]
    rows = [["member"] + [f"Title {title}" for title in range(title_count)]]
    for member in range(member_count):
        [genre] = rng.choices(range(5), [12, 4, 2, 1, 1])
        row = [f"Member {member}"]
        for title in range(title_count):
            row += rng.choices(marks, [2, 4, 3, 2, 1] if title % 5 == genre else [1, 3, 9, 30, 80])
        rows.append(row)
    return "".join(",".join(row) + "\n" for row in rows)


def make_past(member_count, title_count, month_count):
    """Each month has the names under each heading. Some members miss far more than others."""
    rng = random.Random(2)
    months = []
    for _ in range(month_count):
        headings = [f"Reading Title {title}" for title in rng.sample(range(title_count * 20), 8)]
        lists = {heading: [] for heading in [*headings, "Left out"]}
        for member in range(member_count):
            is_left_out = rng.random() < member % 7 / 6
            lists["Left out" if is_left_out else rng.choice(headings)].append(f"Member {member}")
        months.append({heading: names for heading, names in lists.items() if names})
    return months


def past_text(months):
    lines = []
    for lists in months:
        for heading, names in lists.items():
            lines += [f"{heading} ({len(names)})", *(f"  {name}" for name in names), ""]
        lines += ["Against the old result", "  Members placed: 0 of 0 (was 0)"]
        lines += ["  Total rating: 0 (was 0)", "  Readers who gained: 0", "  Readers who lost: 0"]
    return "".join(line + "\n" for line in lines)
