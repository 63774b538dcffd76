"""Reads the report that the program prints."""
from dataclasses import dataclass


@dataclass
class Report:
    circles: list  # Each is a title and its readers' names.
    left_out: list  # Each is a heading, without its count, and the names under it.
    figures: list  # The closing lines, with their heading.


def parse_report(text):
    *sections, closing = text.split("\n\n")
    report = Report(circles=[], left_out=[], figures=closing.splitlines())
    for section in sections:
        heading, *names = section.split("\n  ")
        label, count = heading.rsplit(" ", 1)
        assert count == f"({len(names)})", heading
        if label.startswith("Reading "):
            report.circles.append((label.removeprefix("Reading "), names))
        else:
            report.left_out.append((label, names))
    return report
