"""Runs the built program, and reads the sheets that it prints."""
import os
import re
import subprocess
from collections import namedtuple
from dataclasses import dataclass

from .school import Meeting

Slip = namedtuple("Slip", "arrival table meetings unmet")


def print_sheets(file, *options):
    return subprocess.check_output([os.environ["PROGRAM"], "-", "--pages", *options], input=file, encoding="utf-8")


@dataclass(frozen=True)
class Sheet:
    text: str

    @property
    def top(self):
        """Its first three lines: the evening's title, the heading and a rule."""
        return self.text.splitlines()[:3]

    @property
    def heading(self):
        return self.top[1]

    @property
    def body(self):
        return self.text.splitlines()[3:]

    @property
    def owner(self):
        """The name of whoever gets it, which is empty for the office's sheets."""
        return self.heading.partition(": ")[2].partition(", ")[0]


def split_sheets(printed):
    return [Sheet(text) for text in printed.split("\f")]


def table_rows(lines):
    """Cuts each line where the headings begin."""
    columns = [(match.group(), match.start()) for match in re.finditer(r"\S+( \S+)*", lines[0])]
    ends = [start for _, start in columns[1:]] + [None]
    return [
        {name: line[start:end].strip() for (name, start), end in zip(columns, ends)}
        for line in lines[1:]
    ]


def split_arrival(body):
    """Returns the arrival time, or None, and the other lines."""
    if match := re.fullmatch(r"Please arrive at (\d\d):([0-5]\d)\.", body[0]):
        return int(match[1]) * 60 + int(match[2]), body[1:]
    return None, body


def read_slip(family, body):
    arrival, table = split_arrival(body)
    meetings, unmet = [], []
    while match := re.fullmatch(r"Needs another day: (.*), for (.*)", table[-1]):
        unmet.append((family, match[2], match[1]))
        table = table[:-1]
    for row in table_rows(table):
        start, end = (int(t[:2]) * 60 + int(t[3:]) for t in row["Time"].split("-"))
        people = row["Teacher"], family, row["Child"], row.get("Interpreter", "")
        meetings.append(Meeting(start, end, row["Room"], *people))
    return Slip(arrival, table, meetings, unmet)
