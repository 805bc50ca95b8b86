"""Audits the sheets that the built program prints.

The audit knows only the made-up details and the printed text, so it also covers the cutting up of
the file and the printing, which the proofs don't. It takes the meetings from the family slips,
checks them against the rules, and then works out what every other line has to say.
"""
import bisect
import itertools
import os
import re
import subprocess
from collections import Counter, defaultdict, namedtuple
from fractions import Fraction

from .school import spans_text

Meeting = namedtuple("Meeting", "start end room teacher family child interpreter")
Report = namedtuple("Report", "meetings reasons waits arrival_limits")

SLIP_COLUMNS = ["Time", "Room", "Teacher", "Child", "Interpreter", "Then"]
DOOR_COLUMNS = ["Time", "Child", "Family", "Interpreter"]
INTERPRETER_COLUMNS = ["Time", "Room", "Teacher", "Family", "Child", "Language", "Then"]

NO_COMMON_TIME = "the teacher and the family have no time in common"
NO_SPEAKER = "no interpreter speaks the language"
INTERPRETERS_AWAY = "no interpreter is there when both can meet"
TEACHER_FULL = "the teacher is booked whenever the family can come"
FAMILY_BUSY = "the teacher's gaps clash with the family's other meetings"
INTERPRETERS_BUSY = "the interpreters are booked or away whenever both can meet"
KEPT_APART = "the only gaps would break a request to attend separately"

HELD_BACK = "an arrival once a separate household has left"


def table_rows(lines):
    """Cuts each line where the headings begin."""
    columns = [(match.group(), match.start()) for match in re.finditer(r"\S+( \S+)*", lines[0])]
    ends = [start for _, start in columns[1:]] + [None]
    return [
        {name: line[start:end].strip() for (name, start), end in zip(columns, ends)}
        for line in lines[1:]
    ]


def read_sheets(school, printed, has_changes=False):
    """Returns each sheet's lines by its heading. Everyone has one, in the order of the file."""
    sheets = [sheet.splitlines() for sheet in printed.split("\f")]
    assert [heading for _, heading, *_ in sheets] == [
        "Summary",
        "Requests that need another day",
        *(["Changes"] if has_changes else []),
        *(f"Family slip: {name}" for name in school.families),
        *(f"Door list: {name}, {teacher.room}" for name, teacher in school.teachers.items()),
        *(f"Interpreter schedule: {name}" for name in school.interpreters),
    ]
    assert all(title == "Test" and set(rule) == {"="} for title, _, rule, *_ in sheets)
    return {heading: body for _, heading, _, *body in sheets}


def read_arrival(lines):
    """Takes the slip's arrival time, if it has one, out of `lines`."""
    if match := re.fullmatch(r"Please arrive at (\d\d):([0-5]\d)\.", lines[0]):
        lines.pop(0)
        return int(match[1]) * 60 + int(match[2])


def read_slip(family, lines):
    """Returns its meetings and its unmet requests, and leaves just the table in `lines`."""
    meetings, unmet = [], []
    while match := re.fullmatch(r"Needs another day: (.*), for (.*)", lines[-1]):
        unmet.append((family, match[2], match[1]))
        lines.pop()
    for row in table_rows(lines):
        start, end = (int(t[:2]) * 60 + int(t[3:]) for t in row["Time"].split("-"))
        people = row["Teacher"], family, row["Child"], row.get("Interpreter", "")
        meetings.append(Meeting(start, end, row["Room"], *people))
    return meetings, unmet


def is_free(person, meeting):
    return all(any(a <= minute < b for a, b in person.free) for minute in range(meeting.start, meeting.end))


class Bookings:
    """Everyone's diary, by name. No two people in a made-up school have the same name."""

    def __init__(self, school, meetings):
        self.school, self.diaries, self.apart = school, defaultdict(list), defaultdict(list)
        for m in meetings:
            self.write_in(m)
        for name, family in school.families.items():
            for other in family.apart_from:
                self.apart[name].append(other)
                self.apart[other].append(name)

    def write_in(self, m):
        for name in filter(None, [m.teacher, m.family, m.interpreter]):
            bisect.insort(self.diaries[name], m)

    def strike_out(self, m):
        for name in filter(None, [m.teacher, m.family, m.interpreter]):
            self.diaries[name].remove(m)

    def can_be_at_both(self, a, b):
        first, second = sorted([a, b])
        return first.end + self.school.walk(first.room, second.room) <= second.start

    def has_time(self, name, meeting):
        return all(self.can_be_at_both(meeting, other) for other in self.diaries[name])

    def is_kept_apart(self, family, visit):
        def leaves_before(first, second):
            return all(a.end + self.school.separation <= b.start for a in first for b in second)

        others = [self.diaries[other] for other in self.apart[family]]
        return all(leaves_before(visit, theirs) or leaves_before(theirs, visit) for theirs in others)

    def check_rules(self, meetings):
        school = self.school
        for m in meetings:
            teacher, family = school.teachers[m.teacher], school.families[m.family]
            assert (m.room, m.end - m.start) == (teacher.room, teacher.minutes), m
            assert m.start in range(school.opens, school.closes, school.step) and m.end <= school.closes, m
            assert is_free(teacher, m) and is_free(family, m), m
            assert bool(m.interpreter) == bool(family.language), m
            if m.interpreter:
                interpreter = school.interpreters[m.interpreter]
                assert family.language in interpreter.speaks and is_free(interpreter, m), m
        for diary in self.diaries.values():
            for a, b in itertools.combinations(diary, 2):
                assert self.can_be_at_both(a, b), (a, b)
        for name in school.families:
            assert self.is_kept_apart(name, self.diaries[name]), name

    def reason(self, family_name, child, teacher_name):
        """The first thing that leaves the request no start, or None if it would fit."""
        school = self.school
        family, teacher = school.families[family_name], school.teachers[teacher_name]
        speakers = {name: i for name, i in school.interpreters.items() if family.language in i.speaks}

        def speakers_at(slot):
            return [name for name, interpreter in speakers.items() if is_free(interpreter, slot)]

        slots = [
            Meeting(start, start + teacher.minutes, teacher.room, teacher_name, family_name, child, "")
            for start in range(school.opens, school.closes - teacher.minutes + 1, school.step)
        ]
        if not (slots := [slot for slot in slots if is_free(teacher, slot) and is_free(family, slot)]):
            return NO_COMMON_TIME
        if family.language and not any(map(speakers_at, slots)):
            return INTERPRETERS_AWAY if speakers else NO_SPEAKER
        if not (slots := [slot for slot in slots if self.has_time(teacher_name, slot)]):
            return TEACHER_FULL
        if not (slots := [slot for slot in slots if self.has_time(family_name, slot)]):
            return FAMILY_BUSY
        if family.language:
            if not any(map(speakers_at, slots)):
                return INTERPRETERS_AWAY
            if not (slots := [s for s in slots if any(self.has_time(name, s) for name in speakers_at(s))]):
                return INTERPRETERS_BUSY
        if not any(self.is_kept_apart(family_name, self.diaries[family_name] + [slot]) for slot in slots):
            return KEPT_APART
        return None

    def rivals(self, family_name, teacher_name):
        """The families that have the teacher or a suitable interpreter, or are kept apart."""
        language = self.school.families[family_name].language
        staff = [teacher_name] + [name for name, i in self.school.interpreters.items() if language in i.speaks]
        return {m.family for name in staff for m in self.diaries[name]}.union(self.apart[family_name])

    def check_nobody_could_give_way(self, family_name, child, teacher_name, kept):
        for giver in self.rivals(family_name, teacher_name):
            visit = self.diaries[giver]
            for retained in visit:
                given_up = [m for m in visit if m != retained and m not in kept]
                for m in given_up:
                    self.strike_out(m)
                assert self.reason(family_name, child, teacher_name), (family_name, retained)
                for m in given_up:
                    self.write_in(m)


def check_table(school, lines, columns, diary):
    """The table has these meetings in order, and nothing else. An empty column is left out."""
    rows = []
    for m, following in itertools.zip_longest(diary, diary[1:]):
        walk = school.walk(m.room, following.room) if following else 0
        rows.append({
            "Time": spans_text([(m.start, m.end)]),
            "Room": m.room,
            "Teacher": m.teacher,
            "Family": m.family,
            "Child": m.child,
            "Interpreter": m.interpreter,
            "Language": school.families[m.family].language,
            "Then": f"{walk} min walk" if walk else "",
        })
    shown = [column for column in columns if any(row[column] for row in rows)]
    assert table_rows(lines) == [{column: row[column] for column in shown} for row in rows], lines
    assert rows or lines == ["No meetings are booked."], lines


def check_unmet_list(bookings, lines, unmet):
    """Returns the reasons."""
    rows = table_rows(lines)
    assert rows or lines == ["None."], lines
    assert Counter((row["Family"], row["Child"], row["Teacher"]) for row in rows) == Counter(unmet)
    for row in rows:
        assert row["Interpreter for"] == (bookings.school.families[row["Family"]].language or ""), row
        assert row["Why"] == bookings.reason(row["Family"], row["Child"], row["Teacher"]), row
    return [row["Why"] for row in rows]


def check_arrival(bookings, name, arrival):
    """Steps back from the first meeting a minute at a time, and returns what stopped it."""
    school, visit = bookings.school, bookings.diaries[name]
    if school.arrive_early is None or not visit:
        assert arrival is None, name
        return "no arrival time"

    def limit_at(minute):
        if minute < visit[0].start - school.arrive_early:
            return "an arrival as early as was asked"
        if minute < school.opens:
            return "an arrival at the opening"
        if not any(a <= minute < b for a, b in school.families[name].free):
            return "an arrival as the family becomes free"
        theirs = [m for other in bookings.apart[name] for m in bookings.diaries[other]]
        if any(m.start <= minute < m.end + school.separation for m in theirs):
            return HELD_BACK

    expected = visit[0].start
    while not (limit := limit_at(expected - 1)):
        expected -= 1
    assert arrival == expected, (name, arrival, expected)
    return limit


def check_summary(school, lines, booked, asked, waits):
    assert lines[:2] == [
        f"Requests booked: {booked} of {asked}",
        f"Families coming: {len(waits)} of {len(school.families)}",
    ], lines
    if not any(waits.values()):
        assert lines[2:] == [], lines
        return
    average_line, longest_line = lines[2:]
    average = re.fullmatch(r"Average wait, with walking: (\d+\.\d) min", average_line)[1]
    assert abs(Fraction(average) - Fraction(sum(waits.values()), len(waits))) <= Fraction(1, 20), lines
    longest, family = re.fullmatch(r"Longest wait, with walking: (\d+) min \((.*)\)", longest_line).groups()
    assert int(longest) == waits[family] == max(waits.values()), lines


def audit(school, printed, kept=None):
    """`kept` has the meetings that a run with --keep had to keep."""
    sheets = read_sheets(school, printed, has_changes=kept is not None)
    kept = set(kept or [])
    meetings, unmet, arrivals = [], [], {}
    for name in school.families:
        arrivals[name] = read_arrival(sheets[f"Family slip: {name}"])
        on_slip, left_over = read_slip(name, sheets[f"Family slip: {name}"])
        meetings += on_slip
        unmet += left_over
    asked = [(name, *request) for name, f in school.families.items() for request in f.requests]
    assert Counter([(m.family, m.child, m.teacher) for m in meetings] + unmet) == Counter(asked)

    assert kept <= set(meetings), kept - set(meetings)

    bookings = Bookings(school, meetings)
    bookings.check_rules(meetings)
    reasons = check_unmet_list(bookings, sheets["Requests that need another day"], unmet)
    for family, child, teacher in unmet:
        if not bookings.diaries[family]:
            bookings.check_nobody_could_give_way(family, child, teacher, kept)

    diaries, waits = bookings.diaries, {}
    for name in school.families:
        check_table(school, sheets[f"Family slip: {name}"], SLIP_COLUMNS, diaries[name])
        if diaries[name]:
            waits[name] = sum(b.start - a.end for a, b in zip(diaries[name], diaries[name][1:]))
    for name, teacher in school.teachers.items():
        check_table(school, sheets[f"Door list: {name}, {teacher.room}"], DOOR_COLUMNS, diaries[name])
    for name in school.interpreters:
        check_table(school, sheets[f"Interpreter schedule: {name}"], INTERPRETER_COLUMNS, diaries[name])
    check_summary(school, sheets["Summary"], len(meetings), len(asked), waits)
    arrival_limits = [check_arrival(bookings, name, arrival) for name, arrival in arrivals.items()]
    return Report(meetings, reasons, list(waits.values()), arrival_limits)


def print_sheets(file, *options):
    return subprocess.check_output([os.environ["PROGRAM"], "-", "--pages", *options], input=file, encoding="utf-8")


def check_no_worse_than_draft(report, file, *options):
    """By families coming, then meetings, and then the longest wait. The draft's are read from its summary."""
    summary = print_sheets(file, *options, "--rounds", "0", "--only", "summary")
    booked, coming, *longest = map(int, re.findall(r"^(?:Requests|Families|Longest).*?: (\d+)", summary, re.M))
    standing = len(report.waits), len(report.meetings), -max(report.waits, default=0)
    assert standing >= (coming, booked, -max(longest, default=0)), (standing, summary)
