"""Audits the sheets that the built program prints.

The audit knows only the made-up details and the printed text, so it also covers the cutting up of
the file and the printing, which the proofs don't. It takes the meetings from the family slips,
checks them against the rules, and then works out what every other line has to say.
"""
import itertools
import re
from collections import Counter, namedtuple
from fractions import Fraction

from .diaries import Diaries
from .school import spans_text
from .sheets import print_sheets, read_slip, split_sheets, table_rows

Report = namedtuple("Report", "meetings reasons waits arrival_limits")

SLIP_COLUMNS = ["Time", "Room", "Teacher", "Child", "Interpreter", "Then"]
DOOR_COLUMNS = ["Time", "Child", "Family", "Interpreter"]
INTERPRETER_COLUMNS = ["Time", "Room", "Teacher", "Family", "Child", "Language", "Then"]

HELD_BACK = "an arrival once a separate household has left"


def read_sheets(school, printed, has_changes=False):
    """Returns each sheet's body by its heading. Everyone has one, in the order of the file."""
    sheets = split_sheets(printed)
    assert [sheet.heading for sheet in sheets] == [
        "Summary",
        "Requests that need another day",
        *(["Changes"] if has_changes else []),
        *(f"Family slip: {name}" for name in school.families),
        *(f"Door list: {name}, {teacher.room}" for name, teacher in school.teachers.items()),
        *(f"Interpreter schedule: {name}" for name in school.interpreters),
    ]
    assert all(title == "Test" and set(rule) == {"="} for title, _, rule in (sheet.top for sheet in sheets))
    return {sheet.heading: sheet.body for sheet in sheets}


def check_table(school, lines, columns, diary):
    """The table has these meetings in order, and nothing else. An empty column is left out."""
    rows = []
    for m, following in itertools.zip_longest(diary, diary[1:]):
        walk = school.walk(m.room, following.room) if following else 0
        rows.append({
            "Time": spans_text([(m.start, m.end)]),
            "Room": m.room,
            "Teacher": m.teacher,
            "Family": m.family,
            "Child": m.child,
            "Interpreter": m.interpreter,
            "Language": school.families[m.family].language,
            "Then": f"{walk} min walk" if walk else "",
        })
    shown = [column for column in columns if any(row[column] for row in rows)]
    assert table_rows(lines) == [{column: row[column] for column in shown} for row in rows], lines
    assert rows or lines == ["No meetings are booked."], lines


def check_unmet_list(diaries, lines, unmet):
    """Returns the reasons."""
    rows = table_rows(lines)
    assert rows or lines == ["None."], lines
    assert Counter((row["Family"], row["Child"], row["Teacher"]) for row in rows) == Counter(unmet)
    for row in rows:
        assert row["Interpreter for"] == (diaries.school.families[row["Family"]].language or ""), row
        assert row["Why"] == diaries.reason(row["Family"], row["Child"], row["Teacher"]), row
    return [row["Why"] for row in rows]


def check_arrival(diaries, name, arrival):
    """Steps back from the first meeting a minute at a time, and returns what stopped it."""
    school, visit = diaries.school, diaries[name]
    if school.arrive_early is None or not visit:
        assert arrival is None, name
        return "no arrival time"

    def limit_at(minute):
        if minute < visit[0].start - school.arrive_early:
            return "an arrival as early as was asked"
        if minute < school.opens:
            return "an arrival at the opening"
        if not any(a <= minute < b for a, b in school.families[name].free):
            return "an arrival as the family becomes free"
        theirs = [m for other in diaries.apart[name] for m in diaries[other]]
        if any(m.start <= minute < m.end + school.separation for m in theirs):
            return HELD_BACK

    expected = visit[0].start
    while not (limit := limit_at(expected - 1)):
        expected -= 1
    assert arrival == expected, (name, arrival, expected)
    return limit


def check_summary(school, lines, booked, asked, waits):
    assert lines[:2] == [
        f"Requests booked: {booked} of {asked}",
        f"Families coming: {len(waits)} of {len(school.families)}",
    ], lines
    if not any(waits.values()):
        assert lines[2:] == [], lines
        return
    average_line, longest_line = lines[2:]
    average = re.fullmatch(r"Average wait, with walking: (\d+\.\d) min", average_line)[1]
    assert abs(Fraction(average) - Fraction(sum(waits.values()), len(waits))) <= Fraction(1, 20), lines
    longest, family = re.fullmatch(r"Longest wait, with walking: (\d+) min \((.*)\)", longest_line).groups()
    assert int(longest) == waits[family] == max(waits.values()), lines


def audit(school, printed, kept=None):
    """`kept` has the meetings that a run with --keep had to keep."""
    sheets = read_sheets(school, printed, has_changes=kept is not None)
    kept = set(kept or [])
    slips = {name: read_slip(name, sheets[f"Family slip: {name}"]) for name in school.families}
    meetings = [m for slip in slips.values() for m in slip.meetings]
    unmet = [request for slip in slips.values() for request in slip.unmet]
    asked = [(name, *request) for name, f in school.families.items() for request in f.requests]
    assert Counter([(m.family, m.child, m.teacher) for m in meetings] + unmet) == Counter(asked)

    assert kept <= set(meetings), kept - set(meetings)

    diaries = Diaries(school, meetings)
    diaries.check_rules(meetings)
    reasons = check_unmet_list(diaries, sheets["Requests that need another day"], unmet)
    for family, child, teacher in unmet:
        if not diaries[family]:
            diaries.check_nobody_could_give_way(family, child, teacher, kept)

    waits = {}
    for name in school.families:
        check_table(school, slips[name].table, SLIP_COLUMNS, diaries[name])
        if diaries[name]:
            waits[name] = sum(b.start - a.end for a, b in zip(diaries[name], diaries[name][1:]))
    for name, teacher in school.teachers.items():
        check_table(school, sheets[f"Door list: {name}, {teacher.room}"], DOOR_COLUMNS, diaries[name])
    for name in school.interpreters:
        check_table(school, sheets[f"Interpreter schedule: {name}"], INTERPRETER_COLUMNS, diaries[name])
    check_summary(school, sheets["Summary"], len(meetings), len(asked), waits)
    arrival_limits = [check_arrival(diaries, name, slip.arrival) for name, slip in slips.items()]
    return Report(meetings, reasons, list(waits.values()), arrival_limits)


def check_no_worse_than_draft(report, file, *options):
    """By families coming, then meetings, and then the longest wait. The draft's are read from its summary."""
    summary = print_sheets(file, *options, "--rounds", "0", "--only", "summary")
    booked, coming, *longest = map(int, re.findall(r"^(?:Requests|Families|Longest).*?: (\d+)", summary, re.M))
    standing = len(report.waits), len(report.meetings), -max(report.waits, default=0)
    assert standing >= (coming, booked, -max(longest, default=0)), (standing, summary)
