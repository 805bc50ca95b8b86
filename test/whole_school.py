#!/usr/bin/env python3
"""Runs the built program on made-up schools, and audits the sheets that it prints.

The audit knows only the made-up details and the printed text, so it also covers the reading and
the printing, which the proofs don't.
"""
import itertools
import os
import random
import re
import subprocess
import time
from collections import Counter, defaultdict, namedtuple

OPENS, CLOSES, SEPARATION = 16 * 60, 20 * 60, 10
LANGUAGES = ["Arabic", "Polish", "Somali", "Urdu"]

Teacher = namedtuple("Teacher", "room minutes free")
Interpreter = namedtuple("Interpreter", "speaks free")
Family = namedtuple("Family", "language free apart_from requests")
Meeting = namedtuple("Meeting", "start end teacher family child interpreter")


def clock(minute):
    return f"{minute // 60:02}:{minute % 60:02}"


def walk(a, b):
    """A room's name begins with its wing."""
    return 0 if a == b else 1 if a[0] == b[0] else 4


class School:
    def __init__(self, families, teachers, interpreters, subjects=(1, 3)):
        rng = random.Random(1)
        all_evening = [(OPENS, CLOSES)]
        self.teachers, self.interpreters, self.families = {}, {}, {}
        for n in range(teachers):
            pause = OPENS + 60 + 10 * rng.randrange(10)
            free = rng.choice([all_evening, [(OPENS, pause), (pause + 20, CLOSES)]])
            self.teachers[f"T{n}"] = Teacher(f"{'ABCD'[n % 4]}{n}", rng.choice([5, 10, 10]), free)
        for n in range(interpreters):
            self.interpreters[f"I{n}"] = Interpreter([LANGUAGES[n % 4], LANGUAGES[(n + 1) % 4]], all_evening)
        for n in range(families):
            start = OPENS + 30 * rng.randrange(6)
            free = rng.choice([all_evening, [(start, CLOSES)], [(start, start + 90)]])
            language = rng.choice(LANGUAGES) if rng.random() < 0.06 else None
            apart_from = f"F{n - 1}" if n > 0 and rng.random() < 0.05 else None
            requests = [
                (f"C{child}", teacher)
                for child in range(rng.choice([1, 1, 2, 3]))
                for teacher in rng.sample(list(self.teachers), rng.randint(*subjects))
            ]
            self.families[f"F{n}"] = Family(language, free, apart_from, requests)

    def text(self):
        def free(person):
            return "free: " + ", ".join(f"{clock(a)}-{clock(b)}" for a, b in person.free)

        lines = ["evening: Test", f"hours: {clock(OPENS)}-{clock(CLOSES)}", "minutes: 10"]
        lines += ["walking: 4", f"separation: {SEPARATION}"]
        for wing in "ABCD":
            rooms = ", ".join(t.room for t in self.teachers.values() if t.room[0] == wing)
            lines += ["walk: 1", f"from: {rooms}", f"to: {rooms}"]
        for name, t in self.teachers.items():
            lines += [f"teacher: {name}", f"room: {t.room}", f"minutes: {t.minutes}", free(t)]
        for name, i in self.interpreters.items():
            lines += [f"interpreter: {name}", f"speaks: {', '.join(i.speaks)}", free(i)]
        for name, f in self.families.items():
            lines += [f"family: {name}", free(f)]
            lines += [f"language: {f.language}"] if f.language else []
            lines += [f"apart from: {f.apart_from}"] if f.apart_from else []
            lines += [f"{child} sees: {teacher}" for child, teacher in f.requests]
        return "\n".join(lines)


def table_rows(lines):
    """Cuts each line where the headings begin."""
    columns = [(match.group(), match.start()) for match in re.finditer(r"\S+( \S+)*", lines[0])]
    ends = [start for _, start in columns[1:]] + [None]
    return [
        {name: line[start:end].strip() for (name, start), end in zip(columns, ends)}
        for line in lines[1:]
    ]


def read_sheets(school, printed):
    """Returns the meetings on each kind of sheet, and the unmet requests on slips and in the list."""
    owners = {"Family slip": "Family", "Door list": "Teacher", "Interpreter schedule": "Interpreter"}
    meetings, unmet_on_slips, unmet_listed = defaultdict(list), [], []
    for sheet in printed.split("\f"):
        _, heading, _, *body = sheet.splitlines()
        kind, _, owner = heading.partition(": ")
        if kind == "Requests that need another day":
            unmet_listed = [(r["Family"], r["Child"], r["Teacher"]) for r in table_rows(body)]
        elif kind in owners:
            while match := re.fullmatch(r"Needs another day: (.*), for (.*)", body[-1]):
                unmet_on_slips.append((owner, match[2], match[1]))
                body.pop()
            for row in table_rows(body):
                row[owners[kind]] = owner.split(",")[0]
                room = row.get("Room") or owner.split(", ")[1]
                assert room == school.teachers[row["Teacher"]].room, row
                start, end = (int(t[:2]) * 60 + int(t[3:]) for t in row["Time"].split("-"))
                people = row["Teacher"], row["Family"], row["Child"], row.get("Interpreter", "")
                meetings[kind].append(Meeting(start, end, *people))
    return meetings, unmet_on_slips, unmet_listed


def audit(school, printed):
    """Checks every rule, and returns the number of unmet requests and each family's wait."""
    sheets, unmet, unmet_listed = read_sheets(school, printed)
    meetings = sheets["Family slip"]
    assert Counter(sheets["Door list"]) == Counter(meetings)
    assert Counter(sheets["Interpreter schedule"]) == Counter(m for m in meetings if m.interpreter)
    assert Counter(unmet) == Counter(unmet_listed)
    asked = [(name, *request) for name, f in school.families.items() for request in f.requests]
    assert Counter([(m.family, m.child, m.teacher) for m in meetings] + unmet) == Counter(asked)

    diaries = defaultdict(list)
    for m in sorted(meetings):
        teacher, family = school.teachers[m.teacher], school.families[m.family]
        people = {m.teacher: teacher, m.family: family}
        assert m.end - m.start == teacher.minutes, m
        assert bool(m.interpreter) == bool(family.language), m
        if m.interpreter:
            people[m.interpreter] = school.interpreters[m.interpreter]
            assert family.language in people[m.interpreter].speaks, m
        for name, person in people.items():
            assert any(a <= m.start and m.end <= b for a, b in person.free), m
            diaries[name].append(m)
    for diary in diaries.values():
        for a, b in itertools.combinations(diary, 2):
            rooms = school.teachers[a.teacher].room, school.teachers[b.teacher].room
            assert a.end + walk(*rooms) <= b.start, (a, b)

    waits = []
    for name, family in school.families.items():
        ours, theirs = diaries[name], diaries[family.apart_from]
        if ours and theirs:
            first, second = sorted([ours, theirs])
            assert first[-1].end + SEPARATION <= second[0].start, name
        if ours:
            waits.append(ours[-1].end - ours[0].start - sum(m.end - m.start for m in ours))
    return len(unmet), waits


def run(school, *options):
    started = time.monotonic()
    command = [os.environ["PROGRAM"], "-", "--pages", *options]
    printed = subprocess.check_output(command, input=school.text(), text=True)
    seconds = time.monotonic() - started
    unmet, waits = audit(school, printed)
    print(
        f"{len(school.families)} families {' '.join(options)}: {unmet} unmet, longest wait "
        f"{max(waits)}, average {sum(waits) / len(waits):.1f}, in {seconds:.1f} s"
    )
    return unmet, max(waits)


if __name__ == "__main__":
    school = School(families=300, teachers=60, interpreters=4)
    draft_unmet, draft_wait = run(school, "--rounds", "0")
    unmet, longest_wait = run(school)
    assert unmet < draft_unmet and longest_wait < draft_wait / 2
    # 13 of the 1,032 requests are more than their teachers have time for.
    assert unmet <= 25 and longest_wait <= 40

    run(School(families=200, teachers=90, interpreters=4, subjects=(6, 8)), "--rounds", "30")
    run(School(families=2000, teachers=300, interpreters=16), "--rounds", "10")
