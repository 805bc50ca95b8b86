#!/usr/bin/env python3
"""Runs the built program on many small, crowded and untidily typed evenings, and audits each."""
import itertools
import random
from collections import Counter

from audit import audit, check_no_worse_than_draft, print_sheets
from school import Family, Interpreter, School, Teacher, Walk

LANGUAGES = ["Arabic", "Old Norse", "Français"]
MIDNIGHT = 24 * 60


def draw_free(rng, school):
    """The spans may be out of order, touch, overlap, or stick out of the evening."""
    if rng.random() < 0.5:
        return [(school.opens, school.closes)]
    spans = []
    for _ in range(rng.choice([0, 1, 1, 1, 1, 2, 2, 2, 3, 3])):
        inside = rng.randrange(school.opens, school.closes)
        start, end = max(inside - rng.randrange(20), 0), min(inside + rng.randint(1, 30), MIDNIGHT)
        spans += [(inside, end), (start, inside)] if school.opens < start < inside else [(start, end)]
    return spans


def draw_school(rng):
    opens = rng.choice([0, 9 * 60 + 31, 17 * 60, MIDNIGHT - 70])
    step, separation = rng.choice([1, 1, 3, 5, 15]), rng.choice([0, 5, 5, 12])
    school = School(opens, opens + 70, rng.choice([5, 10]), rng.randrange(5), separation, step)
    for n in range(rng.randint(2, 5)):
        minutes = rng.choice([school.minutes, rng.randint(1, 15)])
        school.teachers[f"Mr Té{n}"] = Teacher(f"Room {rng.randrange(4)}", minutes, draw_free(rng, school))
    rooms = sorted({teacher.room for teacher in school.teachers.values()})
    rng.shuffle(rooms)
    for at in range(1, len(rooms)):
        if rng.random() < 0.6:
            ends = [rooms[at:at + 1], rng.sample(rooms[:at + 1], rng.randint(1, at + 1))]
            rng.shuffle(ends)
            school.walks.append(Walk(rng.choice([0, 1, 7, 20]), *ends))
    for n in range(rng.randrange(4)):
        speaks = rng.sample(LANGUAGES, rng.randint(1, 2))
        school.interpreters[f"I{n}"] = Interpreter(speaks, draw_free(rng, school))
    names = [f"Müller ({n})" for n in range(rng.randint(1, 8))]
    for name in names:
        others = [other for other in names if other != name]
        apart_from = rng.sample(others, min(rng.choice([0, 0, 0, 1, 3]), len(others)))
        requests = [
            (child, teacher)
            for child in ["Ana", "Bo Jr"][:rng.randint(1, 2)]
            for teacher in rng.sample(list(school.teachers), rng.randint(1, 2))
        ]
        language = rng.choice(LANGUAGES) if rng.random() < 0.4 else None
        school.families[name] = Family(language, draw_free(rng, school), apart_from, requests)
    school.arrive_early = rng.choice([None, None, None, 0, 4, 15, 1440])
    return school


def features(school, meetings):
    """What the evening's bookings put to the test."""
    coming = {m.family for m in meetings}
    all_evening = [(school.opens, school.closes)]
    return {
        "a step": school.step > 1 and len(meetings) > 1,
        "two meetings at once in a room": any(
            a.room == b.room and a.start < b.end and b.start < a.end
            for a, b in itertools.combinations(meetings, 2)
        ),
        "a part-time interpreter": any(
            m.interpreter and school.interpreters[m.interpreter].free != all_evening for m in meetings
        ),
        "a household apart from several": any(
            len(coming.intersection(school.families[name].apart_from)) > 1 for name in coming
        ),
    }


if __name__ == "__main__":
    seen = Counter()
    for seed in range(2000):
        rng = random.Random(seed)
        school = draw_school(rng)
        file, rounds = school.text(rng), rng.choice(["0", "1", "20"])
        try:
            report = audit(school, print_sheets(file, "--rounds", rounds))
            check_no_worse_than_draft(report, file)
        except Exception:
            print(f"With --rounds {rounds}, this fails:\n{file}")
            raise
        meetings, reasons, _, arrival_limits = report
        seen.update({**features(school, meetings), **dict.fromkeys(reasons + arrival_limits, True)})

    # Four features, seven reasons and five kinds of arrival. If the draws stopped reaching one, it
    # would go unchecked.
    print(*(f"{count} evenings: {what}" for what, count in seen.items()), sep="\n")
    assert len(seen) == 4 + 7 + 5 and min(seen.values()) >= 20
