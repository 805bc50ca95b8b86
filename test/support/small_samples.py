"""Draws small, crowded schools."""
from .school import Family, Interpreter, School, Teacher, Walk

LANGUAGES = ["Arabic", "Old Norse", "Français"]
MIDNIGHT = 24 * 60


def draw_free(rng, school):
    """The spans may be out of order, touch, overlap, or stick out of the evening."""
    if rng.random() < 0.5:
        return [(school.opens, school.closes)]
    spans = []
    for _ in range(rng.choice([0, 1, 1, 1, 1, 2, 2, 2, 3, 3])):
        inside = rng.randrange(school.opens, school.closes)
        start, end = max(inside - rng.randrange(20), 0), min(inside + rng.randint(1, 30), MIDNIGHT)
        spans += [(inside, end), (start, inside)] if school.opens < start < inside else [(start, end)]
    return spans


def draw_school(rng):
    opens = rng.choice([0, 9 * 60 + 31, 17 * 60, MIDNIGHT - 70])
    step, separation = rng.choice([1, 1, 3, 5, 15]), rng.choice([0, 5, 5, 12])
    school = School(opens, opens + 70, rng.choice([5, 10]), rng.randrange(5), separation, step)
    for n in range(rng.randint(2, 5)):
        minutes = rng.choice([school.minutes, rng.randint(1, 15)])
        school.teachers[f"Mr Té{n}"] = Teacher(f"Room {rng.randrange(4)}", minutes, draw_free(rng, school))
    rooms = sorted({teacher.room for teacher in school.teachers.values()})
    rng.shuffle(rooms)
    for at in range(1, len(rooms)):
        if rng.random() < 0.6:
            ends = [rooms[at:at + 1], rng.sample(rooms[:at + 1], rng.randint(1, at + 1))]
            rng.shuffle(ends)
            school.walks.append(Walk(rng.choice([0, 1, 7, 20]), *ends))
    for n in range(rng.randrange(4)):
        speaks = rng.sample(LANGUAGES, rng.randint(1, 2))
        school.interpreters[f"I{n}"] = Interpreter(speaks, draw_free(rng, school))
    names = [f"Müller ({n})" for n in range(rng.randint(1, 8))]
    for name in names:
        others = [other for other in names if other != name]
        apart_from = rng.sample(others, min(rng.choice([0, 0, 0, 1, 3]), len(others)))
        requests = [
            (child, teacher)
            for child in ["Ana", "Bo Jr"][:rng.randint(1, 2)]
            for teacher in rng.sample(list(school.teachers), rng.randint(1, 2))
        ]
        language = rng.choice(LANGUAGES) if rng.random() < 0.4 else None
        school.families[name] = Family(language, draw_free(rng, school), apart_from, requests)
    school.arrive_early = rng.choice([None, None, None, 0, 4, 15, 1440])
    return school
