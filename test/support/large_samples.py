"""Makes schools of real sizes, which are the same every time."""
import random

from .school import Family, Interpreter, School, Teacher, Walk

OPENS, CLOSES = 16 * 60, 20 * 60
LANGUAGES = ["Arabic", "Polish", "Somali", "Urdu"]


def whole_school(families, teachers, interpreters, subjects=(1, 3)):
    rng = random.Random(1)
    school = School(OPENS, CLOSES, minutes=10, walking=4, separation=10, arrive_early=15)
    all_evening = [(OPENS, CLOSES)]
    for n in range(teachers):
        pause = OPENS + 60 + 10 * rng.randrange(10)
        free = rng.choice([all_evening, [(OPENS, pause), (pause + 20, CLOSES)]])
        school.teachers[f"T{n}"] = Teacher(f"{'ABCD'[n % 4]}{n}", rng.choice([5, 10, 10]), free)
    for wing in "ABCD":
        rooms = [t.room for t in school.teachers.values() if t.room[0] == wing]
        school.walks.append(Walk(1, rooms, rooms))
    for n in range(interpreters):
        school.interpreters[f"I{n}"] = Interpreter([LANGUAGES[n % 4], LANGUAGES[(n + 1) % 4]], all_evening)
    for n in range(families):
        start = OPENS + 30 * rng.randrange(6)
        free = rng.choice([all_evening, [(start, CLOSES)], [(start, start + 90)]])
        language = rng.choice(LANGUAGES) if rng.random() < 0.06 else None
        apart_from = [f"F{n - 1}"] if n > 0 and rng.random() < 0.05 else []
        requests = [
            (f"C{child}", teacher)
            for child in range(rng.choice([1, 1, 2, 3]))
            for teacher in rng.sample(list(school.teachers), rng.randint(*subjects))
        ]
        school.families[f"F{n}"] = Family(language, free, apart_from, requests)
    return school


def awkward_school():
    """It has a step, shared rooms, part-time interpreters, and households apart from several."""
    school = whole_school(families=300, teachers=60, interpreters=6)
    school.step = 5
    for n in range(4, 60, 5):
        school.teachers[f"T{n}"] = school.teachers[f"T{n}"]._replace(room=school.teachers[f"T{n - 4}"].room)
    rooms = {teacher.room for teacher in school.teachers.values()}
    wings = [[room for room in walk.origins if room in rooms] for walk in school.walks]
    school.walks = [Walk(1, wing, wing) for wing in wings]
    for n, (name, interpreter) in enumerate(school.interpreters.items()):
        school.interpreters[name] = interpreter._replace(free=[(OPENS + 23 * n, OPENS + 23 * n + 100)])
    for n in range(0, 300, 20):
        school.families[f"F{n}"] = school.families[f"F{n}"]._replace(apart_from=[f"F{n + k}" for k in (1, 2, 3)])
    return school
