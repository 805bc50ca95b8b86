"""What could happen to a small school, or to its list, once the slips have gone home."""
from .school import Family
from .small_samples import LANGUAGES, MIDNIGHT, draw_free


def change(people, name, **details):
    people[name] = people[name]._replace(**details)


def edit_school(rng, school):
    """Makes one edit in place, unless the one that's drawn isn't possible."""
    teacher = rng.choice(list(school.teachers))
    family = rng.choice(list(school.families))

    def cancel_family():
        if len(school.families) > 1:
            del school.families[family]
            for other, f in school.families.items():
                change(school.families, other, apart_from=[apart for apart in f.apart_from if apart != family])

    def add_family():
        late = Family(None, draw_free(rng, school), rng.choice([[], [family]]), [("Cy", teacher)])
        school.families = {f"Late {rng.randrange(1000)}": late, **school.families}

    def add_request():
        requests = school.families[family].requests
        change(school.families, family, requests=requests + [(f"Child {len(requests)}", teacher)])

    def change_teachers_times():
        details = rng.choice([{"free": draw_free(rng, school)}, {"minutes": rng.randint(1, 15)}])
        change(school.teachers, teacher, **details)

    def change_room():
        school.walks = []
        change(school.teachers, teacher, room=f"Room {rng.randrange(5)}")

    def lose_interpreter():
        if school.interpreters:
            del school.interpreters[rng.choice(list(school.interpreters))]

    def change_language():
        change(school.families, family, language=rng.choice([None, *LANGUAGES]))

    def change_who_is_apart():
        others = [other for other in school.families if other != family]
        change(school.families, family, apart_from=rng.sample(others, min(1, len(others))))

    def change_separation():
        school.separation = rng.randrange(20)

    edit = rng.choice([
        cancel_family, add_family, add_request, change_teachers_times, change_room, lose_interpreter,
        change_language, change_who_is_apart, change_separation,
    ])
    edit()


def edit_list(rng, school, sent):
    """Returns a shuffled copy, in which some lines are moved, dropped or given another interpreter."""
    lines = []
    for request, m in sent.items():
        if m and rng.random() < 0.3:
            start = rng.randrange(max(school.opens - 5, 0), school.closes)
            m = m._replace(start=start, end=min(start + m.end - m.start, MIDNIGHT))
        if m and rng.random() < 0.2:
            m = m._replace(interpreter=rng.choice(["", "I0", "I1", "I2"]))
        if rng.random() < 0.9:
            lines.append((request, m))
    rng.shuffle(lines)
    return dict(lines)
