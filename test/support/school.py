"""A made-up school, and the file that its office would type."""
import itertools
from collections import namedtuple
from dataclasses import dataclass, field

Teacher = namedtuple("Teacher", "room minutes free")
Interpreter = namedtuple("Interpreter", "speaks free")
Family = namedtuple("Family", "language free apart_from requests")
Walk = namedtuple("Walk", "minutes origins destinations")
Meeting = namedtuple("Meeting", "start end room teacher family child interpreter")


def clock(minute):
    return f"{minute // 60:02}:{minute % 60:02}"


def spans_text(spans):
    return ", ".join(f"{clock(start)}-{clock(end)}" for start, end in spans)


@dataclass
class School:
    opens: int
    closes: int
    minutes: int
    walking: int
    separation: int
    step: int = 1
    arrive_early: int = None
    walks: list = field(default_factory=list)
    teachers: dict = field(default_factory=dict)
    interpreters: dict = field(default_factory=dict)
    families: dict = field(default_factory=dict)

    def walk(self, a, b):
        if a == b:
            return 0
        for minutes, origins, destinations in self.walks:
            if (a in origins and b in destinations) or (b in origins and a in destinations):
                return minutes
        return self.walking

    def apart(self):
        """The households that each one is apart from, whichever of the two asked."""
        apart = {name: [] for name in self.families}
        for name, family in self.families.items():
            for other in family.apart_from:
                apart[name].append(other)
                apart[other].append(name)
        return apart

    def text(self, rng):
        """The same school can be typed in many ways, and `rng` picks one."""

        def any_case(word):
            return rng.choice([word, word, word.upper(), word.lower()])

        def names(items):
            return rng.choice([", ", ",", " ,  "]).join(map(any_case, items))

        def unless_usual(key, value, usual):
            return [] if value == usual and rng.random() < 0.7 else [(key, value)]

        def free(person):
            typed = spans_text(person.free).replace("-", rng.choice(["-", " – "])) or any_case("none")
            return [] if person.free == [(self.opens, self.closes)] and rng.random() < 0.7 else [("free", typed)]

        def section(kind, heading, fields, in_order=()):
            rng.shuffle(fields)
            indent = rng.choice(["", "  ", "\t"])
            lines = [f"{any_case(kind)}: {heading}"] + [f"{indent}{any_case(k)}: {v}" for k, v in fields]
            lines += [f"{indent}{key}: {value}" for key, value in in_order]
            return lines + rng.choice([[], [""], ["# free: none"]])

        def settings():
            fields = [("hours", spans_text([(self.opens, self.closes)]))]
            fields += [("minutes", self.minutes), ("walking", self.walking)]
            fields += unless_usual("step", self.step, 1) + unless_usual("separation", self.separation, 5)
            fields += [] if self.arrive_early is None else [("arrive early", self.arrive_early)]
            return section("evening", "Test", fields)

        def teacher(name, t):
            length = unless_usual("minutes", t.minutes, self.minutes)
            return section("teacher", name, [("room", t.room)] + length + free(t))

        def family(name, f):
            fields = free(f) + ([("language", f.language)] if f.language else [])
            fields += [("apart from", names(f.apart_from))] if f.apart_from else []
            children = [
                (f"{child} {any_case('sees')}", names(wanted for _, wanted in requests))
                for child, requests in itertools.groupby(f.requests, key=lambda request: request[0])
            ]
            return section("family", name, fields, in_order=children)

        def walk(w):
            return section("walk", w.minutes, [("from", names(w.origins)), ("to", names(w.destinations))])

        def interpreter(name, i):
            return section("interpreter", name, [("speaks", ", ".join(i.speaks))] + free(i))

        kinds = [
            [settings()],
            [walk(w) for w in self.walks],
            [teacher(name, t) for name, t in self.teachers.items()],
            [interpreter(name, i) for name, i in self.interpreters.items()],
            [family(name, f) for name, f in self.families.items()],
        ]

        # The kinds are mixed up, but each stays in order, since the sheets follow it.
        turns = [iterator for sections in kinds for iterator in [iter(sections)] * len(sections)]
        rng.shuffle(turns)
        return rng.choice(["\n", "\r\n"]).join(line for sections in turns for line in next(sections))
