"""A made-up school, and the file that its office would type."""
from collections import namedtuple
from dataclasses import dataclass, field

Teacher = namedtuple("Teacher", "room minutes free")
Interpreter = namedtuple("Interpreter", "speaks free")
Family = namedtuple("Family", "language free apart_from requests")
Walk = namedtuple("Walk", "minutes origins destinations")


def clock(minute):
    return f"{minute // 60:02}:{minute % 60:02}"


def spans_text(spans):
    return ", ".join(f"{clock(start)}-{clock(end)}" for start, end in spans)


@dataclass
class School:
    opens: int
    closes: int
    minutes: int
    walking: int
    separation: int
    step: int = 1
    walks: list = field(default_factory=list)
    teachers: dict = field(default_factory=dict)
    interpreters: dict = field(default_factory=dict)
    families: dict = field(default_factory=dict)

    def walk(self, a, b):
        if a == b:
            return 0
        for minutes, origins, destinations in self.walks:
            if (a in origins and b in destinations) or (b in origins and a in destinations):
                return minutes
        return self.walking

    def text(self):
        lines = ["evening: Test", f"hours: {spans_text([(self.opens, self.closes)])}"]
        lines += [f"minutes: {self.minutes}", f"walking: {self.walking}"]
        lines += [f"step: {self.step}", f"separation: {self.separation}"]
        for minutes, origins, destinations in self.walks:
            lines += [f"walk: {minutes}", f"from: {', '.join(origins)}", f"to: {', '.join(destinations)}"]
        for name, t in self.teachers.items():
            lines += [f"teacher: {name}", f"room: {t.room}", f"minutes: {t.minutes}"]
            lines += [f"free: {spans_text(t.free)}"]
        for name, i in self.interpreters.items():
            lines += [f"interpreter: {name}", f"speaks: {', '.join(i.speaks)}", f"free: {spans_text(i.free)}"]
        for name, f in self.families.items():
            lines += [f"family: {name}", f"free: {spans_text(f.free)}"]
            lines += [f"language: {f.language}"] if f.language else []
            lines += [f"apart from: {', '.join(f.apart_from)}"] if f.apart_from else []
            lines += [f"{child} sees: {teacher}" for child, teacher in f.requests]
        return "\n".join(lines)
