"""A slow, plain model of the rules, which shares nothing with the program."""
import bisect
import itertools
from collections import defaultdict

from .school import Meeting

NO_COMMON_TIME = "the teacher and the family have no time in common"
NO_SPEAKER = "no interpreter speaks the language"
INTERPRETERS_AWAY = "no interpreter is there when both can meet"
TEACHER_FULL = "the teacher is booked whenever the family can come"
FAMILY_BUSY = "the teacher's gaps clash with the family's other meetings"
INTERPRETERS_BUSY = "the interpreters are booked or away whenever both can meet"
NOT_APART = "the only gaps would break a request to attend separately"


def is_free(person, meeting):
    return all(any(a <= minute < b for a, b in person.free) for minute in range(meeting.start, meeting.end))


class Diaries:
    """Everyone's diary, by name. No two people in a made-up school have the same name."""

    def __init__(self, school, meetings):
        self.school, self.by_name, self.apart = school, defaultdict(list), school.apart()
        for m in meetings:
            self.write_in(m)

    def __getitem__(self, name):
        return self.by_name[name]

    def write_in(self, m):
        for name in filter(None, [m.teacher, m.family, m.interpreter]):
            bisect.insort(self[name], m)

    def strike_out(self, m):
        for name in filter(None, [m.teacher, m.family, m.interpreter]):
            self[name].remove(m)

    def can_be_at_both(self, a, b):
        first, second = sorted([a, b])
        return first.end + self.school.walk(first.room, second.room) <= second.start

    def has_time(self, name, meeting):
        return all(self.can_be_at_both(meeting, other) for other in self[name])

    def stays_apart(self, family, visit):
        def leaves_before(first, second):
            return all(a.end + self.school.separation <= b.start for a in first for b in second)

        others = [self[other] for other in self.apart[family]]
        return all(leaves_before(visit, theirs) or leaves_before(theirs, visit) for theirs in others)

    def check_rules(self, meetings):
        school = self.school
        for m in meetings:
            teacher, family = school.teachers[m.teacher], school.families[m.family]
            assert (m.room, m.end - m.start) == (teacher.room, teacher.minutes), m
            assert m.start in range(school.opens, school.closes, school.step) and m.end <= school.closes, m
            assert is_free(teacher, m) and is_free(family, m), m
            assert bool(m.interpreter) == bool(family.language), m
            if m.interpreter:
                interpreter = school.interpreters[m.interpreter]
                assert family.language in interpreter.speaks and is_free(interpreter, m), m
        for diary in self.by_name.values():
            for a, b in itertools.combinations(diary, 2):
                assert self.can_be_at_both(a, b), (a, b)
        for name in school.families:
            assert self.stays_apart(name, self[name]), name

    def reason(self, family_name, child, teacher_name):
        """The first thing that leaves the request no start, or None if it would fit."""
        school = self.school
        family, teacher = school.families[family_name], school.teachers[teacher_name]
        speakers = {name: i for name, i in school.interpreters.items() if family.language in i.speaks}

        def speakers_at(slot):
            return [name for name, interpreter in speakers.items() if is_free(interpreter, slot)]

        slots = [
            Meeting(start, start + teacher.minutes, teacher.room, teacher_name, family_name, child, "")
            for start in range(school.opens, school.closes - teacher.minutes + 1, school.step)
        ]
        if not (slots := [slot for slot in slots if is_free(teacher, slot) and is_free(family, slot)]):
            return NO_COMMON_TIME
        if family.language and not any(map(speakers_at, slots)):
            return INTERPRETERS_AWAY if speakers else NO_SPEAKER
        if not (slots := [slot for slot in slots if self.has_time(teacher_name, slot)]):
            return TEACHER_FULL
        if not (slots := [slot for slot in slots if self.has_time(family_name, slot)]):
            return FAMILY_BUSY
        if family.language:
            if not any(map(speakers_at, slots)):
                return INTERPRETERS_AWAY
            if not (slots := [s for s in slots if any(self.has_time(name, s) for name in speakers_at(s))]):
                return INTERPRETERS_BUSY
        if not any(self.stays_apart(family_name, self[family_name] + [slot]) for slot in slots):
            return NOT_APART
        return None

    def rivals(self, family_name, teacher_name):
        """The families that have the teacher or a suitable interpreter, or that it's apart from."""
        language = self.school.families[family_name].language
        staff = [teacher_name] + [name for name, i in self.school.interpreters.items() if language in i.speaks]
        return {m.family for name in staff for m in self[name]}.union(self.apart[family_name])

    def check_nobody_could_give_way(self, family_name, child, teacher_name, kept):
        for giver in self.rivals(family_name, teacher_name):
            visit = self[giver]
            for retained in visit:
                given_up = [m for m in visit if m != retained and m not in kept]
                for m in given_up:
                    self.strike_out(m)
                assert self.reason(family_name, child, teacher_name), (family_name, retained)
                for m in given_up:
                    self.write_in(m)
