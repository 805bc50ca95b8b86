#!/usr/bin/env python3
"""Hands out slips, edits the evening and perhaps its list, and audits the run that keeps that list.

Which meetings are kept, and what Changes says, are worked out here from the ticket's words.
A list is a dict from (family, child, teacher) to a Meeting, or to None for an unmet request.
"""
import copy
import random
import time
from collections import Counter

from support.audit import HELD_BACK, audit, check_no_worse_than_draft, read_sheets
from support.diaries import Diaries, is_free
from support.large_samples import awkward_school, whole_school
from support.school import Family, spans_text
from support.sheets import print_sheets, read_slip, split_arrival, split_sheets, table_rows
from support.small_samples import LANGUAGES, MIDNIGHT, draw_free, draw_school


def request_of(m):
    return m.family, m.child, m.teacher


def list_of(school, meetings):
    booked = {request_of(m): m for m in meetings}
    asked = [(name, *request) for name, f in school.families.items() for request in f.requests]
    return {request: booked.get(request) for request in asked}


def list_text(listed):
    lines = [
        [spans_text([(m.start, m.end)]), *request, m.room, m.interpreter] if m else ["unmet", *request]
        for request, m in listed.items()
    ]
    return "bookings: Test\n" + "".join(", ".join(filter(None, line)) + "\n" for line in lines)


def is_allowed(diaries, m):
    school = diaries.school
    teacher, family = school.teachers[m.teacher], school.families[m.family]
    helper = school.interpreters.get(m.interpreter)
    is_understood = helper and family.language in helper.speaks and is_free(helper, m)
    return (
        (m.room, m.end - m.start) == (teacher.room, teacher.minutes)
        and m.start in range(school.opens, school.closes - teacher.minutes + 1, school.step)
        and is_free(teacher, m) and is_free(family, m)
        and (is_understood if family.language else not m.interpreter)
        and all(diaries.has_time(name, m) for name in filter(None, [m.teacher, m.family, m.interpreter]))
        and diaries.stays_apart(m.family, diaries[m.family] + [m])
    )


def meetings_to_keep(school, sent):
    asked, diaries, kept = list_of(school, []), Diaries(school, []), {}
    wanted = [m for request, m in sent.items() if m and request in asked]

    def try_to_keep(m):
        if request_of(m) not in kept and is_allowed(diaries, m):
            diaries.write_in(m)
            kept[request_of(m)] = m

    for m in wanted:
        try_to_keep(m)
    for m in wanted:
        teacher = school.teachers[m.teacher]
        for helper in [m.interpreter, *school.interpreters] if school.families[m.family].language else [""]:
            try_to_keep(m._replace(end=m.start + teacher.minutes, room=teacher.room, interpreter=helper))
    return list(kept.values())


def cell(listed, request):
    if not (m := listed.get(request)):
        return "unmet" if request in listed else "-"
    return f"{spans_text([(m.start, m.end)])} {m.room}" + (f" with {m.interpreter}" if m.interpreter else "")


def owners_of(changed, sent, now):
    helpers = {m.interpreter for request in changed for m in [sent.get(request), now.get(request)] if m}
    return helpers.union(*((family, teacher) for family, _, teacher in changed))


def audit_second_run(school, file, sent, rounds):
    """Returns the kept meetings, the requests that changed, all the sheets, and those that --changed left out."""
    with open("sent.txt", "w", encoding="utf-8") as saved:
        saved.write(list_text(sent))
    options = ["--keep", "sent.txt", "--rounds", rounds]
    printed, kept = print_sheets(file, *options), meetings_to_keep(school, sent)
    report = audit(school, printed, kept)
    check_no_worse_than_draft(report, file, "--keep", "sent.txt")
    now = list_of(school, report.meetings)
    assert print_sheets(file, *options, "--only", "bookings") == list_text(now)

    changed = [request for request in now if request not in sent or sent[request] != now[request]]
    changed += [request for request in sent if request not in now]
    lines = read_sheets(school, printed, has_changes=True)["Changes"]
    assert changed or lines == ["None."], lines
    assert table_rows(lines) == [
        dict(zip(["Family", "Child", "Teacher"], request), Was=cell(sent, request), Now=cell(now, request))
        for request in changed
    ], lines

    held_back = {name for name, limit in zip(school.families, report.arrival_limits) if limit == HELD_BACK}
    owners, sheets = owners_of(changed, sent, now) | held_back | {""}, split_sheets(printed)
    assert split_sheets(print_sheets(file, *options, "--changed")) == [s for s in sheets if s.owner in owners]
    return kept, changed, sheets, [s for s in sheets if s.owner not in owners]


def edit_school(rng, school):
    """Something that could happen once the slips have gone home."""
    name = rng.choice(list(school.teachers))
    family = rng.choice(list(school.families))

    def change(people, name, **details):
        people[name] = people[name]._replace(**details)

    edit = rng.randrange(9)
    if edit == 0 and len(school.families) > 1:
        del school.families[family]
        for other, f in school.families.items():
            change(school.families, other, apart_from=[apart for apart in f.apart_from if apart != family])
    elif edit == 1:
        late = Family(None, draw_free(rng, school), rng.choice([[], [family]]), [("Cy", name)])
        school.families = {f"Late {rng.randrange(1000)}": late, **school.families}
    elif edit == 2:
        requests = school.families[family].requests
        change(school.families, family, requests=requests + [(f"Child {len(requests)}", name)])
    elif edit == 3:
        details = rng.choice([{"free": draw_free(rng, school)}, {"minutes": rng.randint(1, 15)}])
        change(school.teachers, name, **details)
    elif edit == 4:
        school.walks = []
        change(school.teachers, name, room=f"Room {rng.randrange(5)}")
    elif edit == 5 and school.interpreters:
        del school.interpreters[rng.choice(list(school.interpreters))]
    elif edit == 6:
        change(school.families, family, language=rng.choice([None, *LANGUAGES]))
    elif edit == 7:
        others = [other for other in school.families if other != family]
        change(school.families, family, apart_from=rng.sample(others, min(1, len(others))))
    elif edit == 8:
        school.separation = rng.randrange(20)


def edit_list(rng, school, sent):
    lines = []
    for request, m in sent.items():
        if m and rng.random() < 0.3:
            start = rng.randrange(max(school.opens - 5, 0), school.closes)
            m = m._replace(start=start, end=min(start + m.end - m.start, MIDNIGHT))
        if m and rng.random() < 0.2:
            m = m._replace(interpreter=rng.choice(["", "I0", "I1", "I2"]))
        if rng.random() < 0.9:
            lines.append((request, m))
    rng.shuffle(lines)
    return dict(lines)


def check_is_up_to_date(before, at_home, sheet):
    """A household that was apart from another may have been asked to come later than it now needs to."""
    if at_home != sheet:
        (promised, old_lines), (needed, lines) = split_arrival(at_home.body), split_arrival(sheet.body)
        assert (at_home.top, old_lines) == (sheet.top, lines), (at_home, sheet)
        assert before.apart()[sheet.owner] and promised > needed, (at_home, sheet)


def check_nobody_meets(school, in_hand):
    """Each family is there from when its slip says, until the separation after its last meeting has passed."""
    stays = {}
    for name in school.families:
        slip = read_slip(name, in_hand[name].body)
        comes = slip.arrival if slip.arrival is not None else min((m.start for m in slip.meetings), default=0)
        stays[name] = {minute for m in slip.meetings for minute in range(comes, m.end + school.separation)}
    for name, family in school.families.items():
        for other in family.apart_from:
            assert not stays[name] & stays[other], (in_hand[name], in_hand[other])


def try_small_school(rng):
    """Returns what it put to the test."""
    before = draw_school(rng)
    first_sheets = print_sheets(before.text(rng), "--rounds", "1")
    sent = handed_out = list_of(before, audit(before, first_sheets).meetings)
    school = copy.deepcopy(before)
    for _ in range(rng.randrange(5)):
        edit_school(rng, school)
    if rng.random() < 0.5:
        sent = edit_list(rng, school, sent)
    kept, changed, sheets, left_out = audit_second_run(school, school.text(rng), sent, rng.choice(["0", "1", "20"]))

    def walks_and_languages(s):
        return s.walks, [s.families[name].language for name in before.families if name in school.families]

    # The harm: someone holds a sheet that's out of date, and gets no new one.
    at_home = {s.owner: s for s in split_sheets(first_sheets)}
    if sent is handed_out and walks_and_languages(school) == walks_and_languages(before):
        for sheet in left_out:
            if "No meetings" not in sheet.text:
                check_is_up_to_date(before, at_home[sheet.owner], sheet)

    # The worst harm: old and new slips bring separate households together. As README.md says, the
    # office reprints the slip of a family whose own lines it has edited by hand.
    by_hand = {request[0] for request in handed_out if sent.get(request) != handed_out[request]}
    in_hand = {s.owner: at_home[s.owner] if s in left_out and s.owner not in by_hand else s for s in sheets}
    check_nobody_meets(school, in_hand)

    assert not (changed and sent is handed_out and school == before), changed
    return {
        "no changes": not changed,
        "a new slip with no changes": not changed and any(s.owner and s not in left_out for s in sheets),
        "a kept start": any(m.room != sent[request_of(m)].room for m in kept),
        "another interpreter": any(m.interpreter not in ["", sent[request_of(m)].interpreter] for m in kept),
        "a meeting that isn't kept": len(kept) < sum(bool(sent.get(request)) for request in list_of(school, [])),
    }


def cancel_in_whole_school(school, rounds):
    """One family cancels, and every meeting that was promised to another stays as it was."""
    first_sheets = print_sheets(school.text(random.Random(1)), "--rounds", rounds)
    sent = list_of(school, audit(school, first_sheets).meetings)
    gone, _ = school.families.popitem()
    started = time.monotonic()
    _, changed, _, _ = audit_second_run(school, school.text(random.Random(2)), sent, rounds)
    print(f"{len(school.families)} families: {len(changed)} changes, audited in {time.monotonic() - started:.1f} s")
    assert changed and all(request[0] == gone or not sent[request] for request in changed), changed


if __name__ == "__main__":
    seen = Counter()
    for seed in range(1500):
        try:
            seen.update(try_small_school(random.Random(seed)))
        except Exception:
            print(f"Seed {seed} fails.")
            raise

    print(*(f"{count} evenings: {what}" for what, count in seen.items()), sep="\n")
    assert min(seen.values()) >= 20

    cancel_in_whole_school(awkward_school(), "30")
    cancel_in_whole_school(whole_school(families=2000, teachers=300, interpreters=16), "1")
