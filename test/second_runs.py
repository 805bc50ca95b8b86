#!/usr/bin/env python3
"""Hands out slips, edits the evening and perhaps its list, and audits the run that keeps that list.

Which meetings are kept, and what Changes says, are worked out here from the rules in README.md.
A list is a dict from (family, child, teacher) to a Meeting, or to None for an unmet request.
"""
import copy
import random
import time
from collections import Counter
from dataclasses import dataclass

from support.audit import HELD_BACK, audit, check_no_worse_than_draft, read_sheets
from support.diaries import Diaries, is_free
from support.edits import edit_list, edit_school
from support.large_samples import awkward_school, whole_school
from support.school import School, spans_text
from support.sheets import print_sheets, read_slip, split_arrival, split_sheets, table_rows
from support.small_samples import draw_school


@dataclass
class FirstRun:
    school: School
    saved: dict  # Its list, before anyone edits it.
    at_home: dict  # Its sheets, by their owners.


@dataclass
class SecondRun:
    school: School
    sent: dict  # The list that it was given.
    kept: list  # The meetings that it had to keep.
    changed: list  # The requests that have a row in Changes.
    sheets: list  # All that it prints without --changed.
    left_out: list  # The sheets that --changed leaves out.


def request_of(m):
    return m.family, m.child, m.teacher


def list_of(school, meetings):
    booked = {request_of(m): m for m in meetings}
    asked = [(name, *request) for name, f in school.families.items() for request in f.requests]
    return {request: booked.get(request) for request in asked}


def list_text(listed):
    lines = [
        [spans_text([(m.start, m.end)]), *request, m.room, m.interpreter] if m else ["unmet", *request]
        for request, m in listed.items()
    ]
    return "bookings: Test\n" + "".join(", ".join(filter(None, line)) + "\n" for line in lines)


def is_allowed(diaries, m):
    school = diaries.school
    teacher, family = school.teachers[m.teacher], school.families[m.family]
    helper = school.interpreters.get(m.interpreter)
    is_understood = helper and family.language in helper.speaks and is_free(helper, m)
    return (
        (m.room, m.end - m.start) == (teacher.room, teacher.minutes)
        and m.start in range(school.opens, school.closes - teacher.minutes + 1, school.step)
        and is_free(teacher, m) and is_free(family, m)
        and (is_understood if family.language else not m.interpreter)
        and all(diaries.has_time(name, m) for name in filter(None, [m.teacher, m.family, m.interpreter]))
        and diaries.stays_apart(m.family, diaries[m.family] + [m])
    )


def meetings_to_keep(school, sent):
    asked, diaries, kept = list_of(school, []), Diaries(school, []), {}
    wanted = [m for request, m in sent.items() if m and request in asked]

    def try_to_keep(m):
        if request_of(m) not in kept and is_allowed(diaries, m):
            diaries.write_in(m)
            kept[request_of(m)] = m

    for m in wanted:
        try_to_keep(m)
    for m in wanted:
        teacher = school.teachers[m.teacher]
        for helper in [m.interpreter, *school.interpreters] if school.families[m.family].language else [""]:
            try_to_keep(m._replace(end=m.start + teacher.minutes, room=teacher.room, interpreter=helper))
    return list(kept.values())


def cell(listed, request):
    if not (m := listed.get(request)):
        return "unmet" if request in listed else "-"
    return f"{spans_text([(m.start, m.end)])} {m.room}" + (f" with {m.interpreter}" if m.interpreter else "")


def owners_of(changed, sent, now):
    helpers = {m.interpreter for request in changed for m in [sent.get(request), now.get(request)] if m}
    return helpers.union(*((family, teacher) for family, _, teacher in changed))


def audit_first_run(school, file, rounds):
    printed = print_sheets(file, "--rounds", rounds)
    saved = list_of(school, audit(school, printed).meetings)
    return FirstRun(school, saved, at_home={sheet.owner: sheet for sheet in split_sheets(printed)})


def audit_second_run(school, file, sent, rounds):
    with open("sent.txt", "w", encoding="utf-8") as saved:
        saved.write(list_text(sent))
    options = ["--keep", "sent.txt", "--rounds", rounds]
    printed, kept = print_sheets(file, *options), meetings_to_keep(school, sent)
    report = audit(school, printed, kept)
    check_no_worse_than_draft(report, file, "--keep", "sent.txt")
    now = list_of(school, report.meetings)
    assert print_sheets(file, *options, "--only", "bookings") == list_text(now)

    changed = [request for request in now if request not in sent or sent[request] != now[request]]
    changed += [request for request in sent if request not in now]
    lines = read_sheets(school, printed, has_changes=True)["Changes"]
    assert changed or lines == ["None."], lines
    assert table_rows(lines) == [
        dict(zip(["Family", "Child", "Teacher"], request), Was=cell(sent, request), Now=cell(now, request))
        for request in changed
    ], lines

    held_back = {name for name, limit in zip(school.families, report.arrival_limits) if limit == HELD_BACK}
    owners, sheets = owners_of(changed, sent, now) | held_back | {""}, split_sheets(printed)
    assert split_sheets(print_sheets(file, *options, "--changed")) == [s for s in sheets if s.owner in owners]
    return SecondRun(school, sent, kept, changed, sheets, left_out=[s for s in sheets if s.owner not in owners])


def check_is_up_to_date(before, at_home, sheet):
    """A household that was apart from another may have been asked to come later than it now needs to."""
    if at_home != sheet:
        (promised, old_lines), (needed, lines) = split_arrival(at_home.body), split_arrival(sheet.body)
        assert (at_home.top, old_lines) == (sheet.top, lines), (at_home, sheet)
        assert before.apart()[sheet.owner] and promised > needed, (at_home, sheet)


def check_no_sheet_is_stale(first, second):
    """Nobody holds a sheet that's out of date and gets no new one, except after the edits that README.md names."""
    in_both = [name for name in first.school.families if name in second.school.families]

    def walks_and_languages(school):
        return school.walks, [school.families[name].language for name in in_both]

    if second.sent == first.saved and walks_and_languages(second.school) == walks_and_languages(first.school):
        for sheet in second.left_out:
            if "No meetings" not in sheet.text:
                check_is_up_to_date(first.school, first.at_home[sheet.owner], sheet)


def sheets_in_hand(first, second):
    """As README.md says, the office also reprints the slip of a family whose lines it has edited by hand."""
    by_hand = {request[0] for request, m in first.saved.items() if second.sent.get(request) != m}
    return {
        s.owner: first.at_home[s.owner] if s in second.left_out and s.owner not in by_hand else s
        for s in second.sheets
    }


def check_separate_households_never_meet(first, second):
    """Each family is there from when its slip says, until the separation after its last meeting has passed."""
    school, in_hand, stays = second.school, sheets_in_hand(first, second), {}
    for name in school.families:
        slip = read_slip(name, in_hand[name].body)
        comes = slip.arrival if slip.arrival is not None else min((m.start for m in slip.meetings), default=0)
        stays[name] = {minute for m in slip.meetings for minute in range(comes, m.end + school.separation)}
    for name, family in school.families.items():
        for other in family.apart_from:
            assert not stays[name] & stays[other], (in_hand[name], in_hand[other])


def check_only_edits_bring_changes(first, second):
    if (second.school, second.sent) == (first.school, first.saved):
        assert not second.changed, second.changed


def run_small_school(rng):
    """Draws a school, and returns its runs before and after some edits."""
    before = draw_school(rng)
    first = audit_first_run(before, before.text(rng), "1")
    school = copy.deepcopy(before)
    for _ in range(rng.randrange(5)):
        edit_school(rng, school)
    sent = edit_list(rng, school, first.saved) if rng.random() < 0.5 else first.saved
    return first, audit_second_run(school, school.text(rng), sent, rng.choice(["0", "1", "20"]))


def features(run):
    """What a second run put to the test."""
    still_wanted = sum(bool(run.sent.get(request)) for request in list_of(run.school, []))
    return {
        "no changes": not run.changed,
        "a new slip with no changes": not run.changed and any(s.owner and s not in run.left_out for s in run.sheets),
        "a kept start": any(m.room != run.sent[request_of(m)].room for m in run.kept),
        "another interpreter": any(m.interpreter not in ["", run.sent[request_of(m)].interpreter] for m in run.kept),
        "a meeting that isn't kept": len(run.kept) < still_wanted,
    }


def cancel_in_whole_school(before, rounds):
    """One family cancels, and every meeting that was promised to another stays as it was."""
    sent = audit_first_run(before, before.text(random.Random(1)), rounds).saved
    school = copy.deepcopy(before)
    gone, _ = school.families.popitem()
    started = time.monotonic()
    changed = audit_second_run(school, school.text(random.Random(2)), sent, rounds).changed
    print(f"{len(school.families)} families: {len(changed)} changes, audited in {time.monotonic() - started:.1f} s")
    assert changed and all(request[0] == gone or not sent[request] for request in changed), changed


if __name__ == "__main__":
    seen = Counter()
    for seed in range(1500):
        try:
            first, second = run_small_school(random.Random(seed))
            check_no_sheet_is_stale(first, second)
            check_separate_households_never_meet(first, second)
            check_only_edits_bring_changes(first, second)
        except Exception:
            print(f"Seed {seed} fails.")
            raise
        seen.update(features(second))

    print(*(f"{count} evenings: {what}" for what, count in seen.items()), sep="\n")
    assert min(seen.values()) >= 20

    cancel_in_whole_school(awkward_school(), "30")
    cancel_in_whole_school(whole_school(families=2000, teachers=300, interpreters=16), "1")
