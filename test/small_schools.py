#!/usr/bin/env python3
"""Runs the built program on many small, crowded and untidily typed evenings, and audits each."""
import itertools
import random
from collections import Counter

from support.audit import audit, check_no_worse_than_draft
from support.sheets import print_sheets
from support.small_samples import draw_school


def features(school, meetings):
    """What the evening's bookings put to the test."""
    coming = {m.family for m in meetings}
    all_evening = [(school.opens, school.closes)]
    return {
        "a step": school.step > 1 and len(meetings) > 1,
        "two meetings at once in a room": any(
            a.room == b.room and a.start < b.end and b.start < a.end
            for a, b in itertools.combinations(meetings, 2)
        ),
        "a part-time interpreter": any(
            m.interpreter and school.interpreters[m.interpreter].free != all_evening for m in meetings
        ),
        "a household apart from several": any(
            len(coming.intersection(school.families[name].apart_from)) > 1 for name in coming
        ),
    }


if __name__ == "__main__":
    seen = Counter()
    for seed in range(2000):
        rng = random.Random(seed)
        school = draw_school(rng)
        file, rounds = school.text(rng), rng.choice(["0", "1", "20"])
        try:
            report = audit(school, print_sheets(file, "--rounds", rounds))
            check_no_worse_than_draft(report, file)
        except Exception:
            print(f"With --rounds {rounds}, this fails:\n{file}")
            raise
        seen.update(features(school, report.meetings))
        seen.update(dict.fromkeys(report.reasons + report.arrival_limits, True))

    # Four features, seven reasons and five kinds of arrival. If the draws stopped reaching one, it
    # would go unchecked.
    print(*(f"{count} evenings: {what}" for what, count in seen.items()), sep="\n")
    assert len(seen) == 4 + 7 + 5 and min(seen.values()) >= 20
