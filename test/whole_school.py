#!/usr/bin/env python3
"""Runs the built program on schools of real sizes, and audits the sheets that it prints."""
import random
import time

from support.audit import audit, check_no_worse_than_draft
from support.large_samples import awkward_school, whole_school
from support.sheets import print_sheets


def run(school, *options):
    file = school.text(random.Random(1))
    started = time.monotonic()
    printed = print_sheets(file, *options)
    seconds = time.monotonic() - started
    report = audit(school, printed)
    check_no_worse_than_draft(report, file)
    reasons, waits = report.reasons, report.waits
    print(
        f"{len(school.families)} families {' '.join(options)}: {len(reasons)} unmet, longest wait "
        f"{max(waits)}, average {sum(waits) / len(waits):.1f}, in {seconds:.1f} s"
    )
    return len(reasons), max(waits)


if __name__ == "__main__":
    school = whole_school(families=300, teachers=60, interpreters=4)
    draft_unmet, draft_wait = run(school, "--rounds", "0")
    unmet, longest_wait = run(school)
    assert unmet < draft_unmet and longest_wait < draft_wait / 2
    # 13 of the 1,032 requests are more than their teachers have time for.
    assert unmet <= 25 and longest_wait <= 40

    run(awkward_school(), "--rounds", "30")
    run(whole_school(families=200, teachers=90, interpreters=4, subjects=(6, 8)), "--rounds", "30")
    run(whole_school(families=2000, teachers=300, interpreters=16), "--rounds", "10")
