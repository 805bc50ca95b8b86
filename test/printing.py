#!/usr/bin/env python3
"""Checks what the office relies on when it prints: separate runs agree, and lost output is reported."""
import os
import random
import subprocess

from support.large_samples import awkward_school
from support.sheets import print_sheets

file = awkward_school().text(random.Random(1))

kinds = ["summary", "unmet", "slips", "doors", "interpreters"]
one_by_one = [print_sheets(file, "--rounds", "5", "--only", kind) for kind in kinds]
assert "\f".join(one_by_one) == print_sheets(file, "--rounds", "5")


def check_lost(output):
    command = [os.environ["PROGRAM"], "-", "--rounds", "0"]
    lost = subprocess.run(command, input=file, encoding="utf-8", stdout=output, stderr=subprocess.PIPE)
    assert lost.returncode == 3 and lost.stderr.startswith("the output is incomplete: "), lost


# A pipe that nobody reads stands in for a printer that has gone away.
reading, writing = os.pipe()
os.close(reading)
check_lost(writing)

if os.path.exists("/dev/full"):
    with open("/dev/full", "w") as full_disk:
        check_lost(full_disk)
