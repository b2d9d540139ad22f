#!/usr/bin/env python3
"""Runs the built program's default search on lists that have some sure gifts, and some long shots."""
import os
import re
import subprocess


def run(chances, guests):
    return subprocess.run(
        [os.environ["PROGRAM"], "--guests", str(guests)],
        input="".join(f"Gift {gift}, {chance}%\n" for gift, chance in enumerate(chances, 1)),
        stdout=subprocess.PIPE,
        encoding="utf-8",
        check=True,
    ).stdout


def figure(output, label):
    """Returns a percentage for the printed cards."""
    return float(re.search(rf"^{label} +([\d.]+)%", output, re.MULTILINE)[1])


for chances, guests in [([100] * 12 + [3] * 24, 25), ([100] * 10 + [0] * 24, 40)]:
    output = run(chances, guests)
    best, worst = figure(output, "Best card's chance"), figure(output, "Worst card's chance")
    assert 50 / guests <= worst and best <= 200 / guests, (chances, guests, best, worst)
    assert figure(output, "No winner") <= 5, output
