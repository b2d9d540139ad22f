#!/usr/bin/env python3
"""Runs the built program on lists that have some sure gifts, and some long shots.

The search is short, unless the argument is "full", as in slow/sure_gifts.sh.
"""
import os
import re
import subprocess
import sys
from pathlib import Path

SEARCH = [] if sys.argv[1:] == ["full"] else "--rounds 10 --practice 4096 --games 40000".split()

FIVE = range(5)
LINES = (
    [[5 * row + column for column in FIVE] for row in FIVE]
    + [[5 * row + column for row in FIVE] for column in FIVE]
    + [[6 * i for i in FIVE], [4 * i + 4 for i in FIVE]]
)


def run(chances, guests, *options):
    return subprocess.run(
        [os.environ["PROGRAM"], "--guests", str(guests), *options],
        input="".join(f"Gift {gift}, {chance}%\n" for gift, chance in enumerate(chances, 1)),
        stdout=subprocess.PIPE,
        encoding="utf-8",
        check=True,
    ).stdout


def figure(output, label):
    """Returns a percentage for the printed cards."""
    return float(re.search(rf"^{label} +([\d.]+)%", output, re.MULTILINE)[1])


for chances, guests in [([100] * 12 + [3] * 24, 25), ([100] * 10 + [0] * 24, 40)]:
    output = run(chances, guests, *SEARCH)
    best, worst = figure(output, "Best card's chance"), figure(output, "Worst card's chance")
    assert 50 / guests <= worst and best <= 200 / guests, (chances, guests, best, worst)
    assert figure(output, "No winner") <= 5, output

# Only the first eight gifts can come, and every card has to have a line of them.
for options in [SEARCH, ["--rounds", "1", "--practice", "1"]]:
    squares = re.findall(r"Gift \d+|FREE", run([100] * 8 + [0] * 16, 100, *options))
    can_come = [square == "FREE" or int(square.split()[1]) <= 8 for square in squares]
    cards = [can_come[at : at + 25] for at in range(0, len(can_come), 25)]
    can_win = sum(any(all(card[square] for square in line) for line in LINES) for card in cards)
    assert can_win == 100, (options, can_win)

# With many sure gifts, the game is still even, and isn't nearly always won early.
sample = re.findall(r"(\d+)%", (Path(__file__).parent / "../samples/gifts.txt").read_text())
half_sure, mostly_bought = [100] * 25 + [5] * 25, [100] * 36 + sample[36:]
for chances, guests in [(half_sure, 30), (half_sure, 40), (mostly_bought, 40)]:
    for seed in range(1, 6):
        output = run(chances, guests, "--seed", str(seed), *SEARCH)
        case = (len(chances), guests, seed, output[output.index("Odds from") :][:600])
        assert figure(output, "Won early, in the first half") <= 65, case
        assert figure(output, "A tie") <= 35 and figure(output, "No winner") <= 5, case
        best, worst = figure(output, "Best card's chance"), figure(output, "Worst card's chance")
        assert best <= 2 * worst, case
