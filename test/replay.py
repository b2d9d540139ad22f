#!/usr/bin/env python3
"""Runs the built program, reads the cards back from what it printed, and plays them again here.

Nothing is shared with the program, not even its random numbers, so this checks the whole way from
the host's list to the printed odds.
"""
import os
import random
import re
import subprocess

GUESTS = 8
GAMES = 20_000
CHANCES = {f"Gift{i}": 98 - 2 * i for i in range(48)}

FIVE = range(5)
LINES = (
    [[5 * row + column for column in FIVE] for row in FIVE]
    + [[5 * row + column for row in FIVE] for column in FIVE]
    + [[6 * i for i in FIVE], [4 * i + 4 for i in FIVE]]
)


def run(**popen_options):
    options = f"--guests {GUESTS} --rounds 30 --practice 32768 --games {GAMES}"
    return subprocess.run(
        [os.environ["PROGRAM"], *options.split()],
        input="".join(f"{name}, {chance}%\n" for name, chance in CHANCES.items()),
        stdout=subprocess.PIPE,
        encoding="utf-8",
        check=True,
        **popen_options,
    ).stdout


def read_cards(output):
    squares = re.findall(r"Gift\d+|FREE", output)
    return [tuple(squares[at : at + 25]) for at in range(0, len(squares), 25)]


def read_percents(output, label):
    """Returns the percentages on the line of the odds that starts with this label."""
    [line] = re.findall(rf"^{label}  .*%$", output, re.MULTILINE)
    return [float(number) for number in re.findall(r"([\d.]+)%", line)]


def play(cards, presents):
    """Returns the finishing turn, or None, and the winners."""
    opened = {"FREE"}
    lines = [[{card[square] for square in line} for line in LINES] for card in cards]
    for turn, gift in enumerate(presents, 1):
        opened.add(gift)
        winners = [guest for guest, own in enumerate(lines) if any(map(opened.issuperset, own))]
        if winners:
            return turn, winners
    return None, []


def replay(cards):
    """Returns the number of games for each label in the odds."""
    rng = random.Random(1)
    counts = {"No winner": 0, "A tie": 0, "Won early, in the first half": 0}
    counts |= {"Won in the third quarter": 0, "Won in the last quarter": 0}
    counts |= {f"Card {guest + 1}": 0 for guest in range(GUESTS)}
    for _ in range(GAMES):
        presents = [name for name, chance in CHANCES.items() if rng.randrange(100) < chance]
        rng.shuffle(presents)
        turn, winners = play(cards, presents)
        if turn is None:
            counts["No winner"] += 1
        elif turn <= len(presents) / 2:
            counts["Won early, in the first half"] += 1
        elif turn <= len(presents) * 3 / 4:
            counts["Won in the third quarter"] += 1
        else:
            counts["Won in the last quarter"] += 1
        counts["A tie"] += len(winners) > 1
        for guest in winners:
            counts[f"Card {guest + 1}"] += 1 / len(winners)
    return counts


output = run()
cards = read_cards(output)
assert len(cards) == len(set(cards)) == GUESTS, "each guest has a card of their own"
for card in cards:
    assert len(set(card)) == 25 and card[12] == "FREE", card
    assert set(card) - {"FREE"} <= set(CHANCES), card

# The two estimates have to be within four standard deviations of each other.
for label, count in replay(cards).items():
    printed, found = read_percents(output, label)[0] / 100, count / GAMES
    margin = 4 * (2 * found * (1 - found) / GAMES) ** 0.5
    assert abs(printed - found) <= margin, (label, printed, found)

# The cards have to be good ones, too.
best, random_best = read_percents(output, "Best card's chance")
worst, random_worst = read_percents(output, "Worst card's chance")
assert best - worst < min(2, (random_best - random_worst) / 4), output
early, random_early = read_percents(output, "Won early, in the first half")
assert early < min(15, random_early), output
ties, random_ties = read_percents(output, "A tie")
assert ties < min(8, random_ties), output
assert read_percents(output, "No winner")[0] < 3, output

if hasattr(os, "sched_setaffinity"):
    one_core = {min(os.sched_getaffinity(0))}
    again = run(preexec_fn=lambda: os.sched_setaffinity(0, one_core))
    assert again == output, "the output is the same on one core"
