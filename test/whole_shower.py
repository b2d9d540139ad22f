#!/usr/bin/env python3
"""Saves a shower with the built program, reads its pages as a browser would, and calls games.

The cards here come from the pages alone, so this checks that the pages, the printout and the called
game all have the same ones.
"""
import csv
import os
import random
import subprocess
from html.parser import HTMLParser
from pathlib import Path

PROGRAM = os.environ["PROGRAM"]
GIFTS = ["I <3 Mom bib", "Brush & comb", "&lt;b&gt;", "</span><script>", "<!-- hat", "Bébé robe"]
GIFTS += ['"Duck"', "#1 Dad mug", "🧸", "שמיכה", "{name}", "A very soft handmade quilt, in blue"]
GIFTS += [f"Gift {number}" for number in range(20)]
GUESTS = ["Zoë O'Neil", "</title></h1>", "Lee, Ann & Bo", "שרה", "Jo"]
TITLES = [f"Card {number} ({name})" for number, name in enumerate(GUESTS, 1)]
FREE = "* FREE *"

FIVE = range(5)
LINES = {f"row {row + 1}": [5 * row + column for column in FIVE] for row in FIVE}
LINES |= {f"column {column + 1}": [5 * row + column for row in FIVE] for column in FIVE}
LINES["diagonal from top left"] = [6 * i for i in FIVE]
LINES["diagonal from top right"] = [4 * i + 4 for i in FIVE]


def run(options, typed=""):
    command = [PROGRAM, *options.split()]
    return subprocess.run(command, input=typed, capture_output=True, encoding="utf-8", check=True)


class Page(HTMLParser):
    """Has all the text that the page shows."""

    def __init__(self, path):
        super().__init__()
        self.texts = []
        self.feed(path.read_text("utf-8"))

    def handle_data(self, text):
        if text.strip() and self.lasttag not in ("title", "style"):
            self.texts.append(text)


def read_printed(drawing):
    """Returns the title and the squares of a card in the printout."""
    title, *lines = drawing.splitlines()
    squares, row = [""] * 25, 0
    for line in lines:
        row += line.startswith("├")
        for column, cell in enumerate(line.split("│")[1:-1]):
            squares[5 * row + column] += cell
    return [title] + [" ".join(square.split()) for square in squares]


def expected_answers(cards, presents):
    marked, answers, first_bingos = {FREE}, [], {}

    def to_go(card, line):
        return sum(card[square] not in marked for square in LINES[line])

    for turn, gift in enumerate(presents, 1):
        marked.add(gift)
        answers.append(f"Present {turn}: {gift}")
        for title, card in cards.items():
            lines = [line for line in LINES if to_go(card, line) == 0]
            if lines and title not in first_bingos:
                first_bingos[title] = turn
                answers.append(f"Bingo! {title}: {', '.join(lines)}")

    needs = {title: min(to_go(card, line) for line in LINES) for title, card in cards.items()}
    scores = first_bingos or needs
    least = min(scores.values())
    best = [title for title in cards if scores.get(title) == least]
    if not first_bingos:
        return answers + [f"No winner. Closest, with {least} to go: {', '.join(best)}"]
    outcome = "Winner" if len(best) == 1 else "Tie"
    return answers + [f"{outcome} at present {least}: {', '.join(best)}"]


with open("gifts", "w", encoding="utf-8", newline="") as sheet:
    csv.writer(sheet).writerows((gift, "70%") for gift in GIFTS)
Path("guests").write_text("\n".join(GUESTS), "utf-8")
printout = run("gifts --names guests --save shower --rounds 2 --practice 512 --games 100").stdout

cards = {}
for number, title in enumerate(TITLES, 1):
    shown = Page(Path(f"shower/card-{number}.html")).texts
    assert shown == read_printed(printout.split("\n\n")[number - 1]), shown
    assert shown[0] == title and len(shown) == 26, shown
    cards[title] = shown[1:]

rng, endings = random.Random(1), set()
for _ in range(100):
    presents = rng.sample(GIFTS, rng.randint(0, len(GIFTS)))
    answers = run("--call shower", "".join(f"{gift}\n" for gift in presents)).stdout.splitlines()
    assert answers == expected_answers(cards, presents), answers
    endings.add(answers[-1].split()[0])
assert endings == {"Winner", "Tie", "No"}, endings

# On a real pipe too, an answer comes before the input ends.
pipes = {"stdin": subprocess.PIPE, "stdout": subprocess.PIPE}
with subprocess.Popen([PROGRAM, "--call", "shower"], **pipes) as process:
    process.stdin.write(b"gift 3\n")
    process.stdin.flush()
    assert process.stdout.readline() == b"Present 1: Gift 3\n"
    process.communicate()
