#!/usr/bin/env python3
"""Has the built program mark made-up classes, and marks them again from its printed answer key."""
import collections
import csv
import operator
import os
import random
import re
import subprocess
from fractions import Fraction

OPERATORS = {"+": operator.add, "−": operator.sub, "×": operator.mul, "÷": Fraction}
SPELLINGS = {"-": "−", "\N{EN DASH}": "−", "x": "×", "X": "×", "*": "×", "/": "÷"}
DIGITS = "0123456789"
KINDS = ["par", "over", "wrong", "blank"]
rng = random.Random(1)
seen = collections.Counter()


def run(*options):
    return subprocess.check_output([os.environ["PROGRAM"], *options], encoding="utf-8")


def press_all(presses, keys, largest):
    """Returns the last display, or the words for the first error."""
    total, pending, entry = 0, "+", ""
    for number, press in enumerate(presses, 1):
        error = None
        if press not in DIGITS + "+−×÷=":
            error = f"{press} is not a key"
        elif press not in keys:
            error = f"{press} is broken"
        elif press in DIGITS:
            if pending == "=":
                total, pending = 0, "+"
            entry += press
            if int(entry) > largest:
                error = f"{int(entry)} is too big"
        elif not entry:
            if pending != "=" or press == "=":
                error = f"{press} is out of place"
            pending = press
        elif pending == "÷" and int(entry) == 0:
            error = f"{total} ÷ 0 has no answer"
        else:
            answer = OPERATORS[pending](total, int(entry))
            if answer != int(answer):
                error = f"{total} {pending} {int(entry)} is a fraction"
            elif not 0 <= answer <= largest:
                error = f"{total} {pending} {int(entry)} is {'negative' if answer < 0 else 'too big'}"
            total, pending, entry = int(answer), press, ""
        if error:
            return f"press {number}: {error}"
    return int(entry) if entry else total


def verdict(answer, target, par, keys, largest):
    presses = [SPELLINGS.get(letter, letter) for letter in answer if letter != " "]
    if not presses:
        return "blank", "blank"
    shown = press_all(presses, keys, largest)
    if shown != target:
        return "wrong", shown if isinstance(shown, str) else f"shows {shown}"
    assert len(presses) >= par, answer
    return ("par", "par") if len(presses) == par else ("over", f"{len(presses) - par} over par")


def attempt(solution, keys):
    """The key's solution with up to three changes, in a pupil's own spelling."""
    presses = list(solution) if rng.random() < 0.95 else []
    for _ in range(rng.randrange(4)):
        at = rng.randint(0, len(presses))
        added = rng.choice(keys if rng.random() < 0.8 else DIGITS + '+−×÷(,"é٣')
        presses[at : at + rng.randrange(2)] = rng.choice([[], [added], [added], [" "]])
    return "".join(
        rng.choice([press] + [other for other in SPELLINGS if SPELLINGS[other] == press])
        for press in presses
    )


def check(options, class_size):
    heading, *blocks, _ = run(*options.split()).split("\n\n")
    keys = re.search(r"Working keys: (.*)", heading)[1].split()
    largest = int(re.search(r"0 to (\d+)", heading)[1])
    targets = [int(re.search(r"Make (\d+)", block)[1]) for block in blocks]
    solutions = [block.splitlines()[1].split()[1:] for block in blocks]

    rows, parts, tallies = [], [heading], [collections.Counter() for _ in targets]
    for _ in range(class_size):
        name, lines, score = rng.choice(["Ada", "Ng, Zoë", 'Sam "Sums" Lee']), [], 0
        rows.append([name] + [attempt(solution, keys) for solution in solutions])
        for at, answer in enumerate(rows[-1][1:]):
            kind, words = verdict(answer, targets[at], len(solutions[at]), keys, largest)
            lines.append(f"{at + 1}. {targets[at]}: {words}")
            score += {"par": 2, "over": 1}.get(kind, 0)
            tallies[at][kind] += 1
            seen[re.sub(r"^press \d+: \S+|[\d ]", "", words)] += 1
        parts.append("\n".join([f"{name}: {score} of {2 * len(targets)}", *lines]))
    counts = [", ".join(f"{tally[kind]} {kind}" for kind in KINDS) for tally in tallies]
    lines = [f"{at + 1}. {target}: {counts[at]}" for at, target in enumerate(targets)]
    parts.append("\n".join([f"Class of {class_size}", *lines, ""]))

    with open("class.csv", "w", encoding="utf-8-sig", newline="") as file:
        csv.writer(file, quoting=rng.choice([csv.QUOTE_MINIMAL, csv.QUOTE_ALL])).writerows(rows)
    printed = run(*options.split(), "--mark", "class.csv")
    for found, wanted in zip(printed.split("\n"), "\n\n".join(parts).split("\n"), strict=True):
        assert found == wanted, (options, found, wanted)
    assert os.listdir() == ["class.csv"], options


for digits in (2, 3, 4):
    for seed in range(5):
        check(f"--digits {digits} --seed {seed}", class_size=100)
    check(f"--digits {digits} --seed 7 --target {10 ** (digits - 1)}", class_size=100)

# A very large class, and then a sheet with the longest route that any calculator has.
check("--keys 05+-x/ --seed 1", class_size=10_000)
check("--keys 1+/ --digits 4 --max-par 200 --count 3222 --seed 1", class_size=5)

# Four verdicts other than an error, four errors of one key, and five of a sum.
assert len(seen) == 13, seen
