#!/usr/bin/env python3
"""Runs the built program, and marks the pages that it saves using only what's printed on them."""
import operator
import os
import re
import subprocess
from fractions import Fraction
from xml.etree import ElementTree

OPERATORS = {"+": operator.add, "−": operator.sub, "×": operator.mul, "÷": Fraction}
SVG = "{http://www.w3.org/2000/svg}"


def read_page(path):
    """Returns the working keys, the display's largest number, and the words in each row."""
    page = ElementTree.parse(path)
    keys = {title.text[0] for title in page.iter(SVG + "title") if title.text.endswith(" works")}
    words = "|".join(text.text for text in page.iter(SVG + "text"))
    header, *rows = re.split(r"\|\d+\. Make\|", words.split("|Sheet ")[0])
    largest = int(re.search(r"from 0 to (\d+)", header)[1])
    return keys, largest, [row.split("|") for row in rows]


def displays(presses):
    total, pending, entry = 0, "+", ""
    for press in presses:
        if press.isdigit():
            entry += press
            yield int(entry)
        else:
            total, pending, entry = OPERATORS[pending](total, int(entry)), press, ""
            yield total


def check(options, count):
    command = [os.environ["PROGRAM"], "--out", "pages", "--count", str(count), *options.split()]
    subprocess.run(command, check=True, stdout=subprocess.DEVNULL)
    keys, largest, questions = read_page("pages/worksheet.svg")
    *calculator, answers = read_page("pages/key.svg")
    assert calculator == [keys, largest] and len(keys) <= 7, options
    assert len(questions) == len(answers) == len({row[0] for row in questions}) == count, options
    for question, (target, par, _, *cells) in zip(questions, answers):
        where = f"{options}: target {target}"
        presses, shown = cells[::2], [int(number) for number in cells[1::2]]
        assert question[:2] == [target, par] and par == f"par {len(presses)}", where
        assert set(presses) <= keys and not set(target) <= keys, where
        assert shown == list(displays(presses)) and shown[-1] == int(target), where
        assert all(0 <= number <= largest for number in shown), where


for digits in (2, 3, 4):
    for seed in range(10):
        check(f"--digits {digits} --seed {seed}", count=8)

# The most numbers to type, and then very long routes, each with nearly all of its targets.
check("--keys 56789- --digits 4 --max-par 1000 --seed 1", count=9000)
check("--keys 9- --digits 4 --max-par 1000 --seed 1", count=1100)
