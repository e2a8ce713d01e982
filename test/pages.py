#!/usr/bin/env python3
"""Runs the built program, and marks what it prints and saves using only what's written there."""
import functools
import heapq
import operator
import os
import re
import subprocess
from fractions import Fraction
from xml.etree import ElementTree

OPERATORS = {"+": operator.add, "−": operator.sub, "×": operator.mul, "÷": Fraction}
SVG = "{http://www.w3.org/2000/svg}"
PAPERS = {"a4": ("210mm", "297mm"), "letter": ("215.9mm", "279.4mm")}


def read_page(path, paper):
    """Returns the working keys, the display's largest number, and the words in each row."""
    page = ElementTree.parse(path)
    assert (page.getroot().get("width"), page.getroot().get("height")) == PAPERS[paper], path
    words = "|".join(text.text for text in page.iter(SVG + "text"))
    header, *rows = re.split(r"\|\d+\. Make\|", words.split("|Sheet ")[0])
    if later := re.search(r"\|Working keys:\|(.*)\|Display: 0 to (\d+)", header):
        keys, largest = set(later[1].split("|")), int(later[2])
    else:
        keys = {title.text[0] for title in page.iter(SVG + "title") if title.text.endswith(" works")}
        largest = int(re.search(r"from 0 to (\d+)", header)[1])
    return keys, largest, [row.split("|") for row in rows]


def read_folder(folder, paper):
    """Returns the keys, the largest number, and the rows of the worksheet and of the key."""
    keys, largest, _ = read_page(f"{folder}/worksheet.svg", paper)
    questions, answers = [], []
    page_count = (len(os.listdir(folder)) + 1) // 2
    for ending in [".svg"] + [f"-page-{number}.svg" for number in range(2, page_count + 1)]:
        *asked_on, asked = read_page(f"{folder}/worksheet{ending}", paper)
        *answered_on, answered = read_page(f"{folder}/key{ending}", paper)
        assert asked_on == answered_on == [keys, largest] and len(asked) == len(answered), ending
        questions += asked
        answers += answered
    return keys, largest, questions, answers


def displays(presses):
    total, pending, entry = 0, "+", ""
    for press in presses:
        if press.isdigit():
            entry += press
            yield int(entry)
        else:
            total, pending, entry = OPERATORS[pending](total, int(entry)), press, ""
            yield total


@functools.cache
def obvious_presses(keys, largest):
    """The fewest presses that reach each number with only + and −, counting the last =."""
    typable = [(len(str(n)) + 1, n) for n in range(largest + 1) if set(str(n)) <= keys]
    fewest, queue = {}, sorted(typable)
    while queue:
        presses, total = heapq.heappop(queue)
        if total in fewest:
            continue
        fewest[total] = presses
        for symbol in keys & {"+", "−"}:
            for more, operand in typable:
                answer = OPERATORS[symbol](total, operand)
                if 0 <= answer <= largest and answer not in fewest:
                    heapq.heappush(queue, (presses + more, answer))
    return fewest


def hint_for(remark, target, presses, shown, keys, largest):
    """Checks one of the key's remarks on a solution, and returns the hint that goes with it."""
    if remark == "divides":
        assert "÷" in presses, (target, remark)
        return "Division helps."
    if remark.startswith("overshoots"):
        assert remark == f"overshoots to {max(shown)}" and max(shown) > target, (target, remark)
        return "Go past it, then come back."
    slow = obvious_presses(frozenset(keys), largest)[target]
    assert remark == f"would take {slow} presses without × or ÷", (target, remark)
    assert slow >= len(presses) + 3, (target, remark)
    assert "×" in presses or "÷" in presses, (target, remark)
    return "Multiplying saves presses." if "×" in presses else "Division helps."


def check_printed(printed, keys, largest, answers):
    """The terminal has to give the same calculator and answers as the saved key."""
    header, *blocks, _ = [block.splitlines() for block in printed.split("\n\n")]
    assert sorted(header[1].removeprefix("Working keys: ").split()) == sorted(keys), header
    assert header[2] == f"Display: 0 to {largest}" and len(blocks) == len(answers), header
    for at, (target, par, explanation, *cells) in enumerate(answers):
        title, presses, shown = blocks[at]
        assert title == f"{at + 1}. Make {target}, {par} ({explanation})", title
        assert presses.split() == ["press", *cells[::2]], title
        assert shown.split() == ["display", *cells[1::2]], title


def check(options, count, paper="a4"):
    options += f" --paper {paper}"
    command = [os.environ["PROGRAM"], "--out", "pages", "--count", str(count), *options.split()]
    printed = subprocess.check_output(command, encoding="utf-8")
    keys, largest, questions, answers = read_folder("pages", paper)
    assert len(keys) <= 7, options
    assert len(questions) == len(answers) == len({row[0] for row in questions}) == count, options
    assert set(re.findall(r"--target (\d+)", options)) <= {row[0] for row in questions}, options
    check_printed(printed, keys, largest, answers)
    for question, (target, par, explanation, *cells) in zip(questions, answers):
        where = f"{options}: target {target}"
        presses, shown = cells[::2], [int(number) for number in cells[1::2]]
        assert question[:2] == [target, par] and par == f"par {len(presses)}", where
        assert set(presses) <= keys and not set(target) <= keys, where
        assert shown == list(displays(presses)) and shown[-1] == int(target), where
        assert all(0 <= number <= largest for number in shown), where
        remarks = explanation.split("; ")
        hints = [hint_for(remark, int(target), presses, shown, keys, largest) for remark in remarks]
        assert question[2:] == [f"Hint: {hints[0]}"], where


for digits in (2, 3, 4):
    for seed in range(10):
        check(f"--digits {digits} --seed {seed}", count=8)
        check(f"--digits {digits} --seed {seed} --target {10 ** (digits - 1)}", count=8)

# Every target, including one whose saving comes from ÷ in the key, though × would do as well.
check("--keys 37+-x/ --max-par 30 --seed 1", count=556)

# The most numbers to type, and then very long routes, each with nearly all of its targets.
check("--keys 56789- --digits 4 --max-par 1000 --seed 1", count=9000)
check("--keys 9- --digits 4 --max-par 1000 --seed 1", count=1100)
check("--keys 56789- --digits 4 --max-par 1000 --seed 1 --target 1234", count=9000)

# The longest route that any calculator has.
for paper in PAPERS:
    check("--keys 1+/ --digits 4 --max-par 200 --seed 1", count=3222, paper=paper)
