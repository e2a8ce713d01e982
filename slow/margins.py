#!/usr/bin/env python3
"""Has Chromium draw saved pages with real fonts, and checks that all the ink is inside the margins.

Run it after `stet build`, as `PROGRAM=tmp/main slow/margins.py`.
"""
import json
import os
import re
import subprocess
import tempfile
from pathlib import Path

# For each page, this finds the shape that's nearest to an edge, leaving out the white background.
MEASURE = """<script>
const nearest = [...document.querySelectorAll("svg")].map(page => {
  const paper = page.getBoundingClientRect();
  return [...page.querySelectorAll("rect, text, path")].slice(1).map(shape => {
    const box = shape.getBoundingClientRect();
    const pixels = Math.min(
      box.left - paper.left, box.top - paper.top, paper.right - box.right, paper.bottom - box.bottom);
    return [pixels * 25.4 / 96, shape.textContent];
  }).reduce((a, b) => a[0] <= b[0] ? a : b);
});
document.body.textContent = JSON.stringify(nearest);
</script>"""


def save_pages(options, folder):
    """Returns the first page and the last two, of the worksheet and of the key."""
    command = [os.environ["PROGRAM"], "--out", folder, *options.split()]
    subprocess.run(command, check=True, stdout=subprocess.DEVNULL)
    count = len(os.listdir(folder)) // 2
    endings = [""] + [f"-page-{number}" for number in (count - 1, count) if number > 1]
    names = [f"{kind}{ending}.svg" for kind in ("worksheet", "key") for ending in endings]
    return [Path(folder, name).read_text(encoding="utf-8") for name in names]


def measure(pages, folder):
    html = Path(folder, "all.html")
    html.write_text("<meta charset=utf-8><body>" + "".join(pages) + MEASURE, encoding="utf-8")
    sandbox = ["--no-sandbox"] if os.environ.get("STET_NO_BROWSER_SANDBOX") else []
    command = ["chromium", "--headless", *sandbox, "--dump-dom", html.as_uri()]
    shown = subprocess.check_output(command, encoding="utf-8", stderr=subprocess.DEVNULL, timeout=300)
    return json.loads(re.search(r"<body>(.*)</body>", shown, re.S)[1])


# The usual sheet, the longest rows, and then footers of every length up to the longest.
requests = ["--seed 3 --count 12", "--keys 1+/ --digits 4 --max-par 200 --count 3222 --seed 1"]
for length in range(1, 19):
    for keys in ("7+-x/", "37+-x/ --no-hints", "37+-x/ --no-hints --target 111"):
        requests.append(f"--keys {keys} --max-par {2**63 - 1} --seed {'8' * length}")
requests.append(f"--keys 5678+- --digits 4 -n 1000 --max-par {2**63 - 1} --seed {-2**63} --no-hints")
requests.append(f"{requests[-1]} --target 5524")

with tempfile.TemporaryDirectory() as scratch:
    pages = [
        page
        for options in requests
        for paper in ("a4", "letter")
        for page in save_pages(f"{options} --paper {paper}", f"{scratch}/pages")
    ]
    nearest = measure(pages, scratch)

too_near = [f"{mm:.1f} mm: {words}" for mm, words in nearest if mm < 6]
assert len(nearest) == len(pages) and not too_near, "\n".join(too_near)
print(f"On {len(pages)} pages, nothing is within {min(nearest)[0]:.2f} mm of an edge")
