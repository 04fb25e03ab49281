#!/usr/bin/env python3
"""Has Chromium draw saved pages, and checks their pixels. proofreader.js does the looking."""
import html
import json
import os
import re
import shutil
import subprocess
import sys
import zlib
from pathlib import Path

CHROMIUM = shutil.which("chromium") or shutil.which("chromium-browser")
PROOFREADER = Path(__file__).with_name("proofreader.js").read_text()


def chromium(*options):
    # It only opens this test's own files, and its sandbox won't start for root.
    command = [CHROMIUM, "--headless", "--no-sandbox", "--user-data-dir=profile", *options]
    return subprocess.run(command, check=True, capture_output=True, text=True, timeout=120).stdout


def pages(grade, case, *options):
    command = [os.environ["PROGRAM"], "--grade", grade, "--case", str(case), *options]
    printed = subprocess.run(command, check=True, capture_output=True, text=True).stdout
    return [Path(name) for name in printed.split()]


def faults_of(page):
    svg = json.dumps(page.read_text()).replace("<", r"\u003c")
    desk = Path("desk.html")
    desk.write_text(f"<meta charset=utf-8><body><script>{PROOFREADER}\nproofread({svg})</script>")
    shown = chromium("--dump-dom", desk.resolve().as_uri())
    return json.loads(html.unescape(re.search(r"<body>(\[.*\])</body>", shown)[1]))


def check_printing(page, paper):
    svg = page.read_text()
    sized = Path("sized.svg")
    sized.write_text(svg.replace("</svg>", f"<style>@page {{ size: {paper} }}</style></svg>"))
    chromium("--no-pdf-header-footer", "--print-to-pdf=printed.pdf", sized.resolve().as_uri())
    pdf = Path("printed.pdf").read_bytes()
    assert len(re.findall(rb"/Type /Page\b", pdf)) == 1, (page, paper)

    # Words and lines are sharp if they reach the printer as text and strokes, and not as a bitmap.
    # Chromium sends a dashed line as filled shapes.
    streams = re.findall(rb">> stream\n(x.*?)\nendstream", pdf, re.DOTALL)
    drawing = b"\n".join(zlib.decompress(stream) for stream in streams).split(b"\n")
    assert drawing.count(b"BT") >= svg.count("<text"), (page, paper)
    assert drawing.count(b"S") >= svg.count("fill='none'") - svg.count("dasharray"), (page, paper)


if not CHROMIUM:
    Path(os.environ["SKIP_FILE"]).write_text("Chromium isn't installed")
    sys.exit()

CASES = [("easy", 16), ("medium", 7), ("hard", 116), ("fiendish", 372), ("fiendish", 999_999_999_999)]
# Hint pages differ only in their lists, and this is the longest of the first 4,000 fiendish ones.
hint_page = pages("fiendish", 2926, "--hint-page")[2]
# In each of these, four of the drawn tracks cross one fallen thing.
head_starts = [pages(*case, "--head-start", "6")[0] for case in [("easy", 14), ("hard", 59)]]
crowded_answer = pages("fiendish", 64)[1]
to_look_at = [page for case in CASES for page in pages(*case)] + [hint_page, *head_starts, crowded_answer]
faults = [f"{page}: {fault}" for page in to_look_at for fault in faults_of(page)]
assert not faults, "\n" + "\n".join(faults)

for page in *pages("medium", 7), hint_page, head_starts[0]:
    for paper in "A4", "letter":
        check_printing(page, paper)
