#!/usr/bin/env python3
"""Prints sheets.html from Chromium, and measures the pages."""

import os
import re
import shutil
import subprocess
import sys
import zlib
from pathlib import Path

POINTS_PER_MM = 72 / 25.4

browser = shutil.which("chromium")
if not browser:
    Path(os.environ["SKIP_FILE"]).write_text("there's no chromium to print from")
    sys.exit()


def print_to_pdf(page):
    flags = ["--headless", "--no-sandbox", f"--user-data-dir={Path('profile').resolve()}", "--print-to-pdf=out.pdf"]
    subprocess.run([browser, *flags, page], check=True, capture_output=True, timeout=120)
    return Path("out.pdf").read_bytes()


def page_drawings(pdf):
    for number in re.findall(rb"/Contents (\d+) 0 R", pdf):
        yield zlib.decompress(re.search(rb"\n%s 0 obj.*?stream\n(.*?)endstream" % number, pdf, re.S)[1])


for sheets, options in [(2, ""), (40, ""), (3, "--hint --width 16 --height 16")]:
    subprocess.run([os.environ["PROGRAM"], *f"--set {sheets} --dir set --seed 1 {options}".split()], check=True)
    os.rename("set/sheets.html", "alone.html")
    shutil.rmtree("set")
    pdf = print_to_pdf("alone.html")

    sizes = re.findall(rb"/MediaBox \[0 0 (\S+) (\S+)\]", pdf)
    assert [[round(float(side) / POINTS_PER_MM) for side in size] for size in sizes] == [[210, 297]] * sheets

    # A sheet begins with its white background, in its own units, which have to come out as millimeters.
    drawings = list(page_drawings(pdf))
    assert len(drawings) == sheets
    for drawing in drawings:
        before, _ = drawing.split(b"\n0 0 210 297 re\n")
        outer, inner = map(float, re.findall(rb"(\S+) 0 0 \S+ \S+ \S+ cm", before))
        assert abs(outer * inner / POINTS_PER_MM - 1) < 0.001, "a square isn't 1 cm"
