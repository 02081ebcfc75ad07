#!/usr/bin/env python3
"""Prints pages from Chromium with its default settings, and measures them."""

import os
import re
import shutil
import subprocess
import sys
import zlib
from pathlib import Path

from helpers.program import succeed

POINTS_PER_MM = 72 / 25.4
UPRIGHT, SIDEWAYS = (210, 297), (297, 210)

browser = shutil.which("chromium")
if not browser:
    Path(os.environ["SKIP_FILE"]).write_text("there's no chromium to print from")
    sys.exit()


def print_to_pdf(page):
    flags = ["--headless", "--no-sandbox", f"--user-data-dir={Path('profile').resolve()}", "--print-to-pdf=out.pdf"]
    subprocess.run([browser, *flags, page], check=True, capture_output=True, timeout=120)
    return Path("out.pdf").read_bytes()


def page_drawings(pdf):
    for number in re.findall(rb"/Contents (\d+) 0 R", pdf):
        yield zlib.decompress(re.search(rb"\n%s 0 obj.*?stream\n(.*?)endstream" % number, pdf, re.S)[1])


def expect_printed(file, size, count=1):
    pdf = print_to_pdf(file)
    boxes = re.findall(rb"/MediaBox \[0 0 (\S+) (\S+)\]", pdf)
    sizes = [tuple(round(float(side) / POINTS_PER_MM) for side in box) for box in boxes]
    assert sizes == [size] * count, f"{file} prints on {sizes}"

    # A page begins with its white background, in its own units, which have to come out as millimeters.
    drawings = list(page_drawings(pdf))
    assert len(drawings) == count
    for drawing in drawings:
        before, _ = drawing.split(b"\n0 0 %d %d re\n" % size)
        outer, inner = map(float, re.findall(rb"(\S+) 0 0 \S+ \S+ \S+ cm", before))
        assert abs(outer * inner / POINTS_PER_MM - 1) < 0.001, f"{file} isn't at full size"


for sheets, options in [(2, ""), (40, ""), (3, "--hint --width 16 --height 16")]:
    succeed(f"--set {sheets} --dir set --seed 1 {options}")
    os.rename("set/sheets.html", "alone.html")
    shutil.rmtree("set")
    expect_printed("alone.html", UPRIGHT, sheets)

succeed("--seed 1 --out p.svg --key k.svg")
expect_printed("p.svg", UPRIGHT)
expect_printed("k.svg", SIDEWAYS)

# Every picture in a set's folder is printed, whatever kind it is, and then the fullest of each kind.
succeed("--set 2 --dir small --seed 2 --bounces 1 --aims 2 --width 8 --height 8 --on-grid")
succeed("--set 40 --dir large --seed 3 --bounces 5 --aims 8 --width 16 --height 16 --hint")
for file in [*sorted(Path("small").glob("*.svg")), *(Path("large", f"{name}.svg") for name in ("sheet-40", "key-40", "answers"))]:
    expect_printed(file, SIDEWAYS if file.name.startswith("key") else UPRIGHT)
