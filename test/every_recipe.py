#!/usr/bin/env python3
"""Makes a puzzle with every combination of options, and checks that each is the one it always was."""

import hashlib
import itertools
import os
import re
import subprocess

# A teacher gets the key to a printed sheet from its footer. If this changes, sheets that were printed
# earlier get the wrong keys. It covers the layouts and the answers, but not how they're drawn.
KNOWN_PUZZLES = "60914a319ce5f6acc7ef63380b66eb5792db4b6420b054263065f31c2a8de7ec"

PIECE = re.compile(r"""<g class='(floor|shooter|target|blocker|aim)'>.*? c?x="(.*?)" c?y="(.*?)" """, re.S)


def describe(sheet, key):
    """Returns the answer, and where each piece and aim is, in millimeters from the floor's corner."""
    (_, left, top), *pieces = PIECE.findall(sheet.partition("<g class='legend'>")[0])
    layout = [f"{name} {float(x) - float(left):g} {float(y) - float(top):g}" for name, x, y in pieces]
    return ", ".join([re.search(r"key: aim (\w)", key)[1], *layout])


if __name__ == "__main__":
    digest = hashlib.sha256()
    recipes = itertools.product(range(8, 17), range(8, 17), range(1, 6), range(2, 9))
    for seed, (width, height, bounces, aims) in enumerate(recipes):
        options = f"--seed {seed} --bounces {bounces} --aims {aims} --width {width} --height {height}"
        command = [os.environ["PROGRAM"], *options.split(), "--key", "/dev/stdout"]
        pages = subprocess.run(command, check=True, stdout=subprocess.PIPE, text=True).stdout
        sheet, key, _ = pages.split("</svg>")
        digest.update(f"{options}: {describe(sheet, key)}\n".encode())

    assert digest.hexdigest() == KNOWN_PUZZLES, f"a seed makes a different puzzle: {digest.hexdigest()}"
