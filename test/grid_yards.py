#!/usr/bin/env python3
"""Checks which yards suit --on-grid, as README.md says, and that their seeds keep their puzzles."""

import hashlib
import itertools

from helpers.program import STDOUT, make_puzzle, make_set, run
from helpers.reading import describe

# If this changes, sheets that were printed earlier get the wrong keys.
KNOWN_PUZZLES = "893a796c42865be377f82101fc08d27e6e76d7e1b23c22af64b467bae9310b5b"

# With five aims, these yards have no layout from this many bounces on.
NO_LAYOUT = {
    (11, 11): 3, (11, 13): 3, (13, 13): 3,
    (8, 11): 5, (9, 9): 5, (9, 10): 5, (9, 11): 5, (10, 11): 5, (15, 15): 5,
}

# With five aims, a set of eight sheets a level can rise this far. Each side runs from 8 to 16.
HIGHEST_LEVEL = [
    "334354555",
    "323253355",
    "433354555",
    "323242545",
    "555455555",
    "434252445",
    "535554555",
    "555454545",
    "555555555",
]

digest = hashlib.sha256()
for seed, (width, height) in enumerate(itertools.product(range(8, 17), repeat=2)):
    yard = f"--on-grid --seed {seed} --width {width} --height {height}"
    for bounces in range(1, 6):
        options = f"{yard} --bounces {bounces}"
        if bounces < NO_LAYOUT.get((min(width, height), max(width, height)), 6):
            digest.update(describe(*make_puzzle(options)).encode())
        else:
            assert run(f"{options} --key {STDOUT}").returncode == 1, options

    level = int(HIGHEST_LEVEL[height - 8][width - 8])
    make_set(f"{yard} --set {8 * level} --bounces 1 --up-to {level}")

assert digest.hexdigest() == KNOWN_PUZZLES, f"a seed makes a different puzzle: {digest.hexdigest()}"
