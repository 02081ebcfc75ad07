#!/usr/bin/env python3
"""Makes a puzzle with every combination of options, and checks that each is the one it always was."""

import hashlib
import itertools

from helpers.program import make_puzzle
from helpers.reading import describe

# A teacher gets the key to a printed sheet from its footer. If this changes, sheets that were printed
# earlier get the wrong keys. It covers the layouts and the answers, but not how they're drawn.
KNOWN_PUZZLES = "60914a319ce5f6acc7ef63380b66eb5792db4b6420b054263065f31c2a8de7ec"

digest = hashlib.sha256()
recipes = itertools.product(range(8, 17), range(8, 17), range(1, 6), range(2, 9))
for seed, (width, height, bounces, aims) in enumerate(recipes):
    options = f"--seed {seed} --bounces {bounces} --aims {aims} --width {width} --height {height}"
    digest.update(f"{options}: {describe(*make_puzzle(options))}\n".encode())

assert digest.hexdigest() == KNOWN_PUZZLES, f"a seed makes a different puzzle: {digest.hexdigest()}"
