#!/usr/bin/env python3
"""Makes the largest sets that the usual yard has to fill, and checks that each is the one it always was."""

import hashlib
import itertools

from helpers.program import make_set
from helpers.reading import answer_on, seed_on

# If this changes, a list of answers that was printed earlier has a footer that makes another set.
KNOWN_SETS = "f093fcbe11046e2c5976edbdb8346fae52b357bea5cc14672fee9f0dfa070278"

digest = hashlib.sha256()
for bounces, up_to in itertools.combinations_with_replacement(range(1, 6), 2):
    choices = [f"--set 40 --aims {aims}" for aims in range(2, 9)] + [f"--set {8 * (up_to - bounces + 1)} --on-grid"]
    for seed, choice in enumerate(choices):
        keys = make_set(f"{choice} --bounces {bounces} --up-to {up_to} --seed {seed}")
        digest.update(repr([(seed_on(key), answer_on(key)) for key in keys]).encode())

assert digest.hexdigest() == KNOWN_SETS, f"a seed makes a different set: {digest.hexdigest()}"
