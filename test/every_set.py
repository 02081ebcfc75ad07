#!/usr/bin/env python3
"""Makes the largest sets that the usual yard has to fill, and checks that each is the one it always was."""

import hashlib
import itertools
import os
import re
import subprocess
import tempfile
from pathlib import Path

# If this changes, a list of answers that was printed earlier has a footer that makes another set.
KNOWN_SETS = "f093fcbe11046e2c5976edbdb8346fae52b357bea5cc14672fee9f0dfa070278"


def make(options):
    """Returns each sheet's seed and winning letter."""
    with tempfile.TemporaryDirectory(dir=".") as folder:
        subprocess.run([os.environ["PROGRAM"], *options.split(), "--dir", folder], check=True, stdout=subprocess.PIPE)
        keys = [file.read_text() for file in sorted(Path(folder).glob("key-*"))]
    return [(int(re.search(r"--seed (\d+)", key)[1]), re.search(r"key: aim (\w)", key)[1]) for key in keys]


if __name__ == "__main__":
    digest = hashlib.sha256()
    for bounces, up_to in itertools.combinations_with_replacement(range(1, 6), 2):
        choices = [f"--set 40 --aims {aims}" for aims in range(2, 9)] + [f"--set {8 * (up_to - bounces + 1)} --on-grid"]
        for seed, choice in enumerate(choices):
            digest.update(repr(make(f"{choice} --bounces {bounces} --up-to {up_to} --seed {seed}")).encode())

    assert digest.hexdigest() == KNOWN_SETS, f"a seed makes a different set: {digest.hexdigest()}"
