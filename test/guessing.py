#!/usr/bin/env python3
"""Counts each letter's wins with the options that share them out least evenly. See README.md."""

import collections
import os
import re
import subprocess

SEEDS = range(400)


def answer(options):
    command = [os.environ["PROGRAM"], *options.split(), "--key", "/dev/stdout"]
    pages = subprocess.run(command, check=True, stdout=subprocess.PIPE, text=True).stdout
    return re.search(r"key: aim (\w)", pages)[1]


for width, height, bounces in [(8, 9, 5), (9, 8, 5), (11, 8, 4), (8, 8, 4)]:
    options = f"--width {width} --height {height} --bounces {bounces} --aims 8"
    wins = collections.Counter(answer(f"{options} --seed {seed}") for seed in SEEDS)
    assert sorted(wins) == list("ABCDEFGH"), f"a letter never wins with {options}: {wins}"
    assert max(wins.values()) <= len(SEEDS) * 3 // 10, f"a letter wins too often with {options}: {wins}"
