#!/usr/bin/env python3
"""Counts each letter's wins with the options that share them out least evenly. See README.md."""

import collections

from helpers.program import make_puzzle
from helpers.reading import answer_on

SEEDS = range(400)


def answer(options):
    _, key = make_puzzle(options)
    return answer_on(key)


for width, height, bounces in [(8, 9, 5), (9, 8, 5), (11, 8, 4), (8, 8, 4)]:
    options = f"--width {width} --height {height} --bounces {bounces} --aims 8"
    wins = collections.Counter(answer(f"{options} --seed {seed}") for seed in SEEDS)
    assert sorted(wins) == list("ABCDEFGH"), f"a letter never wins with {options}: {wins}"
    assert max(wins.values()) <= len(SEEDS) * 3 // 10, f"a letter wins too often with {options}: {wins}"
