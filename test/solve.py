#!/usr/bin/env python3
"""Solves saved puzzles of every kind from their pictures, and marks each one's key."""

import itertools
from pathlib import Path

from helpers.program import succeed
from helpers.solver import solve


def solve_each(sizes, aim_counts, flags=""):
    for seed, ((width, height), bounces, aims) in enumerate(itertools.product(sizes, range(1, 6), aim_counts)):
        options = f"--seed {seed} --bounces {bounces} --aims {aims} --width {width} --height {height}{flags}"
        succeed(f"{options} --out p.svg --key k.svg")
        solve(options, Path("p.svg").read_text(), Path("k.svg").read_text())


solve_each([(8, 8), (16, 16), (8, 16), (16, 8), (12, 10), (11, 13)], range(2, 9))
solve_each([(16, 16), (8, 12), (15, 10), (12, 10)], [2, 5, 8], " --on-grid")
solve_each([(16, 16), (8, 8), (12, 10)], range(2, 9), " --hint")
