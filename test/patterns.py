#!/usr/bin/env python3
"""Looks for a pattern in the winning letters of many sets. Luck would guess one in five."""

import collections

from helpers.program import make_set
from helpers.reading import answer_on, seed_on

# What a pupil might go by, given the sheet's position, its seed and all of the earlier answers.
CLUES = {
    "nothing": lambda at, seed, earlier: None,
    "the sheet's number": lambda at, seed, earlier: at,
    "its seed": lambda at, seed, earlier: seed % 10,
    "the last answer": lambda at, seed, earlier: earlier[-1:],
    "the last two answers": lambda at, seed, earlier: earlier[-2:],
    "the answer five sheets back": lambda at, seed, earlier: earlier[-5:-4] if at >= 5 else None,
}


def seeds_and_answers(options):
    return [(seed_on(key), answer_on(key)) for key in make_set(options)]


def guesses(sets, clue):
    for sheets in sets:
        letters = "".join(letter for _, letter in sheets)
        for at, (seed, letter) in enumerate(sheets):
            yield clue(at, seed, letters[:at]), letter


# The pupil learns the likeliest letter for each clue from half of the sets, and tries it on the rest.
for options in ("--set 20", "--set 20 --bounces 1 --up-to 5 --on-grid"):
    sets = [seeds_and_answers(f"{options} --seed {seed}") for seed in range(100)]
    for name, clue in CLUES.items():
        seen = collections.Counter(guesses(sets[:50], clue))
        right = [letter == max("ABCDE", key=lambda guess: seen[sign, guess]) for sign, letter in guesses(sets[50:], clue)]
        assert sum(right) < 0.25 * len(right), f"with {options}, {name} gives away {sum(right)} in {len(right)}"
