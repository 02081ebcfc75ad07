#!/usr/bin/env python3
"""Sends the two pages to every kind of place, and sees that each arrives, or that the pair is refused.

It's a script because the simulated machine can't redirect standard output. lost_pages.py has the places
that can't take a page.
"""

import itertools
import os
import subprocess
from pathlib import Path

from helpers.checks import check, empty_folder
from helpers.program import STDOUT, output_options, run, start, succeed

PIPE = "the pipe"
FILES = {"a.svg": "a.svg", "./a.svg": "a.svg", "link": "a.svg", "hard": "a.svg", "b.svg": "b.svg"}
SEED = "--seed 7"

PUZZLE = succeed(f"{SEED} --key k.svg", text=False)
KEY = Path("k.svg").read_bytes()


def read(name):
    return Path(name).read_bytes() if Path(name).exists() else None


def expect_delivered_or_refused(out, key, stdout, is_old):
    def place(name):
        return FILES.get(name, stdout)

    def arrived(name):
        return result.stdout if place(name) == PIPE else read(name if name in FILES else stdout)

    os.symlink("a.svg", "link")
    if is_old:
        Path("a.svg").write_text("last week's puzzle")
        Path("b.svg").write_text("last week's key")
        os.link("a.svg", "hard")

    output = subprocess.PIPE if stdout == PIPE else open(stdout, "w")
    before = {name: read(name) for name in FILES}
    result = run(f"{SEED} {output_options(out, key)}", stdout=output, text=False)

    if place(out) != place(key):
        assert (result.returncode, arrived(out), arrived(key)) == (0, PUZZLE, KEY), "a page is astray"
    elif out is None and stdout == PIPE:
        assert (result.returncode, result.stdout) == (0, PUZZLE + KEY), "they aren't printed in turn"
    else:
        assert result.returncode == 2 and result.stderr, "one place for both pages isn't refused"
        for name, old in before.items():
            assert read(name) == old, f"{name} has changed"


@check
def neither_page_is_lost_under_the_other_by_any_name():
    names = [*FILES, STDOUT]
    failures = []
    for out, key, stdout, is_old in itertools.product([None, *names], names, [PIPE, "a.svg", "b.svg"], [False, True]):
        if "hard" in (out, key) and not is_old:
            continue  # There's no hard link to a file that isn't there yet.
        with empty_folder():
            try:
                expect_delivered_or_refused(out, key, stdout, is_old)
            except AssertionError as reason:
                failures.append(f"--out {out} --key {key} > {stdout}, old files {is_old}: {reason}")

    assert not failures, "\n".join([*failures, f"{len(failures)} cases failed"])


@check
def named_pipes_get_their_pages_with_the_puzzle_first():
    os.mkfifo("first")
    os.mkfifo("second")
    for out, key in [("first", "second"), ("first", "k.svg"), ("p.svg", "second")]:
        process = start(f"{SEED} {output_options(out, key)}")
        piped = {name: read(name) for name in (out, key) if Path(name).is_fifo()}
        _, errors = process.communicate()
        assert process.returncode == 0, errors
        assert [piped.get(name) or read(name) for name in (out, key)] == [PUZZLE, KEY]


@check
def a_link_to_standard_output_prints_its_page():
    os.symlink(STDOUT, "to-stdout")
    for out, key, page in [("to-stdout", "k.svg", PUZZLE), ("p.svg", "to-stdout", KEY)]:
        result = run(f"{SEED} {output_options(out, key)}", text=False)
        assert (result.returncode, result.stdout, result.stderr) == (0, page, b""), result
