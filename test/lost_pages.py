#!/usr/bin/env python3
"""Loses one page in each way that a real machine can, and sees that no file is touched."""

import itertools
import os
import resource
import signal
import subprocess
from pathlib import Path

from helpers.checks import check, empty_folder
from helpers.program import STDOUT, closed_pipe, output_options, run

CLOSED_PIPE = (141, -signal.SIGPIPE)  # A shell shows both as 141.


def state():
    """A file that had been replaced and then put back would have a new inode."""
    return {file.name: (file.lstat().st_ino, file.lstat().st_mtime_ns, file.is_file() and file.read_bytes()) for file in Path().iterdir()}


def expect_untouched(out, key, codes=(3,), stdout=subprocess.PIPE, max_kb=None):
    def limit():
        if max_kb is not None:
            resource.setrlimit(resource.RLIMIT_FSIZE, (max_kb * 1024, max_kb * 1024))

    for is_old in (False, True):
        with empty_folder():
            os.mkdir("folder")
            os.symlink("linked.svg", "link")
            for old in ("p.svg", "k.svg", "linked.svg") * is_old:
                Path(old).write_text(f"last week's {old}")

            before = state()
            options = f"--seed 2 {output_options(out, key)}"
            result = run(options, stdout=stdout, preexec_fn=limit)
            assert result.returncode in codes and bool(result.stderr) == (codes != CLOSED_PIPE), result
            assert state() == before, f"{options} changed a file, with old files {is_old}"
            assert not result.stdout or out in (None, STDOUT), f"{options} printed the key to a puzzle that it lost"


@check
def one_page_goes_to_a_place_that_cannot_take_it():
    for good, bad in itertools.product(["p.svg", "link", STDOUT], ["missing/k.svg", "folder", "/dev/full"]):
        expect_untouched(good, bad)
        expect_untouched(bad, good)


@check
def a_page_is_over_the_limit_on_a_files_size():
    # The puzzle is under 32 KB, and the key is over.
    for (out, key), max_kb in itertools.product([("p.svg", "k.svg"), ("link", "k.svg"), ("p.svg", "link"), (None, "k.svg")], [0, 8, 32]):
        expect_untouched(out, key, max_kb=max_kb)
    expect_untouched("p.svg", STDOUT, max_kb=8)


@check
def standard_output_is_full_or_closed():
    for out, key in [(None, "k.svg"), (STDOUT, "link"), ("p.svg", STDOUT), ("link", STDOUT)]:
        expect_untouched(out, key, stdout=open("/dev/full", "w"))
        expect_untouched(out, key, CLOSED_PIPE, stdout=closed_pipe())
