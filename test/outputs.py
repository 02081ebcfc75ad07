#!/usr/bin/env python3
"""Sends the two pages to every pair of places, by every kind of name, and sees where they end up.

It's a script because the simulated machine can't redirect standard output.
"""

import itertools
import os
import subprocess
import tempfile
from pathlib import Path

STDOUT = "/dev/stdout"
PIPE = "the pipe"
FILES = {"a.svg": "a.svg", "./a.svg": "a.svg", "link": "a.svg", "hard": "a.svg", "b.svg": "b.svg"}
COMMAND = [os.environ["PROGRAM"], "--seed", "7"]

PUZZLE = subprocess.check_output([*COMMAND, "--key", "k.svg"])
KEY = Path("k.svg").read_bytes()


def check(folder, out, key, stdout, is_old):
    def read(name):
        return (folder / name).read_bytes() if (folder / name).exists() else None

    def place(name):
        return FILES.get(name, stdout)

    def arrived(name):
        return run.stdout if place(name) == PIPE else read(name if name in FILES else stdout)

    (folder / "link").symlink_to("a.svg")
    if is_old:
        (folder / "a.svg").write_text("last week's puzzle")
        (folder / "b.svg").write_text("last week's key")
        os.link(folder / "a.svg", folder / "hard")

    output = subprocess.PIPE if stdout == PIPE else (folder / stdout).open("w")
    before = {name: read(name) for name in FILES}
    options = ["--key", key] + (["--out", out] if out else [])
    run = subprocess.run(COMMAND + options, cwd=folder, stdout=output, stderr=subprocess.PIPE)

    if place(out) != place(key):
        assert (run.returncode, arrived(out), arrived(key)) == (0, PUZZLE, KEY), "a page is astray"
    elif out is None and stdout == PIPE:
        assert (run.returncode, run.stdout) == (0, PUZZLE + KEY), "they aren't printed in turn"
    else:
        assert run.returncode == 2 and run.stderr, "one place for both pages isn't refused"
        for name, old in before.items():
            assert read(name) == old, f"{name} has changed"


names = [*FILES, STDOUT]
failures = []
for case in itertools.product([None, *names], names, [PIPE, "a.svg", "b.svg"], [False, True]):
    out, key, stdout, is_old = case
    if "hard" in (out, key) and not is_old:
        continue  # There's no hard link to a file that isn't there yet.
    with tempfile.TemporaryDirectory(dir=".") as folder:
        try:
            check(Path(folder), *case)
        except AssertionError as reason:
            failures.append(f"--out {out} --key {key} > {stdout}, old files {is_old}: {reason}")

assert not failures, "\n".join([*failures, f"{len(failures)} cases failed"])
