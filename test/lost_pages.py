#!/usr/bin/env python3
"""Loses one page in each way that a real machine can, and sees that no file is touched."""

import itertools
import os
import resource
import signal
import subprocess
import tempfile
from pathlib import Path

COMMAND = [os.environ["PROGRAM"], "--seed", "2"]
STDOUT = "/dev/stdout"
CLOSED_PIPE = (141, -signal.SIGPIPE)  # A shell shows both as 141.


def state(folder):
    """A file that had been replaced and then put back would have a new inode."""
    return {file.name: (file.lstat().st_ino, file.lstat().st_mtime_ns, file.is_file() and file.read_bytes()) for file in folder.iterdir()}


def closed_pipe():
    reader, writer = os.pipe()
    os.close(reader)
    return os.fdopen(writer, "w")


def expect_untouched(out, key, codes=(3,), stdout=subprocess.PIPE, max_kb=None):
    def limit():
        if max_kb is not None:
            resource.setrlimit(resource.RLIMIT_FSIZE, (max_kb * 1024, max_kb * 1024))

    for is_old in (False, True):
        with tempfile.TemporaryDirectory(dir=".") as name:
            folder = Path(name)
            (folder / "folder").mkdir()
            (folder / "link").symlink_to("linked.svg")
            for old in ("p.svg", "k.svg", "linked.svg") * is_old:
                (folder / old).write_text(f"last week's {old}")

            before = state(folder)
            options = ["--key", key] + (["--out", out] if out else [])
            run = subprocess.run(COMMAND + options, cwd=folder, stdout=stdout, stderr=subprocess.PIPE, preexec_fn=limit)
            assert run.returncode in codes and bool(run.stderr) == (codes != CLOSED_PIPE), run
            assert state(folder) == before, f"{options} changed a file, with old files {is_old}"
            assert not run.stdout or out in (None, STDOUT), f"{options} printed the key to a puzzle that it lost"


for good, bad in itertools.product(["p.svg", "link", STDOUT], ["missing/k.svg", "folder", "/dev/full"]):
    expect_untouched(good, bad)
    expect_untouched(bad, good)

# The puzzle is under 32 KB, and the key is over.
for (out, key), max_kb in itertools.product([("p.svg", "k.svg"), ("link", "k.svg"), ("p.svg", "link"), (None, "k.svg")], [0, 8, 32]):
    expect_untouched(out, key, max_kb=max_kb)
expect_untouched("p.svg", STDOUT, max_kb=8)

for out, key in [(None, "k.svg"), (STDOUT, "link"), ("p.svg", STDOUT), ("link", STDOUT)]:
    expect_untouched(out, key, stdout=open("/dev/full", "w"))
    expect_untouched(out, key, CLOSED_PIPE, stdout=closed_pipe())

# Named pipes still get their pages, the puzzle first.
subprocess.run([*COMMAND, "--out", "p.svg", "--key", "k.svg"], check=True)
os.mkfifo("first")
os.mkfifo("second")
for out, key in [("first", "second"), ("first", "new-k.svg"), ("new-p.svg", "second")]:
    run = subprocess.Popen([*COMMAND, "--out", out, "--key", key])
    piped = {name: Path(name).read_text() for name in (out, key) if Path(name).is_fifo()}
    assert run.wait() == 0
    assert [piped.get(name) or Path(name).read_text() for name in (out, key)] == [Path(name).read_text() for name in ("p.svg", "k.svg")]

# So does a link to standard output.
os.symlink(STDOUT, "to-stdout")
for options, page in [("--out to-stdout --key new-k.svg", "p.svg"), ("--out new-p.svg --key to-stdout", "k.svg")]:
    run = subprocess.run(COMMAND + options.split(), capture_output=True, text=True)
    assert (run.returncode, run.stdout, run.stderr) == (0, Path(page).read_text(), ""), run
