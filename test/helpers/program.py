"""Runs the built program. Options are given as one string, which is split at its spaces."""

import os
import subprocess
import tempfile
from pathlib import Path

STDOUT = "/dev/stdout"
CAPTURED = {"stdout": subprocess.PIPE, "stderr": subprocess.PIPE, "text": True}


def command(options):
    return [os.environ["PROGRAM"], *options.split()]


def output_options(out, key):
    """The puzzle is printed if `out` is None."""
    return f"--key {key}" + (f" --out {out}" if out else "")


def run(options, **settings):
    """Returns how the run ended, and what it printed. The settings are those of subprocess.run."""
    return subprocess.run(command(options), **(CAPTURED | settings))


def run_in_shell(options, redirection, **settings):
    """Is like `run`, for what only a shell does, such as closing standard output."""
    shell = ["sh", "-c", f'"$@" {redirection}; exit $?', "sh", *command(options)]
    return subprocess.run(shell, **(CAPTURED | settings))


def start(options):
    """Returns a process that's still running."""
    return subprocess.Popen(command(options), **CAPTURED)


def succeed(options, **settings):
    """Returns what a run printed, and fails the test if the run fails."""
    result = run(options, **settings)
    assert result.returncode == 0, result
    return result.stdout


def make_puzzle(options):
    """Returns the sheet and the key."""
    sheet, key, _ = succeed(f"{options} --key {STDOUT}").split("</svg>\n")
    return f"{sheet}</svg>\n", f"{key}</svg>\n"


def make_set(options):
    """Returns the keys in order, and leaves no files."""
    with tempfile.TemporaryDirectory(dir=".") as folder:
        succeed(f"{options} --dir {folder}")
        return [file.read_text() for file in sorted(Path(folder).glob("key-*"))]


def closed_pipe():
    """Returns a standard output that nobody is reading."""
    reader, writer = os.pipe()
    os.close(reader)
    return os.fdopen(writer, "w")
