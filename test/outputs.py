#!/usr/bin/env python3
"""Sends the pages to files by way of standard output, which the simulated machine can't redirect."""

import subprocess

for command in ["--key p.svg > p.svg", "--out p.svg --key /dev/stdout > p.svg"]:
    code = subprocess.run(f'"$PROGRAM" --seed 7 {command}', shell=True).returncode
    assert code == 2, f"a page was lost, and the exit code is {code}: {command}"
