#!/usr/bin/env python3
"""Runs each command that README.md shows after a `$`, and checks that it prints just what's shown."""
import os
import re
import subprocess
from pathlib import Path

readme = (Path(__file__).parent.parent / "README.md").read_text(encoding="utf-8")
steps = re.findall(r"^    \$ (.*)\n((?:    (?!\$ ).*\n)*)", readme, re.MULTILINE)
assert steps, "README.md has no example"

os.symlink(os.environ["PROGRAM"], "baselines")
os.environ["PATH"] = os.getcwd() + os.pathsep + os.environ["PATH"]
for command, shown in steps:
    ended = subprocess.run(command, shell=True, check=True, stdout=subprocess.PIPE, stderr=subprocess.STDOUT, text=True)
    assert ended.stdout == re.sub(r"^    ", "", shown, flags=re.MULTILINE), (command, ended.stdout)
