#!/usr/bin/env python3
"""Runs each command that README.md shows, and checks that it prints what's shown."""
import os
import pathlib
import re
import subprocess

PROGRAM = os.path.abspath(os.environ["PROGRAM"])
PROJECT = pathlib.Path(__file__).resolve().parent.parent

blocks = re.findall(r"^```console\n(.*?)^```$", (PROJECT / "README.md").read_text(), re.M | re.S)
examples = re.split(r"^\$ ", "".join(blocks), flags=re.M)[1:]
assert examples
for example in examples:
    command, shown = example.split("\n", 1)
    words = [PROGRAM if word == "tmp/main" else word for word in command.split()]
    printed = subprocess.check_output(words, cwd=PROJECT, text=True)
    assert printed == shown, f"{command} printed:\n{printed}"
