"""Measures a preview's memory as the same million pairs of groups get more and more reports.

Usage: python3 pairs.py PROGRAM

It writes 820 MB to the current folder. It fails if the last size takes a fifth more memory than the
one before, which has a quarter of the reports. Both are large enough to be given huge pages.
"""
import os
import pathlib
import random
import subprocess
import sys

REPEATS = [1, 16, 64]


def megabytes(arguments, stdin=None):
    command = [sys.argv[1], "preview", *arguments, "--rules", "pairs.old", "--new", "pairs.new"]
    process = subprocess.Popen(command, stdin=stdin, stdout=subprocess.DEVNULL)
    _, status, usage = os.wait4(process.pid, 0)
    assert status == 0
    return usage.ru_maxrss // 1024


# The text is built a line at a time, since a child's peak memory starts at its parent's.
rng, million = random.Random(1), bytearray()
for _ in range(1_000_000):
    million += b"%d 7 %d\n" % (100 + rng.randrange(5000), 10_000 + rng.randrange(5000))
pathlib.Path("pairs.old").write_text("depth 1\n")
pathlib.Path("pairs.new").write_text("depth 1\nhandler 7\n")

peaks = []
for repeats in REPEATS:
    with open("pairs.stacks", "wb") as file:
        file.writelines([million] * repeats)
    with subprocess.Popen(["cat", "pairs.stacks"], stdout=subprocess.PIPE) as cat:
        peaks.append((megabytes(["pairs.stacks"]), megabytes([], cat.stdout)))
    print(f"{repeats:3} million reports: {peaks[-1][0]} MB from a file, {peaks[-1][1]} from a pipe")
assert all(last < 1.2 * before for before, last in zip(*peaks[-2:]))
