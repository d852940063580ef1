#!/usr/bin/env python3
"""Runs the built program with each kind of standard input, and expects the same output from all.

A file that's redirected to it is read at any offset, as a named one is. One that has been partly
read, or is open for writing too, is read in order, as a pipe is.
"""
import pathlib
import subprocess

COMMANDS = ["group --top 3000", "group - --top 3000", "preview --new pairs --top 3000"]

# The file `headed` is `stacks` with a line before it that isn't a report.
WAYS = [
    '"$PROGRAM" {} < stacks',
    '"$PROGRAM" {} 0<> stacks',
    '{{ read -r header; "$PROGRAM" {}; }} < headed',
]


def shell(line):
    done = subprocess.run(line, shell=True, capture_output=True, text=True, timeout=120)
    return done.returncode, done.stdout, done.stderr


def outcome_of(text):
    """Returns how `group` ends, once every way of giving it the text has agreed with a pipe."""
    pathlib.Path("stacks").write_bytes(text.encode())
    pathlib.Path("headed").write_bytes(f"not a report\n{text}".encode())
    outcomes = [shell(f'cat stacks | "$PROGRAM" {command}') for command in COMMANDS]
    for command, expected in zip(COMMANDS, outcomes):
        for way in WAYS:
            assert shell(way.format(command)) == expected, way.format(command)
    return outcomes[0]


def test_small_inputs():
    expected = "2 reports in 1 group\n\n#1  2 reports (100.0%): 1 2\n"
    expected += "    line 1: a: 1 2\n    line 3: 1 2 2\n"
    assert outcome_of("a: 1 2\n\n1 2 2\n") == (0, expected, "")
    assert outcome_of("\ufeffa: 1 2\r\n\r\n1 2 2") == (0, expected, "")
    assert outcome_of("") == (0, "0 reports in 0 groups\n", "")


def test_a_file_of_one_page():
    """Files in /sys give this size, so the program doesn't trust it."""
    for size in [4095, 4096, 4097]:
        assert outcome_of("1 2\n" * 1023 + "3" * (size - 4092))[1].startswith("1,024 reports in 2 ")


def test_a_bad_line():
    problem = "standard input, line 2: 'x' isn't a function number from 0 to 4294967295"
    assert outcome_of("1\nx\n") == (1, "", f"squeeze: {problem}\n")


def test_a_file_that_is_read_again():
    """It has several pieces, and its repeats come so late that their signatures are recalled."""
    first_times = [f"{2 * at} 7 1\n" for at in range(1, 500_001)]
    _, output, _ = outcome_of("".join(first_times + first_times[::250]))
    assert output.startswith("502,000 reports in 500,000 groups\n")
    assert "    line 499751: 999502 7 1\n    line 502000: 999502 7 1\n" in output


def test_a_line_that_was_read_is_left_out():
    pathlib.Path("stacks").write_text("1\n2\n")
    _, output, _ = shell('{ read -r first; "$PROGRAM" group; } < stacks')
    assert output == "1 report in 1 group\n\n#1  1 report (100.0%): 2\n    line 1: 2\n"
    _, output, _ = shell('{ read -r first; read -r second; "$PROGRAM" group; } < stacks')
    assert output == "0 reports in 0 groups\n"


pathlib.Path("pairs").write_text("".join(f"same {4 * at + 2} {4 * at + 4}\n" for at in range(1000)))
test_small_inputs()
test_a_file_of_one_page()
test_a_bad_line()
test_a_file_that_is_read_again()
test_a_line_that_was_read_is_left_out()
