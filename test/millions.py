#!/usr/bin/env python3
"""Runs the built program on large inputs whose groups are known, because they were planted.

It writes the inputs to the current folder, and prints how long each run took.
"""
import collections
import os
import random
import re
import subprocess
import time

PROGRAM = os.environ["PROGRAM"]
REPORTS = 3_000_000
BUGS = 4_000
LOOKS_PER_BUG = 40
WRAPPERS = range(100_000, 102_000)
CLONE_OFFSET = 200_000  # Each of the first 1,000 functions has a clone this far above it.

rng = random.Random(1)


def run(arguments, stdin=None):
    start = time.monotonic()
    done = subprocess.run(
        [PROGRAM, *arguments.split()], input=stdin, stdout=subprocess.PIPE, check=True
    )
    print(f"{time.monotonic() - start:6.2f} s  {arguments}")
    return done.stdout.decode()


def write(name, lines):
    with open(name, "w") as file:
        file.writelines(f"{line}\n" for line in lines)


def spelled(frames):
    return " ".join(map(str, frames))


def groups_in(output):
    found = re.findall(r"^#\d+  ([\d,]+) reports? \(.*?\): (.*)$", output, re.MULTILINE)
    return [(signature, int(count.replace(",", ""))) for count, signature in found]


def cluttered(bug):
    """Returns one way that a bug's stack may look, with recursion, clones and wrappers."""
    frames = list(bug)
    if rng.random() < 0.4:
        length = rng.choice([1, 1, 1, 2, 2, 3, 5, 8])
        at = rng.randrange(len(frames) - length + 1)
        frames[at:at] = frames[at : at + length] * rng.choice([1, 1, 2, 3, 5, 20])
    stack = []
    for frame in frames:
        while rng.random() < 0.35:
            stack.append(rng.choice(WRAPPERS))
        stack.append(frame + CLONE_OFFSET if frame < 1000 and rng.random() < 0.5 else frame)
    return spelled(stack)


def test_planted_bugs():
    bugs = [rng.sample(range(50_000), rng.randint(8, 24)) for _ in range(BUGS)]
    looks = [(spelled(bug), cluttered(bug)) for bug in bugs for _ in range(LOOKS_PER_BUG)]
    weights = [1 / (1 + at // LOOKS_PER_BUG) for at in range(len(looks))]
    reports = rng.choices(looks, weights, k=REPORTS)
    write("stacks", (f"crash-{at}: {stack}" for at, (_, stack) in enumerate(reports)))
    clones = [f"same {function} {function + CLONE_OFFSET}" for function in range(1000)]
    write("rules", [f"ignore {WRAPPERS[0]}-{WRAPPERS[-1]}", *clones])

    # Like the program, most_common breaks a tie by which came first.
    expected = collections.Counter(signature for signature, _ in reports).most_common()
    output = run(f"group stacks --rules rules --top {BUGS}")
    assert output.startswith(f"{REPORTS:,} reports in {len(expected):,} groups\n")
    assert groups_in(output) == expected
    examples = re.findall(r"^    line (\d+): (.*)$", output, re.MULTILINE)
    assert len(examples) == sum(min(count, 3) for _, count in expected)
    for line, text in examples:
        assert text == f"crash-{int(line) - 1}: {reports[int(line) - 1][1]}"

    # Ignoring everything empties every stack, so each look of a bug gets a group of its own.
    write("everything", ["ignore 0-4294967295"])
    looks_seen = collections.Counter(signature for signature, _ in set(reports))
    splits = sum(count > 1 for count in looks_seen.values())
    assert run("preview stacks --rules rules --new everything").startswith(
        f"{REPORTS:,} reports in {len(expected):,} groups under the old rules, "
        f"and in {sum(looks_seen.values()):,} under the new\n0 merges, {splits:,} splits, "
    )


def test_where_it_crashed():
    """Each bug has many callers, or overflows at any point of its cycle, and may end in abort."""
    looks = []
    for bug in range(BUGS):
        own = list(range(10 + 8 * bug, 18 + 8 * bug))
        for _ in range(10):
            callers = rng.sample(range(50_000, 60_000), rng.randint(0, 20))
            retained = [9] * rng.randint(0, 1)
            if bug % 50 == 49:
                cycle, first = own[: 1 + bug // 50 % 8], rng.randrange(8)
                stack = [1, 2] + (cycle * 300)[first : first + rng.randint(100, 250)]
                signature = f"{spelled(cycle + retained)} (overflow)"
            else:
                stack = [1, 2] * (bug % 2) + own[:4]
                signature = spelled(stack + retained)
            looks.append((signature, spelled(stack + callers + retained)))
    reports = rng.choices(looks, k=REPORTS)
    write("callers", (stack for _, stack in reports))
    write("by-crash", ["depth 4", "through 1-2", "overflow 100", "retain 9"])
    expected = collections.Counter(signature for signature, _ in reports).most_common()
    assert groups_in(run(f"group callers --rules by-crash --top {2 * BUGS}")) == expected

    summary = run("preview callers --new by-crash").splitlines()
    assert summary[0].endswith(f"and in {len(expected):,} under the new")


def test_in_the_handler():
    """Most stacks begin in the handler, which calls the bugs' own functions and may crash too."""
    looks = []
    for bug in range(BUGS):
        own = list(range(10 + 4 * bug, 14 + 4 * bug))
        for _ in range(10):
            top = []
            for _ in range(rng.choice([0, 1, 1, 2])):
                top += rng.sample(range(10, 4 * BUGS), rng.randint(0, 8))
                top.append(rng.choice([7, WRAPPERS[5]]))
            callers = rng.sample(range(50_000, 60_000), rng.randint(0, 20))
            looks.append((spelled(own), spelled(top + own + callers)))
    reports = rng.choices(looks, k=REPORTS)
    write("handled", (stack for _, stack in reports))
    rules = ["depth 4", f"ignore {WRAPPERS[0]}-{WRAPPERS[-1]}"]
    write("no-handler", rules)
    write("handler", [*rules, f"handler 7 {WRAPPERS[5]}"])
    expected = collections.Counter(signature for signature, _ in reports).most_common()
    assert groups_in(run(f"group handled --rules handler --top {BUGS}")) == expected

    summary = run("preview handled --rules no-handler --new handler").splitlines()
    assert summary[0].endswith(f"and in {len(expected):,} under the new")


def test_a_group_for_each_report():
    """The function numbers are scattered, as hashes would be, and 100,000 are wrappers."""
    wrappers = [2 * half + 1 for half in rng.sample(range(1 << 31), 100_000)]
    write("scattered-rules", (f"ignore {wrapper}" for wrapper in wrappers))
    calls = [f"{2 * rng.getrandbits(31)} {wrapper}" for wrapper in wrappers]
    callers = [" ".join(rng.sample(calls, 6)) for _ in range(50_000)]
    write("unique", (f"{2 * at} {rng.choice(callers)}" for at in range(2_000_000)))
    output = run("group unique --rules scattered-rules --top 1")
    assert output.startswith("2,000,000 reports in 2,000,000 groups\n")
    assert len(groups_in(output)[0][0].split()) == 7


def test_late_repeats():
    """Nothing comes twice until the end, so those signatures have to be recalled from the file."""
    first_times = [f"{2 * at} 7 1" for at in range(1, 500_001)]
    repeats = first_times[::100]
    stacks = "".join(f"{stack}\n" for stack in first_times + repeats)
    write("late", stacks.splitlines())
    output = run("group late --top 6000")
    assert output.startswith("505,000 reports in 500,000 groups\n")
    singles = [stack for at, stack in enumerate(first_times) if at % 100][:1000]
    assert groups_in(output) == [(each, 2) for each in repeats] + [(each, 1) for each in singles]
    assert output == run("group --top 6000", stacks.encode())

    write("pairs", (f"same {4 * at + 2} {4 * at + 4}" for at in range(3000)))
    output = run("preview late --new pairs --top 2000")
    assert "\n3,000 merges, 0 splits, 494,000 groups with the same reports as before\n" in output
    assert output == run("preview --new pairs --top 2000", stacks.encode())


def test_a_late_bad_line():
    """The cores read the file's pieces at once, and the first of the bad lines is the one named."""
    write("bad", ["1 2 3"] * 2_000_000 + ["4 x", "5 6"] * 1_000_000)
    done = subprocess.run([PROGRAM, "group", "bad"], capture_output=True, text=True)
    assert (done.returncode, done.stdout) == (1, "")
    assert "bad, line 2000001: 'x' isn't a function number" in done.stderr


def test_a_zeroed_block():
    """The block begins in one report's name and ends in another's."""
    stacks = bytearray("".join(f"crash-{at}: 17 42\n" for at in range(100_000)).encode())
    stacks[4096:8192] = bytes(4096)
    with open("zeroed", "wb") as file:
        file.write(stacks)
    for arguments in ["group zeroed", "group"]:
        done = subprocess.run([PROGRAM, *arguments.split()], input=stacks, capture_output=True)
        assert (done.returncode, done.stdout) == (1, b"")
        assert b", line 248: the line has a zero byte" in done.stderr


def test_a_huge_bad_word():
    """A damaged export, or a deep stack with the wrong separator, is one word of megabytes."""
    for word, problem in [
        ("\0" * 10_000_000, "the line has a zero byte"),
        ("\1" * 10_000_000, "'" + "\ufffd" * 40 + "...' isn't"),
        ("7;" * 500_000, "'" + "7;" * 20 + "...' isn't"),
    ]:
        write("damaged", [word])
        for arguments in ["group damaged", "group", "group --rules damaged"]:
            command = [PROGRAM, *arguments.split()]
            done = subprocess.run(command, input=word.encode(), capture_output=True)
            assert (done.returncode, done.stdout) == (1, b"")
            assert len(done.stderr) < 300, f"{arguments} printed {len(done.stderr):,} bytes"
            assert f", line 1: {problem}" in done.stderr.decode()


def test_a_very_deep_stack():
    """It's longer than a piece of the input, whether that's a pipe or a file."""
    stacks = f"1 {'2 3 4 ' * 3_000_000}5\n1 2 3 4 5"
    assert groups_in(run("group --examples 0", stacks.encode())) == [("1 2 3 4 5", 2)]
    write("deep", [stacks])
    assert groups_in(run("group deep --examples 0")) == [("1 2 3 4 5", 2)]

    # The run is 9 million frames, so the second limit is just missed wherever the search begins.
    write("reached", ["overflow 9000000", "depth 2"])
    output = run("group deep --rules reached --examples 0")
    assert groups_in(output) == [("2 3 4 (overflow)", 1), ("1 2", 1)]
    write("missed", ["overflow 9000001", "depth 2"])
    assert groups_in(run("group deep --rules missed --examples 0")) == [("1 2", 2)]

    # The last handler frame is at one end of it or the other.
    write("first", ["handler 1"])
    assert groups_in(run("group deep --rules first --examples 0")) == [("2 3 4 5", 2)]
    write("last", ["handler 3", "retain 1", "overflow 16"])
    assert groups_in(run("group deep --rules last --examples 0")) == [("1 4 5", 2)]


def test_runs_that_fall_short():
    """A search that started again at each frame of these would take hours."""
    write("short", [("7 " * 999_999 + "8 ") * 4, "9 " * 3_000_000 + "7 " * 1_000_000])
    write("million", ["overflow 1000000", "depth 1", "retain 9"])
    output = run("group short --rules million --examples 0")
    assert groups_in(output) == [("7", 1), ("9 " * 3_000_000 + "7 (overflow)", 1)]


test_planted_bugs()
test_where_it_crashed()
test_in_the_handler()
test_a_group_for_each_report()
test_late_repeats()
test_a_late_bad_line()
test_a_zeroed_block()
test_a_huge_bad_word()
test_a_very_deep_stack()
test_runs_that_fall_short()
