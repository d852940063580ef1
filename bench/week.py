"""Writes a busy week of triage to the current folder: the load that the program is tuned on.

Usage: python3 week.py [REPORTS]

For each of `small` and `scattered` function numbers it writes KIND.week, the first fifth of that as
KIND.day, the full rules as KIND.full, and those that miss 30 wrappers as KIND.rules. At the default
of 15 million reports that's 14 GB. compare.py times a program on them.
"""
import itertools
import multiprocessing
import random
import sys

FUNCTIONS = 200_000
WRAPPERS = 3_000
MISSED_WRAPPERS = 30
PAIRS = 2_000
BUGS = 20_000
OVERFLOW_FRAMES = 256
PIECES = 500


class Week:
    def __init__(self, number_limit):
        rng = random.Random(1)
        numbers = [str(number) for number in rng.sample(range(number_limit), FUNCTIONS)]
        self.wrappers, functions = numbers[:WRAPPERS], numbers[WRAPPERS:]
        self.pairs = list(zip(functions[:PAIRS], functions[PAIRS : 2 * PAIRS]))
        self.twins = dict(self.pairs + [(b, a) for a, b in self.pairs])
        self.retained = rng.sample(functions, 5)
        self.bugs = [new_bug(rng, functions) for _ in range(BUGS)]
        self.weights = list(itertools.accumulate(1 / rank for rank in range(1, BUGS + 1)))

    def rules(self, missed):
        lines = [f"ignore {wrapper}" for wrapper in self.wrappers[missed:]]
        lines += [f"same {a} {b}" for a, b in self.pairs]
        lines += [f"retain {function}" for function in self.retained]
        return "\n".join(lines) + "\n"

    def stack(self, rng, bug):
        top, cycle, overflows, paths = bug
        if overflows:
            frames = (top + cycle * OVERFLOW_FRAMES)[:OVERFLOW_FRAMES]
        else:
            frames = top + cycle * rng.randint(1, 4) + rng.choice(paths)
        chance, stack = rng.random, []
        for frame in frames:
            while chance() < 0.3:
                stack.append(self.wrappers[int(chance() * WRAPPERS)])
            stack.append(self.twins[frame] if frame in self.twins and chance() < 0.5 else frame)
        return " ".join(stack[:OVERFLOW_FRAMES])


def new_bug(rng, functions):
    top = rng.sample(functions, rng.randint(3, 6))
    overflows = rng.random() < 1 / 50
    cycle = rng.sample(functions, rng.randint(1, 4)) if overflows or rng.random() < 0.25 else []
    longest = 42 - len(top) - 3 * len(cycle)
    paths = [rng.sample(functions, rng.randint(7, longest)) for _ in range(rng.randint(1, 20))]
    return top, cycle, overflows, paths


def piece_text(first):
    rng = random.Random(first)
    bugs = rng.choices(week.bugs, cum_weights=week.weights, k=piece_size)
    return "".join(f"crash-{first + at}: {week.stack(rng, bug)}\n" for at, bug in enumerate(bugs))


piece_size = (int(sys.argv[1]) if sys.argv[1:] else 15_000_000) // PIECES
for kind, number_limit in [("small", 400_000), ("scattered", 1 << 32)]:
    week = Week(number_limit)
    for name, missed in [("rules", MISSED_WRAPPERS), ("full", 0)]:
        with open(f"{kind}.{name}", "w") as file:
            file.write(week.rules(missed))

    # The workers are forked, so that they inherit `week`.
    with multiprocessing.get_context("fork").Pool() as pool:
        with open(f"{kind}.week", "w") as whole, open(f"{kind}.day", "w") as day:
            firsts = range(0, PIECES * piece_size, piece_size)
            for at, text in enumerate(pool.imap(piece_text, firsts)):
                whole.write(text)
                if at < PIECES // 5:
                    day.write(text)
