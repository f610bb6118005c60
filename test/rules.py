#!/usr/bin/env python3
"""Runs the built program by files of rules: against a model in exact fractions, and for speed."""
import os
import random
import subprocess
from collections import Counter, defaultdict
from decimal import ROUND_UP, Context
from fractions import Fraction
from itertools import combinations

# Each field's rule, and then its absolute bound, its percentage and its turn.
RULES = {
    "plain": ("exact", None, None, None),
    "imu": ("within 0.5", "0.5", None, None),
    "thrust": ("within 2%", None, "2", None),
    "alt": ("within 0.05 or 150%", "0.05", "150", None),
    "heading": ("within 0.05 wrap 360", "0.05", None, "360"),
}
VALUES = [None, "nan", "9" * 38, "-" + "9" * 38, "9" * 39, *"""
    0 -0.0 0.04 .5 0.51 98 100 1e2 102 -100 -20 359.99 720.05 3.4e38 1e-60 2e-7 0.1234561
""".split()]


def write(name, lines):
    with open(name, "w") as file:
        file.writelines(f"{line}\n" for line in lines)


def write_logs(rows):
    for at, log in enumerate("abc"):
        write(log, (" ".join([f"@{cycle}", *(f"{k}={v}" for k, v in row[at].items() if v)])
                    for cycle, row in enumerate(rows)))


def run(out, options, exit_code):
    """Returns the processor time that it took."""
    command = [os.environ["PROGRAM"], "a", "b", "c", "--once", "--out", out, *options]
    _, status, usage = os.wait4(subprocess.Popen(command, stdout=subprocess.DEVNULL).pid, 0)
    assert os.waitstatus_to_exitcode(status) == exit_code, out
    return usage.ru_utime


def compare(name, first, second):
    """Returns whether two values agree, and their gap if they have one."""
    if first == second or {first, second} & {None, "nan"}:
        return first == second, None
    bound, percent, turn = (text and Fraction(text) for text in RULES[name][1:])
    x, y = Fraction(first), Fraction(second)
    gap = min((x - y) % turn, (y - x) % turn) if turn else abs(x - y)
    return (bound and gap <= bound) or (percent and gap <= max(abs(x), abs(y)) * percent / 100), gap


def rounded(gap):
    number = Context(prec=6, rounding=ROUND_UP).divide(gap.numerator, gap.denominator).normalize()
    return f"{number:f}" if -6 <= number.adjusted() < 9 else f"{number:e}".replace("+", "")


def summary(rows):
    named, gaps = defaultdict(dict), defaultdict(list)
    for cycle, row in enumerate(rows):
        names, pairs = set(), set()
        for (x, first), (y, second) in combinations(zip("ABC", row), 2):
            for name in RULES:
                agree, gap = compare(name, first[name], second[name])
                if not agree:
                    names.add(name)
                    pairs.add(x + y)
                    gaps[name] += [] if gap is None else [(gap, -cycle)]
        odd = [f"{each} odd" for each in "ABC" if all(each in pair for pair in pairs)]
        for name in names:
            named[name][cycle] = odd[0] if len(pairs) == 2 else "disputed"

    for name, verdicts in sorted(named.items(), key=lambda item: (-len(item[1]), item[0])):
        split = ", ".join(f"{kind} {n}" for kind, n in sorted(Counter(verdicts.values()).items()))
        line = f"field {name}: differed {len(verdicts)} ({split}), first at cycle {min(verdicts)}"
        if gaps[name]:
            gap, cycle = max(gaps[name])
            line += f", widest gap {rounded(gap)} at cycle {-cycle}"
        yield line


def draw_row():
    usual = {name: random.choice(VALUES) for name in RULES}
    return [{name: random.choice(VALUES) if random.random() < 0.2 else value
             for name, value in usual.items()} for _ in "abc"]


def check_against_model():
    write("rules", (f"{name} {rule[0]}" for name, rule in RULES.items()))
    for seed in range(100):
        random.seed(seed)
        rows = [draw_row() for _ in range(1 + seed % 20)]
        write_logs(rows)
        expected = list(summary(rows))
        run(f"out{seed}", ["--rules", "rules"], exit_code=1 if expected else 0)
        found = open(f"out{seed}/fields.txt").read().splitlines()
        assert found == expected, (seed, found, expected)


def check_speed():
    write_logs([[{f"s{n}_x": f"{n}.00{at}" for n in range(300)} for at in range(3)]] * 2000)
    write("rules", (f"*s{n}_* within 0.005" for n in range(300)))
    options = [f"--tolerance=s{n}_x=0.005" for n in range(300)]
    times = [(run(f"rules{n}", ["--rules", "rules"], 0), run(f"options{n}", options, 0))
             for n in range(3)]
    by_rules, by_options = map(min, zip(*times))
    assert by_rules <= 2 * by_options, times


check_against_model()
check_speed()
