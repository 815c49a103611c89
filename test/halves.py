#!/usr/bin/env python3
"""Runs an optimized build on a million Chinese names, with a table that also writes 2,000 letters
as their two halves. It has to take under ten seconds on four cores."""
import hashlib
import itertools
import os
import random
import resource
import subprocess

from harness import report_of, save

random.seed(1)
letters = [chr(0x4E00 + number) for number in range(6000)]
odds = list(itertools.accumulate(1 / (number + 10) for number in range(6000)))


def any_word():
    return "".join(random.choices(letters, cum_weights=odds, k=random.randint(2, 6)))


def processor_seconds():
    used = resource.getrusage(resource.RUSAGE_CHILDREN)
    return used.ru_utime + used.ru_stime


marks = [any_word() for _ in range(20_000)]
names = [any_word() + ".cn" for _ in range(1_000_000)]
table = [" ".join(letters[at::2000]) for at in range(2000)]
halves = random.sample([left + right for left in letters[:400] for right in letters[:400]], 2000)
table += [f"{whole} {pair}" for whole, pair in zip(random.sample(letters, 2000), halves)]
save(marks=marks, table=table, names=names)

program = os.path.abspath("optimized")
source = os.path.join(os.path.dirname(__file__), "../src/main.stet")
subprocess.check_call(["stet", "build", source, "-o", program])

# Unlike the time on the clock, this doesn't depend on the cores, or on what else is running.
before = processor_seconds()
report = report_of("names", program=program)
seconds = processor_seconds() - before

assert report.endswith("\nChecked 1,000,000 names, and 34,980 matched.\n"), report[-100:]
assert hashlib.sha256(report.encode()).hexdigest().startswith("755b1e969a980b9469beaf94f52ec3b5")
assert seconds < 4 * 10, f"it took {seconds:.0f} s of processor time"
