#!/usr/bin/env python3
"""Runs the built program on marks and a table that use thousands of letters. It takes a second."""
import random

from harness import report_of, save

random.seed(1)
letters = [chr(0x4E00 + number) for number in range(6000)]
groups = [letters[at:at + 3] for at in range(0, len(letters), 3)]
for group in random.sample(groups, 600):
    group.append(random.choice(letters))  # Some lines overlap.


def any_word(size):
    return "".join(random.choices(letters, k=size))


marks = [any_word(random.randint(2, 5)) for _ in range(20_000)]
near = [mark[:-1] + random.choice(groups[letters.index(mark[-1]) // 3]) for mark in marks[:100]]
others = [any_word(random.randint(2, 4)) for _ in range(50_000)]

save(marks=marks, table=map(" ".join, groups), names=near + others)
report = report_of("names", timeout=30)
assert "\nChecked 50,100 names" in report, report[-100:]
for at, name in enumerate(near):
    assert f"  {name} (line {at + 1}): " in report, name
