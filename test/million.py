#!/usr/bin/env python3
"""Runs the built program with --inside on a million names of up to 63 letters and 20,000 marks."""
import random
import string

from harness import report_of, save

random.seed(1)
letters = "".join(random.choices(string.ascii_lowercase + "-", k=1_000_000))


def any_word(min_size, max_size):
    start = random.randrange(len(letters) - max_size)
    return letters[start:start + random.randint(min_size, max_size)].replace("xn--", "name")


marks = ["".join(random.choices(string.ascii_lowercase, k=6 + at % 15)) for at in range(20_000)]
labels = [any_word(5, 63) for _ in range(1_000_000)]
hidden = {50 * at + 1: mark for at, mark in enumerate(marks)}
for number, mark in hidden.items():
    labels[number - 1] = any_word(3, 20) + mark[1] + mark[0] + mark[2:] + any_word(3, 20)

save(marks=marks, table=["l 1 i", "o 0", "m rn"], names=labels)
*groups, totals = report_of("--inside", "names", timeout=45).split("\n\n")
assert totals.startswith("Checked 1,000,000 names"), totals
by_mark = {group.partition(":")[0]: group for group in groups}
for number, mark in hidden.items():
    assert f"(line {number}): contains the mark" in by_mark[mark], (number, mark)
