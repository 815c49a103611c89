#!/usr/bin/env python3
"""Runs the built program on a list that takes several sections, and checks its report as a reader
would: by making each slip that it describes. A plain search says which matches there should be."""
import random
import re

from harness import report_of, run, save

NAME_COUNT = 2_000_000
GROUPS = [["m", "rn"], ["l", "1", "i"], ["o", "0", "о"], ["a", "а"], ["e", "é"]]
PAIRS = [(a, b) for group in GROUPS for a in group for b in group if a != b]
BAD_ENDINGS = [" not a name", ".evil.com", ".uk.com", ".a.co.uk", ".c0.uk", "..com", ".com..", ".."]
BAD_ENDINGS += ["®.com", ".com”", ".ｃｏｍ"]
WHOLE = ["the mark itself", "1 slip", "2 slips"]
INSIDE = [f"contains the mark {how}" for how in ["itself", "with 1 slip", "with 2 slips"]]


def after_one_slip(word):
    for at, letter in enumerate(word):
        before, after = word[:at], word[at + 1:]
        yield before + after
        yield before + letter + letter + after
        yield before + after[:1] + letter + after[1:]
        for old, new in PAIRS:
            if word.startswith(old, at):
                yield before + new + word[at + len(old):]


def marks_near(marks):
    """Maps each word within two slips of a mark to its distance from each such mark."""
    distances = {}
    reached = {(mark, mark) for mark in marks}
    for count in range(3):
        if count > 0:
            reached = {(mark, new) for mark, word in reached for new in after_one_slip(word)}
        for mark, word in reached:
            distances.setdefault(word, {}).setdefault(mark, count)
    return distances


def closest_marks(distances):
    """Maps each word within two slips of a mark to its distance and its closest marks."""
    closest = {}
    for word, counts in distances.items():
        fewest = min(counts.values())
        closest[word] = (fewest, [mark for mark, count in counts.items() if count == fewest])
    return closest


def marks_inside(label, distances):
    """Maps each mark that's inside the label to its slips, and its piece's start and end."""
    best = {}
    for size in range(len(label), 0, -1):
        for start in range(len(label) - size + 1):
            is_set_off = f"-{label}"[start] == f"{label}-"[start + size] == "-"
            allowed = (size >= 4) + (size >= 6) - (not is_set_off)
            for mark, count in distances.get(label[start:start + size], {}).items():
                if count <= allowed and (mark not in best or count < best[mark][0]):
                    best[mark] = (count, start, start + size)
    return best


def make_step(word, line):
    """Makes the slips that a line of the report describes, all in the word to the arrow's left.
    Returns the word that they give, and how many they are."""
    where = r"at (?:position (\d+)|positions (\d+) and (\d+))"
    parts = re.fullmatch(rf"    (\S*) -> (\S*): (\w+) (.*) {where}", line)
    verb, quoted = parts[3], re.findall(r'"(.+?)"', parts[4])
    places = [int(position) - 1 for position in parts.groups()[4:] if position]
    old = "".join(quoted) if verb == "swap" else quoted[0]
    new = {"swap": old[::-1], "drop": "", "double": old * 2, "replace": quoted[-1]}[verb]
    assert (old, new) in PAIRS if verb == "replace" else all(len(q) == 1 for q in quoted), line
    slipped, done = "", 0
    for at in places:
        assert at >= done and word.startswith(old, at), line
        slipped, done = slipped + word[done:at] + new, at + len(old)
    slipped += word[done:]
    assert (parts[1], parts[2]) == (word, slipped), line
    return slipped, len(places)


def add_text(word, line):
    """Adds the text that an inside match's last line describes, and says where the piece is."""
    added = r'add(?: "(\S+)" before)?( and)?(?: "(\S+)" after)?'
    parts = re.fullmatch(rf"    (\S+) -> (\S+): {added}", line)
    before, after = parts[3] or "", parts[5] or ""
    assert (parts[1], parts[2]) == (word, before + word + after), line
    assert bool(parts[4]) == bool(before and after), line
    return parts[2], len(before), len(before + word)


def read_report(groups):
    """Yields each entry's mark, line, name and count of slips, and the word that they give. An
    inside match also has its piece's start and end."""
    for group in groups:
        heading, *entries = re.split(r"\n  (?=\S)", group)
        mark, total = re.fullmatch(r"(\S+): ([\d,]+) names?", heading).groups()
        assert total == f"{len(entries):,}", heading
        for entry in entries:
            title, *steps = entry.split("\n")
            name, number, summary = re.fullmatch(r"(\S+) \(line (\d+)\): (.*)", title).groups()
            addition = steps.pop() if summary.startswith("contains") else None
            word, slip_count = mark, 0
            for step in steps:
                word, count = make_step(word, step)
                slip_count += count
            assert summary == (INSIDE if addition else WHOLE)[slip_count], title
            reached = add_text(word, addition) if addition else [word]
            yield mark, int(number), name, slip_count, *reached


def as_registered(label):
    if not label.isascii():
        label = "xn--" + label.encode("punycode").decode()
    return label + random.choice([".com", ".co.uk", ".com.", ".COM.AU."])


random.seed(1)
sizes = [random.randint(3, 9) for _ in range(200)] + [15, 31, 63]
marks = sorted({"".join(random.choices("mrnlioaes", k=size)) for size in sizes})
distances = marks_near(marks)
closest = closest_marks(distances)
near = sorted(word for word in closest if 1 <= len(word) <= 63)
labels = [f"unrelated-{number}" for number in range(NAME_COUNT)]
for at in range(0, NAME_COUNT, 40):
    labels[at] = random.choice(near)
    labels[at + 1] = labels[at][:-1] + "s"  # This is usually just out of reach.
names = [as_registered(label) for label in labels]

save(marks=marks, table=map(" ".join, GROUPS), names=names)
*groups, totals = report_of("names").split("\n\n")

expected = [
    (mark, at + 1, names[at], closest[label][0], label)
    for at, label in enumerate(labels) if label in closest
    for mark in closest[label][1]
]
matched = sum(label in closest for label in labels)
assert len(expected) > matched, "some names should be equally close to several marks"
assert any(" at positions " in group for group in groups), "some names should repeat a slip"
assert sorted(read_report(groups)) == sorted(expected)
assert totals == f"Checked {NAME_COUNT:,} names, and {matched:,} matched.\n", totals

# A pipe is cut into sections in another way. Bad lines are listed in order, whichever core met them.
bad_lines = range(10, NAME_COUNT, 400)
for number in bad_lines:
    label = random.choice([labels[number - 1], random.choice(marks), "xn--bcher-kva"])
    names[number - 1] = label + random.choice(BAD_ENDINGS)
save(names=names)
for path, piped in [("names", None), ("-", "\n".join(names))]:
    done = run(path, piped=piped)
    assert done.returncode == 1 and done.stdout.split("\n\n")[:-1] == groups, path
    assert re.findall(r"line (\d+):", done.stderr) == [str(number) for number in bad_lines], path
    assert f"\nChecked {NAME_COUNT - len(bad_lines):,} names," in done.stdout, path

# With --inside, each entry is where the plain search puts it, and the whole ones are as they were.
words = random.sample(near, 3000) + marks + ["my", "login", "24", "é", "-"] * 300
pool = [random.choice(["", "-"]).join(random.choices(words, k=random.randint(1, 3)))[-63:]
        for _ in range(5000)]
inside = {label: marks_inside(label, distances) for label in pool if label not in closest}
labels = [random.choice(pool) if at % 10 == 0 else "xyz-query-2020" for at in range(400_000)]
names = [as_registered(label) for label in labels]
expected = []
for at, label in enumerate(labels):
    fewest, found = closest.get(label, (0, []))
    expected += [(mark, at + 1, names[at], fewest, label) for mark in found]
    for mark, (count, start, end) in inside.get(label, {}).items():
        expected.append((mark, at + 1, names[at], count, label, start, end))
expected.sort(key=lambda entry: (entry[0], len(entry), entry[3], entry[1]))
matched = len({entry[1] for entry in expected})

save(names=names)
*without, _ = report_of("names").split("\n\n")
for path, piped in [("names", None), ("-", "\n".join(names))]:
    *groups, totals = report_of("--inside", path, piped=piped).split("\n\n")
    assert list(read_report(groups)) == expected, path
    assert totals == f"Checked {len(names):,} names, and {matched:,} matched.\n", totals
    for old, new in zip(without, groups, strict=True):
        assert new.partition("\n")[2].startswith(old.partition("\n")[2]), old
