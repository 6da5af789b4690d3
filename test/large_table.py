#!/usr/bin/env python3
"""Runs the built program, $PROGRAM, on a long and a wide report, and checks the rules on what it prints."""
import json
import os
import random
import re
import subprocess

PAGE_WIDTH = 132
WORDS = "the pump was replaced before winter and a quarterly inspection is still unpaid".split()
rng = random.Random(1)


def prose(most_words):
    return " ".join(rng.choices(WORDS, k=rng.randint(1, most_words)))


def make_row(number):
    amount = f"${rng.uniform(0, 99_999):,.2f}"
    if number % 20 == 19:
        return [{"text": f"{prose(20)} {amount}", "span": 4}, amount]
    return [number, prose(2), prose(30), prose(8), amount]


def fit(rows, page_width, *options):
    with open("table.json", "w") as file:
        json.dump(rows, file)

    command = [os.environ["PROGRAM"], "table.json", "--width", str(page_width), *options]
    return subprocess.run(command, capture_output=True, text=True)


def print_table(rows, *options):
    run = fit(rows, PAGE_WIDTH, *options)
    assert run.returncode == 0, run.stderr
    return run


def print_pages(heading, rows, length, *options):
    return print_table([heading, *rows], "--page-length", str(length), "--headings", "1", *options)


def between_rules(table):
    return re.split(r"^\+.*\n", table, flags=re.MULTILINE)[1:-1]


def holds(row, printed, may_cut_words=False):
    """Whether these lines have just this row's text, with each cell's between its own borders."""
    boxes = zip(*(line.split("|")[1:-1] for line in printed.splitlines()), strict=True)
    for cell, box in zip(row, boxes, strict=True):
        text = str(cell["text"] if isinstance(cell, dict) else cell)
        words = " ".join(box).split()
        if "".join(words) != text.replace(" ", ""):
            return False
        assert all(word in words for word in text.split() if word[-1].isdigit()), (text, box)
        assert may_cut_words or words == text.split(), (text, box)

    return True


def check_report(rows, *options):
    """Checks what's printed for these rows, and returns the line that gives the new height."""
    run = print_table(rows, *options)
    lines = run.stdout.splitlines()
    assert all(len(line) == PAGE_WIDTH for line in lines)

    old_height, new_height = map(int, re.findall(r"(\d+) lines", run.stderr))
    assert new_height == len(lines) < old_height, run.stderr

    for row, printed in zip(rows, between_rules(run.stdout), strict=True):
        assert holds(row, printed, "--shortest" in options), (row, printed)

    return run.stderr.splitlines()[1]


def check_pages(heading, rows, length, *options):
    """Checks the pages that are printed for these rows, and returns how many rows were divided."""
    run = print_pages(heading, rows, length, *options)
    pages = run.stdout.split("\f")
    before, after = re.findall(r"(\d+) lines on (\d+) pages", run.stderr)
    assert int(after[0]) == run.stdout.count("\n") < int(before[0]), run.stderr
    assert int(after[1]) == len(pages) < int(before[1]), run.stderr

    parts = []
    for number, page in enumerate(pages, 1):
        lines = page.splitlines()
        assert len(lines) <= length and all(len(line) == PAGE_WIDTH for line in lines), page
        assert lines[0] == f"Page {number} of {len(pages)}".rjust(PAGE_WIDTH), page

        top, *body = between_rules(page)
        assert holds(heading, top) and body, page
        parts += body

    # Besides its rows' lines, a page has at least its number, its heading and three rules.
    room = length - top.count("\n") - 4
    remaining, divided = iter(parts), 0
    for row in rows:
        printed = first_part = next(remaining)
        while not holds(row, printed):
            printed += next(remaining)
        assert (printed != first_part) == (printed.count("\n") > room), printed
        divided += printed != first_part

    assert next(remaining, None) is None
    return divided


def rows_parted_from_titles(run):
    """Lists the printed lines of each row whose title ends the page before it."""
    bodies = [between_rules(page)[1:] for page in run.stdout.split("\f")]
    return [after[0].splitlines() for body, after in zip(bodies, bodies[1:]) if "Block" in body[-1]]


def after_heights(run):
    return run.stderr.splitlines()[2:]


# This table is wide enough for all its words.
long = [make_row(number) for number in range(3000)]
assert "best found" not in check_report(long)
assert "best found" not in check_report(long, "--shortest")

# Each of its rows fits a sheet of paper, but many are too tall for a very short page.
heading = ["No", "Site", "Work done", "Follow-up", "Cost"]
assert check_pages(heading, long, 60) == 0
assert check_pages(heading, long, 7) > 100

# In sections, titles are left at the foot of a sheet unless they're kept.
sections = [[{"text": f"Block {at}", "span": 5}] if at % 8 == 0 else row for at, row in enumerate(long)]
assert check_pages(heading, sections, 60, "--keep-titles") == 0
unkept = print_pages(heading, sections, 60)
assert rows_parted_from_titles(unkept) and after_heights(unkept) == []
kept = print_pages(heading, sections, 60, "--keep-titles")
assert not rows_parted_from_titles(kept) and after_heights(kept) == []

# A page of 8 has room for a row of 3 lines, but under a title only for a row of 1.
short = sections[:500]
assert check_pages(heading, short, 8, "--keep-titles") > 0
kept = print_pages(heading, short, 8, "--keep-titles")
parted = rows_parted_from_titles(kept)
assert {len(lines) for lines in parted} == {2, 3}
assert after_heights(kept) == [f"titles left behind: {len(parted)}"]

# The width that a refusal asks for is the least that works.
table = [heading, *short]
refusal = fit(table, 30)
assert refusal.returncode == 1 and refusal.stdout == "", refusal
needed = int(re.search(r"needs a width of (\d+)", refusal.stderr)[1])
assert fit(table, needed - 1).returncode == 1 and fit(table, needed).returncode == 0

# Ten wordy columns have too many layouts for the search's usual effort.
wide = [[prose(20) for _ in range(10)] for _ in range(30)]
assert check_report(wide, "--shortest").endswith("(the best found, as there were too many to try)")

# They're too narrow for all their words, but each can keep those of up to 9 letters.
crowded = print_table(wide)
assert crowded.stdout.count("quarterly") == json.dumps(wide).count("quarterly"), crowded.stderr

# If the table can't be written, no height is shown for it.
with open("/dev/full", "w") as full:
    command = [os.environ["PROGRAM"], "-w", "9"]
    lost = subprocess.run(command, input="[[1]]", stdout=full, stderr=subprocess.PIPE, text=True)
assert lost.returncode == 3 and lost.stderr.startswith("fit: the output is incomplete"), lost
assert "new:" not in lost.stderr, lost
