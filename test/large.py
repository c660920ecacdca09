#!/usr/bin/env python3
"""Runs the built program on large fields, and checks its counts against Python's integers."""
import csv
import random
import re
from xml.etree import ElementTree

from fields import ask_for_reviewers, run, write_field, write_lines


def citations(references):
    """In each of these fields, paper n cites references[n]."""
    return ((paper, other) for paper, cited in enumerate(references) for other in cited)


def survey(references):
    """Saves the picture and the counts, and returns the report."""
    size = len(references)
    papers = ((paper, 1900 + 120 * paper // size, "<Fog> & mist") for paper in range(size))
    write_field(["id", "year", "title"], papers, citations(references))
    write_lines("references.txt", [0])
    report = run("--references references.txt --svg a.svg --counts counts.csv")
    ElementTree.parse("a.svg")  # This fails unless it's well-formed XML.
    return report


def test_dense_field(size):
    rng = random.Random(1)
    references = [rng.sample(range(max(0, n - 500), n), min(n, 10)) for n in range(size)]
    ways_in, ways_on, best = [0] * size, [0] * size, [0] * size
    for paper in range(size):
        ways_in[paper] = sum(ways_in[cited] for cited in references[paper]) or 1
    for paper in reversed(range(size)):
        ways_on[paper] = ways_on[paper] or 1
        for cited in references[paper]:
            ways_on[cited] += ways_on[paper]
    for paper in range(1, size):
        best[paper] = max(best[c] + ways_in[c] * ways_on[paper] for c in references[paper])

    report = survey(references)
    assert ways_on[0] > 10**100
    assert f" {ways_on[0]:,} routes\n" in report
    assert f"Main chain: total count {max(best):,}\n" in report
    with open("counts.csv") as counts:
        rows = list(csv.DictReader(counts))
    assert len(rows) == sum(map(len, references))
    for row in rows:
        assert int(row["routes"]) == ways_in[int(row["cited"])] * ways_on[int(row["citing"])], row


def test_long_chain(size):
    report = survey([[]] + [[paper] for paper in range(size)])
    assert f"Main chain: total count {size:,}\n" in report


def test_large_circle(size):
    report = survey([[(paper + 1) % size] for paper in range(size)] + [[0]])
    assert f"Group 1: {size:,} papers that cite each other in a circle\n" in report
    named = report.split("\n\n")[0].splitlines()[2:]
    assert named[0] == "  833 (1900) cites 834 (1901), within Group 1"
    assert named[10:] == ["  and 109 more"]


def write_authored_field(references, bylines):
    papers = ((paper, paper, " & ".join(byline)) for paper, byline in enumerate(bylines))
    write_field(["id", "year", "authors"], papers, citations(references))


def suggest(references, bylines):
    """Asks for ten reviewers for the first paper's authors, and checks the rules that must hold.
    Returns the main chain's papers, and each reviewer's name, school and share."""
    write_authored_field(references, bylines)
    sections = ask_for_reviewers(bylines[0], "--reviewers 10 --active-since 0")
    chain = [int(row.split("%")[1].split()[0]) for row in sections[1].splitlines()[2:]]
    named = [re.match(r"  (.*): (.*), (.*)%", row).groups() for row in sections[-2].splitlines()[1:]]
    people = {name for name, _, _ in named}
    assert len(people) == 10
    for byline in map(set, bylines):
        assert len(byline & people) <= (0 if byline & set(bylines[0]) else 1), byline
    return chain, named


def routes_avoiding(references, avoided):
    ways_in = []
    for paper, cited in enumerate(references):
        ways_in.append(0 if paper in avoided else sum(ways_in[c] for c in cited) if cited else 1)
    latest = set(range(len(references))).difference(*references)
    return sum(ways_in[paper] for paper in latest if references[paper])


def random_bylines(size, people):
    rng = random.Random(2)
    return [[f"N{person}" for person in rng.sample(range(people), 3)] for _ in range(size)]


def test_reviewers_of_dense_field(size):
    rng = random.Random(1)
    references = [rng.sample(range(n - 500, n), 10) if n >= 500 else [] for n in range(size)]
    bylines = random_bylines(size, size // 5)
    chain, named = suggest(references, bylines)
    total = routes_avoiding(references, set())
    shares = [(name, int(share)) for name, school, share in named if school == "main chain"]
    assert len(shares) == 2
    for name, share in shares:
        avoiding = routes_avoiding(references, {p for p in chain if name in bylines[p]})
        assert share == 100 * (total - avoiding) // total


def test_reviewers_of_long_chain(size):
    """One of the two routes goes around the whole chain, so nearly everyone is on just half of them."""
    references = [[]] + [[paper] for paper in range(size - 2)] + [[0, size - 2]]
    _, named = suggest(references, random_bylines(size, size // 3))
    assert [share for _, _, share in named] == ["100"] + ["50"] * 9


def test_reviewers_of_chain_with_shortcuts(size):
    """Nearly everyone is on all the routes but one, and no estimate tells them apart."""
    references = [[]] + [[n] + [n - 1] * (n % 2000 == 1999) for n in range(size - 2)] + [[0, size - 2]]
    _, named = suggest(references, random_bylines(size, size // 3))
    assert [share for _, _, share in named] == ["100"] + ["99"] * 9


def test_shortlist_of_everyone(size):
    """The shortlist has every name on every paper, so it holds every conflict and many repeats."""
    bylines = random_bylines(size, size // 3)
    listed = [name for byline in bylines for name in byline]
    write_lines("shortlist.txt", listed)
    coauthors = {}
    for byline in bylines:
        for name in byline:
            coauthors.setdefault(name, set()).update(byline)
    expected, avoided = [], set(bylines[0])
    for name in listed:
        if not coauthors[name] & avoided:
            expected.append(name)
            avoided.add(name)

    write_authored_field([[]] + [[paper] for paper in range(size - 1)], bylines)
    sections = ask_for_reviewers(bylines[0], f"--reviewers {size} --shortlist shortlist.txt")
    named, left_out = (re.findall(r"^  (.*?): ", section, re.M) for section in sections[-2:])
    assert named == expected
    assert sorted(named + left_out) == sorted(coauthors)


test_dense_field(20_000)
test_long_chain(20_000)
test_large_circle(100_000)
test_reviewers_of_dense_field(100_000)
test_reviewers_of_long_chain(100_000)
test_reviewers_of_chain_with_shortcuts(100_000)
test_shortlist_of_everyone(100_000)
