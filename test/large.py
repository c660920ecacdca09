#!/usr/bin/env python3
"""Runs the built program on large fields, and checks its counts against Python's integers."""
import csv
import os
import random
import subprocess
from xml.etree import ElementTree


def run(references):
    """Runs the program on a field in which paper n cites references[n]. Returns the report."""
    with open("papers.csv", "w") as papers, open("citations.csv", "w") as citations:
        papers.write("id,year,title\n")
        citations.write("citing,cited\n")
        for paper, cited in enumerate(references):
            papers.write(f"{paper},{1900 + 120 * paper // len(references)},<Fog> & mist\n")
            citations.writelines(f"{paper},{other}\n" for other in cited)
    with open("references.txt", "w") as manuscript:
        manuscript.write("0\n")
    options = "papers.csv citations.csv --references references.txt --svg a.svg --counts counts.csv"
    report = subprocess.check_output([os.environ["PROGRAM"], *options.split()], encoding="utf-8")
    ElementTree.parse("a.svg")  # This fails unless it's well-formed XML.
    return report


def test_dense_field(size):
    rng = random.Random(1)
    references = [rng.sample(range(max(0, n - 500), n), min(n, 10)) for n in range(size)]
    ways_in, ways_on, best = [0] * size, [0] * size, [0] * size
    for paper in range(size):
        ways_in[paper] = sum(ways_in[cited] for cited in references[paper]) or 1
    for paper in reversed(range(size)):
        ways_on[paper] = ways_on[paper] or 1
        for cited in references[paper]:
            ways_on[cited] += ways_on[paper]
    for paper in range(1, size):
        best[paper] = max(best[c] + ways_in[c] * ways_on[paper] for c in references[paper])

    report = run(references)
    assert ways_on[0] > 10**100
    assert f" {ways_on[0]:,} routes\n" in report
    assert f"Main chain: total count {max(best):,}\n" in report
    with open("counts.csv") as counts:
        rows = list(csv.DictReader(counts))
    assert len(rows) == sum(map(len, references))
    for row in rows:
        assert int(row["routes"]) == ways_in[int(row["cited"])] * ways_on[int(row["citing"])], row


def test_long_chain(size):
    report = run([[]] + [[paper] for paper in range(size)])
    assert f"Main chain: total count {size:,}\n" in report


def test_large_circle(size):
    report = run([[(paper + 1) % size] for paper in range(size)] + [[0]])
    assert f"Group 1: {size:,} papers that cite each other in a circle\n" in report
    named = report.split("\n\n")[0].splitlines()[2:]
    assert named[0] == "  833 (1900) cites 834 (1901), within Group 1"
    assert named[10:] == ["  and 109 more"]


test_dense_field(20_000)
test_long_chain(20_000)
test_large_circle(100_000)
