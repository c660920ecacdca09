#!/usr/bin/env python3
"""Asks the built program for reviewers in fields where large teams write some of the papers."""
import random

from fields import ask_for_reviewers, write_field


def write_team_field(size, rng, team_byline):
    """One paper in a hundred is a team's, and every paper cites a recent one of those."""
    papers, citations = [], []
    for paper in range(size):
        names = [f"N{rng.randrange(33_000)}" for _ in range(3)]
        if paper % 100 == 0:
            names = team_byline(paper)
        papers.append((f"p{paper}", 1986 + paper // 2500, "; ".join(names)))
        cited = [paper - 1 - int(rng.expovariate(1 / 10_000)) for _ in range(9)]
        cited.append(((paper - 1) // 100 - int(rng.expovariate(1 / 5))) * 100)
        citations.extend((f"p{paper}", f"p{other}") for other in cited if other >= 0)
    write_field(["id", "year", "authors"], papers, citations)


def suggest():
    """Returns the lines of ten reviewers."""
    sections = ask_for_reviewers(["Young"], "--reviewers 10")
    return [line.strip() for line in sections[-2].splitlines()[1:]]


def test_large_collaboration():
    rng = random.Random(1)
    write_team_field(100_000, rng, lambda _: [f"M{n}" for n in range(3000) if rng.random() < 0.9])
    assert suggest() == [
        "M529: main chain, 99%, p99100 (2025)",
        "N12316: Branch A, 17%, p1759 (1986)",
        "N23924: Branch B, 13%, p67267 (2012)",
        "N24211: Branch C, 22%, p93793 (2023)",
        "N4941: Branch D, 13%, p7384 (1988)",
        "N19213: Branch E, 18%, p65983 (2012)",
        "N18730: main chain, 39%, p46283 (2004)",
        "N13208: Branch A, 17%, p14499 (1991)",
        "N4803: Branch B, 13%, p45910 (2004)",
        "N18981: Branch C, 15%, p88926 (2021)",
    ]


def test_drawn_teams(first, seed, teams, share, tenure):
    """The teams take turns to write. A member signs this share of their papers, for a stretch of
    `tenure` papers. `first` is who was found by weighing every member, one at a time."""
    rng = random.Random(seed)
    joined = [rng.randrange(100_000) for _ in range(3000)]

    def byline(paper):
        present = (n for n, start in enumerate(joined) if (paper - start) % 100_000 < tenure)
        return [f"T{paper // 100 % teams}M{n}" for n in present if rng.random() < share]

    write_team_field(100_000, rng, byline)
    named = suggest()
    assert len(named) == 10 and named[0] == first, named


test_large_collaboration()
test_drawn_teams("T0M2810: main chain, 99%, p99700 (2025)", 2, teams=1, share=0.5, tenure=100_000)
test_drawn_teams("T0M1767: main chain, 99%, p93300 (2023)", 3, teams=1, share=0.1, tenure=100_000)
test_drawn_teams("T1M768: main chain, 99%, p96700 (2024)", 4, teams=2, share=0.9, tenure=50_000)
