#!/usr/bin/env python3
"""Runs $PROGRAM on beds with several pairs of pegs, and checks the rules from its files and its report."""
import cmath
import itertools
import math
import random
from dataclasses import replace

from checks.geometry import point
from checks.plan import Plan, Species, random_bed, rectangle
from checks.run import run_and_check


def odd_beds(seeds):
    """The pegs are in and around the bed, and some pairs share them, come twice or reach nothing."""
    total = 0
    for seed in seeds:
        print("seed", seed)
        rng = random.Random(seed)
        names = ["Aloe", "Mũkũyũ", "Salt & <pepper>"]
        catalog = {name: Species(rng.randint(200, 900), rng.choice([100, 301, 2000]), 6) for name in names}
        bed = random_bed(rng, names)
        middle = sum(bed.outline) / len(bed.outline)
        pegs = [point(middle + cmath.rect(rng.randint(0, 4000), rng.uniform(0, math.tau))) for _ in range(6)]
        pairs = [tuple(rng.sample(pegs, 2)) for _ in range(rng.randint(2, 7))]
        tape = rng.choice([None, 10 * rng.randint(200, 500), 10 * rng.randint(400, 800)])
        plan = Plan(catalog, [replace(bed, pairs=pairs)], overlap=rng.choice([0, 10, 50]), spares=5, tape=tape)
        total += len(run_and_check(plan))
    assert total > 40 * len(seeds), "empty beds would pass every check"


def seams():
    """The tape only just reaches each section's back corners. No hole along a seam has room for two plants."""
    catalog = {"Gazania": Species(300, 200, 24)}
    bed = rectangle(20_000, 3000, [x - 1000j for x in range(0, 20_001, 4000)], [("Gazania", 100)])
    stems = [plant.at for plant in run_and_check(Plan(catalog, [bed], spares=5, tape=5660))]
    for x, y in itertools.product(range(4000, 20_000, 4000), range(300, 2701, 50)):
        assert min(abs(at - complex(x, y)) for at in stems) < 350, f"there's a hole at {x},{y}"


def crowded_pegs():
    """All 26 pegs are within a few letters' widths of each other on the bed's drawing."""
    catalog = {"Hibiscus": Species(1200, 1800, 1)}
    for step in [300, 300j, 1500]:
        pegs = [step * i - 1000j for i in range(26)]
        run_and_check(Plan(catalog, [rectangle(100_000, 4000, pegs, [("Hibiscus", 100)])], spares=5))


def long_bed():
    catalog = {"Hibiscus": Species(1200, 1800, 1), "Daylily": Species(500, 700, 6), "Gazania": Species(300, 200, 24)}
    mix = [("Hibiscus", 30), ("Daylily", 35), ("Gazania", 35)]
    bed = rectangle(250_000, 5000, [x - 3000j for x in range(0, 250_001, 10_000)], mix)
    assert len(run_and_check(Plan(catalog, [bed], overlap=10, spares=5, tape=13_000))) > 7000


if __name__ == "__main__":
    odd_beds(range(50))
    seams()
    crowded_pegs()
    long_bed()
