#!/usr/bin/env python3
"""Runs $PROGRAM on beds with several pairs of pegs, and checks the rules from its files and its report."""
import cmath
import itertools
import math
import os
import random
import re
import subprocess
from collections import Counter
from dataclasses import replace

from checks.advice import check_reach_warning
from checks.drawing import check_section_drawing, read_bed_drawing
from checks.geometry import point
from checks.lists import check_order, check_summary, read_section
from checks.plan import Plan, Species, random_bed, rectangle
from checks.rules import by_clump, check_clumps, check_site, check_spacing


def counts(plants):
    clumps = by_clump(plants)
    return f"{len(plants):,} plant{'s' * (len(plants) != 1)} in {len(clumps):,} clump{'s' * (len(clumps) != 1)}"


def run_and_check(catalog, bed, tape, overlap=0):
    """Returns the plants."""
    text = Plan(catalog, [bed], overlap, 5, tape).text()
    with open("plan.txt", "w") as file:
        file.write(text)
    run = subprocess.run([os.environ["PROGRAM"], "plan.txt", "-o", "out"], capture_output=True, text=True, timeout=60)
    assert run.returncode == 0, run.stderr

    drawn = read_bed_drawing("out/bed-1-drawing.svg", bed, catalog)
    summary, *parts = open("out/bed-1-planting.txt").read().split("\nSection ")
    sections = dict(read_section(part, bed, tape) for part in parts)
    assert list(sections) == sorted(sections) and len(sections) == len(parts)
    assert sorted(label for listed in sections.values() for label in listed) == sorted(drawn)
    numbers = [number for listed in sections.values() for number in by_clump(listed)]
    assert numbers == list(range(1, len(numbers) + 1)), "the clumps' numbers don't run on"

    for section, listed in sections.items():
        own = {label: drawn[label] for label in listed}
        assert all(own[label].name == p.name and abs(own[label].at - p.at) < 1 for label, p in listed.items())
        check_clumps(own, section, bed, tape)
        path = f"out/bed-1-section-{section + 1}-drawing.svg"
        check_section_drawing(path, own, drawn, bed.pairs[section], bed, catalog)

    for plant in drawn.values():
        check_site(plant, catalog[plant.name], bed)
    check_spacing(drawn.values(), catalog, overlap)
    check_summary(summary, drawn, bed, catalog)
    check_order("out/nursery-order.txt", Counter(plant.name for plant in drawn.values()), catalog, 5)
    codes = [re.search(r"Plan code \w+", open(f"out/{name}").read())[0] for name in os.listdir("out")]
    assert codes == codes[:1] * (3 + len(sections))

    report = [f"Bed 1, Bed 0: {counts(drawn)}"]
    for i, pair in enumerate(bed.pairs):
        report.append(f"  Section {i + 1}, pegs {' and '.join(map(bed.letter, pair))}: {counts(sections.get(i, {}))}")
    assert run.stdout.splitlines() == report + [f"Wrote {len(codes)} files to out"]

    lines = [i for i, line in enumerate(text.splitlines(), 1) if line.startswith("pegs")]
    empty = [str(line) for i, line in enumerate(lines) if i not in sections]
    assert re.findall(r"the pegs on line (\d+) measure no plant", run.stderr) == empty
    check_reach_warning("beyond the tape" in run.stderr, bed, tape)
    by_offset = sum(len(re.findall(r" along \S+, out ", part)) for part in parts)
    assert ("too flatly" in run.stderr) == (2 * by_offset > len(drawn))
    return list(drawn.values())


def odd_beds(seeds):
    """The pegs are in and around the bed, and some pairs share them, come twice or reach nothing."""
    total = 0
    for seed in seeds:
        print("seed", seed)
        rng = random.Random(seed)
        names = ["Aloe", "Mũkũyũ", "Salt & <pepper>"]
        catalog = {name: Species(rng.randint(200, 900), rng.choice([100, 301, 2000]), 6) for name in names}
        bed = random_bed(rng, names)
        middle = sum(bed.outline) / len(bed.outline)
        pegs = [point(middle + cmath.rect(rng.randint(0, 4000), rng.uniform(0, math.tau))) for _ in range(6)]
        pairs = [tuple(rng.sample(pegs, 2)) for _ in range(rng.randint(2, 7))]
        tape = rng.choice([None, 10 * rng.randint(200, 500), 10 * rng.randint(400, 800)])
        total += len(run_and_check(catalog, replace(bed, pairs=pairs), tape, rng.choice([0, 10, 50])))
    assert total > 40 * len(seeds), "empty beds would pass every check"


def seams():
    """The tape only just reaches each section's back corners. No hole along a seam has room for two plants."""
    catalog = {"Gazania": Species(300, 200, 24)}
    bed = rectangle(20_000, 3000, [x - 1000j for x in range(0, 20_001, 4000)], [("Gazania", 100)])
    stems = [plant.at for plant in run_and_check(catalog, bed, 5660)]
    for x, y in itertools.product(range(4000, 20_000, 4000), range(300, 2701, 50)):
        assert min(abs(at - complex(x, y)) for at in stems) < 350, f"there's a hole at {x},{y}"


def crowded_pegs():
    """All 26 pegs are within a few letters' widths of each other on the bed's drawing."""
    catalog = {"Hibiscus": Species(1200, 1800, 1)}
    for step in [300, 300j, 1500]:
        pegs = [step * i - 1000j for i in range(26)]
        run_and_check(catalog, rectangle(100_000, 4000, pegs, [("Hibiscus", 100)]), None)


def long_bed():
    catalog = {"Hibiscus": Species(1200, 1800, 1), "Daylily": Species(500, 700, 6), "Gazania": Species(300, 200, 24)}
    mix = [("Hibiscus", 30), ("Daylily", 35), ("Gazania", 35)]
    bed = rectangle(250_000, 5000, [x - 3000j for x in range(0, 250_001, 10_000)], mix)
    assert len(run_and_check(catalog, bed, 13_000, 10)) > 7000


if __name__ == "__main__":
    odd_beds(range(50))
    seams()
    crowded_pegs()
    long_bed()
