#!/usr/bin/env python3
"""Runs $PROGRAM on beds with several pairs of pegs, and checks the rules from its files and its report.

Like sheets.py, whose checks it also applies, this shares no code with the program. Lengths are in millimeters.
"""
import cmath
import itertools
import math
import os
import random
import re
import string
import subprocess
import xml.etree.ElementTree as xml
from collections import Counter, defaultdict

import sheets
from sheets import SVG, Species, depth_inside, point


def with_pairs(bed, pairs):
    return bed | dict(pairs=pairs, pegs=list(dict.fromkeys(peg for pair in pairs for peg in pair)))


def letters_of(bed, pair):
    return [string.ascii_uppercase[bed["pegs"].index(peg)] for peg in pair]


def farther_squared(pair, at):
    return max(round((at - peg).real) ** 2 + round((at - peg).imag) ** 2 for peg in pair)


def best_pair(bed, tape, at):
    def needs_offset(a, b):
        is_on_line = abs(((at - a) / (b - a)).imag * abs(b - a)) < 5
        return is_on_line or not 20 <= abs(math.degrees(cmath.phase((at - a) / (at - b)))) <= 160

    reaching = [(i, pair) for i, pair in enumerate(bed["pairs"]) if not tape or farther_squared(pair, at) <= tape**2]
    return min((needs_offset(*pair), farther_squared(pair, at), i) for i, pair in reaching)[2]


def read_section(text, bed, tape):
    """Returns the section's index, and the plants that its readings lead to."""
    heading, *clumps = text.split("\nClump ")
    section = int(heading.split(":")[0]) - 1
    pair = bed["pairs"][section]
    a, b = letters_of(bed, pair)
    sheets.check_pegs(heading, rf"^\d+: pegs {a} \((\S+),(\S+)\) and {b} \((\S+),(\S+)\), (\S+) apart\n", *pair)
    assert f"stand at {a}, face {b}," in heading and f"from {a} toward {b} (or back behind {a}," in heading

    for clump in clumps:
        _, columns, *rows = clump.splitlines()
        assert columns.split() == ["Plant", "From", a, "From", b, "Side"]
        lengths = [length for row in rows for length in re.findall(r"\d+\.\d\d", row.split(None, 1)[1])]
        assert not tape or all(round(1000 * float(length)) <= tape for length in lengths), "a reading overruns"

    plants = sheets.read_clumps(clumps, *pair)
    carried = {name: int(count) for count, name in re.findall(r"^  (\d+) x (.*)$", heading, re.M)}
    assert plants and carried == Counter(plant.name for plant in plants.values())
    return section, plants


def by_clump(plants):
    clumps = defaultdict(list)
    for label, plant in plants.items():
        clumps[int(label.split(".")[0])].append(plant.at)
    return clumps


def check_clumps(plants, section, bed, tape):
    depths = []
    for number, stems in by_clump(plants).items():
        assert not tape or all(farther_squared(bed["pairs"][section], at) <= tape**2 for at in stems)
        assert any(best_pair(bed, tape, at) == section for at in stems), f"clump {number} has the wrong pair"
        depths.append(sheets.distance_to_line(sum(stems) / len(stems), bed["view"]))
    assert all(a > b - 3 for a, b in zip(depths, depths[1:])), "a section doesn't go from back to front"


def check_section_drawing(path, own, everything, pair, bed, catalog):
    def square(plant):
        return [plant.at + catalog[plant.name].spread / 2 * corner for corner in [1 + 1j, -1 - 1j]]

    framed = [at for plant in own.values() for at in square(plant)] + list(pair)
    view = bed | dict(pegs=list(pair), pairs=[pair], letters=letters_of(bed, pair), framed=framed)
    assert sheets.read_drawing(path, view, catalog) == own, "the drawing and the list disagree"

    # The section fills the map's width or its height, apart from the margins.
    frame = xml.parse(path).getroot().find(SVG + "svg")
    left, top, width, height = map(float, frame.get("viewBox").split())
    xs, ys = [at.real for at in framed], [at.imag for at in framed]
    assert max((max(xs) - min(xs)) / 1040, (max(ys) - min(ys)) / 900) > 0.99 * width / 1120, "it's too small"

    shapes = [shape for shape in sheets.shapes_in(frame) if shape.tag == "circle"]
    pale = {sheets.position(s, "cx", "cy") for s in shapes if re.search(r" 9\d%\)", s.attributes.get("fill", ""))}
    others = {plant.at for label, plant in everything.items() if label not in own}
    in_frame = {at for at in others if left <= at.real <= left + width and top <= -at.imag <= top + height}
    assert in_frame <= pale <= others, "a neighbor is wrong"


def check_reach_warning(is_warned, bed, tape):
    """Where the outline is this near to the tape's end, either answer will do."""

    def beyond(at):
        return min(max(abs(at - peg) for peg in pair) for pair in bed["pairs"]) - tape

    if not tape:
        assert not is_warned
        return

    step = 100
    xs, ys = ([int(part(at)) for at in bed["outline"]] for part in [lambda z: z.real, lambda z: z.imag])
    grid = (complex(x, y) for x in range(min(xs), max(xs) + step, step) for y in range(min(ys), max(ys) + step, step))
    doubtful = (at for at in grid if beyond(at) > -step)
    if is_warned:
        assert any(depth_inside(at, bed["outline"]) > -step for at in doubtful), "the whole bed is reached"
    else:
        assert not any(beyond(at) > 50 and depth_inside(at, bed["outline"]) > 50 for at in doubtful), "no warning"


def counts(plants):
    clumps = by_clump(plants)
    return f"{len(plants):,} plant{'s' * (len(plants) != 1)} in {len(clumps):,} clump{'s' * (len(clumps) != 1)}"


def run_and_check(catalog, bed, tape, overlap=0):
    """Returns the plants."""
    text = sheets.plan_text(catalog, [bed], overlap, 5, tape)
    with open("plan.txt", "w") as file:
        file.write(text)
    run = subprocess.run([os.environ["PROGRAM"], "plan.txt", "-o", "out"], capture_output=True, text=True, timeout=60)
    assert run.returncode == 0, run.stderr

    drawn = sheets.read_drawing("out/bed-1-drawing.svg", bed, catalog)
    summary, *parts = open("out/bed-1-planting.txt").read().split("\nSection ")
    sections = dict(read_section(part, bed, tape) for part in parts)
    assert list(sections) == sorted(sections) and len(sections) == len(parts)
    assert sorted(label for listed in sections.values() for label in listed) == sorted(drawn)
    numbers = [number for listed in sections.values() for number in by_clump(listed)]
    assert numbers == list(range(1, len(numbers) + 1)), "the clumps' numbers don't run on"

    for section, listed in sections.items():
        own = {label: drawn[label] for label in listed}
        assert all(own[label].name == p.name and abs(own[label].at - p.at) < 1 for label, p in listed.items())
        check_clumps(own, section, bed, tape)
        path = f"out/bed-1-section-{section + 1}-drawing.svg"
        check_section_drawing(path, own, drawn, bed["pairs"][section], bed, catalog)

    for plant in drawn.values():
        sheets.check_site(plant, catalog[plant.name], bed)
    sheets.check_spacing(drawn.values(), catalog, overlap)
    sheets.check_summary(summary, drawn, bed, catalog)
    sheets.check_order("out/nursery-order.txt", Counter(plant.name for plant in drawn.values()), catalog, 5)
    codes = [re.search(r"Plan code \w+", open(f"out/{name}").read())[0] for name in os.listdir("out")]
    assert codes == codes[:1] * (3 + len(sections))

    report = [f"Bed 1, Bed 0: {counts(drawn)}"]
    for i, pair in enumerate(bed["pairs"]):
        report.append(f"  Section {i + 1}, pegs {' and '.join(letters_of(bed, pair))}: {counts(sections.get(i, {}))}")
    assert run.stdout.splitlines() == report + [f"Wrote {len(codes)} files to out"]

    lines = [i for i, line in enumerate(text.splitlines(), 1) if line.startswith("pegs")]
    empty = [str(line) for i, line in enumerate(lines) if i not in sections]
    assert re.findall(r"the pegs on line (\d+) measure no plant", run.stderr) == empty
    check_reach_warning("beyond the tape" in run.stderr, bed, tape)
    by_offset = sum(len(re.findall(r" along \S+, out ", part)) for part in parts)
    assert ("too flatly" in run.stderr) == (2 * by_offset > len(drawn))
    return list(drawn.values())


def odd_beds(seeds):
    """The pegs are in and around the bed, and some pairs share them, come twice or reach nothing."""
    total = 0
    for seed in seeds:
        print("seed", seed)
        rng = random.Random(seed)
        names = ["Aloe", "Mũkũyũ", "Salt & <pepper>"]
        catalog = {name: Species(rng.randint(200, 900), rng.choice([100, 301, 2000]), 6) for name in names}
        bed = sheets.random_bed(rng, names)
        middle = sum(bed["outline"]) / len(bed["outline"])
        pegs = [point(middle + cmath.rect(rng.randint(0, 4000), rng.uniform(0, math.tau))) for _ in range(6)]
        pairs = [tuple(rng.sample(pegs, 2)) for _ in range(rng.randint(2, 7))]
        tape = rng.choice([None, 10 * rng.randint(200, 500), 10 * rng.randint(400, 800)])
        total += len(run_and_check(catalog, with_pairs(bed, pairs), tape, rng.choice([0, 10, 50])))
    assert total > 40 * len(seeds), "empty beds would pass every check"


def border(length, depth, pegs, mix):
    outline = [0, length, length + depth * 1j, depth * 1j]
    plain = dict(outline=outline, view=outline[:2], paths=[], sprinklers=[], sightlines=[], mix=mix)
    return with_pairs(plain, list(itertools.pairwise(pegs)))


def seams():
    """The tape only just reaches each section's back corners. No hole along a seam has room for two plants."""
    catalog = {"Gazania": Species(300, 200, 24)}
    bed = border(20_000, 3000, [x - 1000j for x in range(0, 20_001, 4000)], [("Gazania", 100)])
    stems = [plant.at for plant in run_and_check(catalog, bed, 5660)]
    for x, y in itertools.product(range(4000, 20_000, 4000), range(300, 2701, 50)):
        assert min(abs(at - complex(x, y)) for at in stems) < 350, f"there's a hole at {x},{y}"


def crowded_pegs():
    """All 26 pegs are within a few letters' widths of each other on the bed's drawing."""
    catalog = {"Hibiscus": Species(1200, 1800, 1)}
    for step in [300, 300j, 1500]:
        pegs = [step * i - 1000j for i in range(26)]
        run_and_check(catalog, border(100_000, 4000, pegs, [("Hibiscus", 100)]), None)


def long_bed():
    catalog = {"Hibiscus": Species(1200, 1800, 1), "Daylily": Species(500, 700, 6), "Gazania": Species(300, 200, 24)}
    mix = [("Hibiscus", 30), ("Daylily", 35), ("Gazania", 35)]
    bed = border(250_000, 5000, [x - 3000j for x in range(0, 250_001, 10_000)], mix)
    assert len(run_and_check(catalog, bed, 13_000, 10)) > 7000


if __name__ == "__main__":
    odd_beds(range(50))
    seams()
    crowded_pegs()
    long_bed()
