"""Where a plant may stand, and which pair measures it."""
import cmath
import math
from collections import defaultdict

from .geometry import ROUNDING, depth_inside, distance_to_line, outer_corners
from .plan import pegs_of


def check_site(plant, kind, bed):
    radius = kind.spread / 2 - ROUNDING
    assert depth_inside(plant.at, bed.outline) >= radius, f"{plant} leaves the bed"
    assert all(abs(plant.at - peg) >= 100 for peg in pegs_of(bed.pairs)), f"{plant} loosens a peg"
    for width, line in bed.paths:
        assert distance_to_line(plant.at, line) >= radius + width / 2, f"{plant} crosses a path"
        for corner in outer_corners(width, line):
            assert depth_inside(plant.at, corner) <= -radius, f"{plant} crosses a path's corner"
    for clearance, [head] in bed.sprinklers:
        assert abs(plant.at - head) >= radius + clearance, f"{plant} covers a sprinkler"
    for limit, area in bed.sightlines:
        assert kind.height <= limit or depth_inside(plant.at, area) <= -radius, f"{plant} blocks a sight line"


def check_spacing(plants, catalog, overlap):
    widest = max(kind.spread for kind in catalog.values())
    cells = defaultdict(list)
    for plant in plants:
        x, y = plant.at.real // widest, plant.at.imag // widest
        for other in (p for dx in (-1, 0, 1) for dy in (-1, 0, 1) for p in cells[x + dx, y + dy]):
            a, b = catalog[plant.name].spread, catalog[other.name].spread
            depth = (a + b) / 2 - abs(plant.at - other.at)
            assert depth <= min(a, b) * overlap / 100 + ROUNDING, f"{plant} crowds {other}"
        cells[x, y].append(plant)


def farther_squared(pair, at):
    return max(round((at - peg).real) ** 2 + round((at - peg).imag) ** 2 for peg in pair)


def best_pair(bed, tape, at):
    def needs_offset(a, b):
        is_on_line = abs(((at - a) / (b - a)).imag * abs(b - a)) < 5
        return is_on_line or not 20 <= abs(math.degrees(cmath.phase((at - a) / (at - b)))) <= 160

    reaching = [(i, pair) for i, pair in enumerate(bed.pairs) if not tape or farther_squared(pair, at) <= tape**2]
    return min((needs_offset(*pair), farther_squared(pair, at), i) for i, pair in reaching)[2]


def by_clump(plants):
    clumps = defaultdict(list)
    for label, plant in plants.items():
        clumps[int(label.split(".")[0])].append(plant.at)
    return clumps


def check_clumps(plants, section, bed, tape):
    depths = []
    for number, stems in by_clump(plants).items():
        assert not tape or all(farther_squared(bed.pairs[section], at) <= tape**2 for at in stems)
        assert any(best_pair(bed, tape, at) == section for at in stems), f"clump {number} has the wrong pair"
        depths.append(bed.depth(sum(stems) / len(stems)))
    assert all(a > b - 3 for a, b in zip(depths, depths[1:])), "a section doesn't go from back to front"
