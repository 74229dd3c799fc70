"""Works out which warnings a bed should get."""
import itertools
import math
import re
from collections import defaultdict

from .geometry import ROUNDING, depth_inside, distance_to_area, outer_corners


def about_features(lines, outline):
    """The warning for each line whose feature is too far from the bed."""

    def gap_to(area):
        return min(distance_to_area(area + area[:1], outline), distance_to_area(outline[:1], area))

    warnings = []
    for number, (keyword, length, points) in lines:
        problem = "doesn't reach the bed"
        match keyword:
            case "view":
                name, gap, problem = "the view", distance_to_area(points, outline) - 1000, "is over 1 m from the bed"
            case "path":
                corners = map(gap_to, outer_corners(length, points))
                name, gap = "the path", min([distance_to_area(points, outline) - length / 2, *corners])
            case "sprinkler":
                name, gap = "sprinkler 1", distance_to_area(points, outline) - length
            case "sightline":
                name, gap = "the sightline", gap_to(points)
            case _:
                continue
        if gap > ROUNDING:
            warnings.append(f"{name} on line {number} {problem}")
    return warnings


def about_cover(plants, bed, catalog):
    """An empty bed has a warning for each of its plants instead."""
    ring = [corner - bed.outline[0] for corner in bed.outline]
    ground = abs(sum((a.conjugate() * b).imag for a, b in zip(ring, ring[1:]))) / 2
    leaves = sum(math.pi * catalog[plant.name].spread ** 2 / 4 for plant in plants)
    return ["the plants cover less than a third of the bed"] if 0 < leaves < ground / 3 else []


def about_shares(plants, shares, bed):
    planted, warnings = {plant.name for plant in plants}, []
    for name, asked in bed.mix:
        if name not in planted:
            warnings.append(f"no room was found for {name}")
        elif abs(shares[name] - asked) > 5:
            warnings.append(f"{name} got {shares[name]}% of the planted ground, not {asked}%")
    return warnings


def about_heights(laid_out, bed, plan):
    """The plants are named as in the mix lines, and not by their substitutes."""
    depths = defaultdict(list)
    for plant in laid_out:
        depths[plant.name].append(bed.depth(plant.at))
    stems = {name: sum(depths[name]) / len(depths[name]) for name, _ in bed.mix if name in depths}
    kinds = {name: plan.catalog[plan.planted_name(name)] for name in stems}
    shown = {name: f"{plan.substitutes[name]} (for {name})" if name in plan.substitutes else name for name in stems}
    far_sides = {name: stems[name] + kinds[name].spread / 2 for name in stems}
    return [
        f"{shown[tall]} is, on average, nearer to the viewing edge than the shorter {shown[short]}"
        for tall, short in itertools.permutations(stems, 2)
        if stems[tall] < stems[short] and far_sides[tall] < far_sides[short]
        if kinds[tall].height > 1.25 * kinds[short].height
    ]


def about_offsets(planting_list, plants):
    by_offset = len(re.findall(r" along \S+, out ", planting_list))
    warning = "the tapes cross too flatly for most plants; set the pegs wide apart, and back from the bed"
    return [warning] if 2 * by_offset > len(plants) else []


def about_sections(lines, sections):
    numbers = [number for number, line in lines if line.keyword == "pegs"]
    return [f"the pegs on line {number} measure no plant" for i, number in enumerate(numbers) if i not in sections]


def about_reach(given, bed, tape):
    """Where the outline is near to the tape's end, either answer will do. So this checks the one that was given."""

    def beyond(at):
        return min(max(abs(at - peg) for peg in pair) for pair in bed.pairs) - tape

    if not tape:
        return []

    warning, step = "part of the bed is beyond the tape", 100
    xs, ys = ([int(part(at)) for at in bed.outline] for part in [lambda z: z.real, lambda z: z.imag])
    grid = (complex(x, y) for x in range(min(xs), max(xs) + step, step) for y in range(min(ys), max(ys) + step, step))
    doubtful = (at for at in grid if beyond(at) > -step)
    if warning in given:
        assert any(depth_inside(at, bed.outline) > -step for at in doubtful), "the whole bed is reached"
        return [warning]

    assert not any(beyond(at) > 50 and depth_inside(at, bed.outline) > 50 for at in doubtful), "no warning"
    return []
