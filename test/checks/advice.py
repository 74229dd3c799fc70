"""Works out which warnings a bed should get."""
import itertools
import math
import re
from collections import defaultdict

from .geometry import ROUNDING, depth_inside, distance_to_area, outer_corners


def about_features(lines, outline):
    """The warning for each line whose feature is too far from the bed."""

    def gap_to(area):
        return min(distance_to_area(area + area[:1], outline), distance_to_area(outline[:1], area))

    warnings = []
    for number, (keyword, length, points) in lines:
        problem = "doesn't reach the bed"
        match keyword:
            case "view":
                name, gap, problem = "the view", distance_to_area(points, outline) - 1000, "is over 1 m from the bed"
            case "path":
                corners = map(gap_to, outer_corners(length, points))
                name, gap = "the path", min([distance_to_area(points, outline) - length / 2, *corners])
            case "sprinkler":
                name, gap = "sprinkler 1", distance_to_area(points, outline) - length
            case "sightline":
                name, gap = "the sightline", gap_to(points)
            case _:
                continue
        if gap > ROUNDING:
            warnings.append(f"{name} on line {number} {problem}")
    return warnings


def check_miss_warnings(warnings, plan):
    misses = [about_features(plan.numbered_lines(i), bed.outline) for i, bed in enumerate(plan.beds)]
    expected = [f"warning: Bed {i}: {miss}" for i, own in enumerate(misses) for miss in own]
    found = [warning for warning in warnings.splitlines() if "reach" in warning or "the view on" in warning]
    for wanted, given in itertools.zip_longest(expected, found):
        assert wanted == given, f"expected {wanted}, and got {given}"


def check_bare_warning(is_warned, plants, bed, catalog):
    """An empty bed has a warning for each of its plants instead."""
    ring = [corner - bed.outline[0] for corner in bed.outline]
    ground = abs(sum((a.conjugate() * b).imag for a, b in zip(ring, ring[1:]))) / 2
    leaves = sum(math.pi * catalog[plant.name].spread ** 2 / 4 for plant in plants)
    assert is_warned == (0 < leaves < ground / 3), f"the plants cover {leaves / ground:.0%} of the bed"


def check_height_warnings(warnings, bed_name, plants, bed, catalog, swaps={}):
    """The plants are named as in the mix lines, and `swaps` gives their substitutes."""
    depths = defaultdict(list)
    for plant in plants:
        depths[plant.name].append(bed.depth(plant.at))
    stems = {name: sum(depths[name]) / len(depths[name]) for name, _ in bed.mix if name in depths}
    kinds = {name: catalog[swaps.get(name, name)] for name in stems}
    shown = {name: f"{swaps[name]} (for {name})" if name in swaps else name for name in stems}
    far_sides = {name: stems[name] + kinds[name].spread / 2 for name in stems}
    expected = [
        f"{shown[tall]} is, on average, nearer to the viewing edge than the shorter {shown[short]}"
        for tall, short in itertools.permutations(stems, 2)
        if stems[tall] < stems[short] and far_sides[tall] < far_sides[short]
        if kinds[tall].height > 1.25 * kinds[short].height
    ]
    found = re.findall(rf"^warning: {bed_name}: (.* on average, .*)", warnings, re.M)
    assert found == expected, f"expected {expected}, and got {found}"


def check_reach_warning(is_warned, bed, tape):
    """Where the outline is this near to the tape's end, either answer will do."""

    def beyond(at):
        return min(max(abs(at - peg) for peg in pair) for pair in bed.pairs) - tape

    if not tape:
        assert not is_warned
        return

    step = 100
    xs, ys = ([int(part(at)) for at in bed.outline] for part in [lambda z: z.real, lambda z: z.imag])
    grid = (complex(x, y) for x in range(min(xs), max(xs) + step, step) for y in range(min(ys), max(ys) + step, step))
    doubtful = (at for at in grid if beyond(at) > -step)
    if is_warned:
        assert any(depth_inside(at, bed.outline) > -step for at in doubtful), "the whole bed is reached"
    else:
        assert not any(beyond(at) > 50 and depth_inside(at, bed.outline) > 50 for at in doubtful), "no warning"
