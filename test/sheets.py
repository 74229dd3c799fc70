#!/usr/bin/env python3
"""Runs $PROGRAM on odd beds, and checks the rules from nothing but the files that it writes.

This shares no code with the program. Lengths are in millimeters.
"""
import cmath
import hashlib
import itertools
import math
import os
import random
import re
import string
import subprocess
import xml.etree.ElementTree as xml
from collections import Counter, defaultdict, namedtuple

Species = namedtuple("Species", "spread height tray")
Plant = namedtuple("Plant", "name at")  # Points are complex numbers.
Shape = namedtuple("Shape", "tag text attributes")
SVG = "{http://www.w3.org/2000/svg}"
ROUNDING = 1e-6


def point(z):
    return complex(round(z.real), round(z.imag))


def random_bed(rng, names):
    center = complex(rng.randint(-20000, 20000), rng.randint(-20000, 20000))
    size = rng.randint(1500, 5000)

    def anywhere():
        return point(center + cmath.rect(size * rng.random(), rng.uniform(0, math.tau)))

    def star(middle, radius, corners):
        return [
            point(middle + cmath.rect(radius * rng.uniform(0.4, 1), math.tau * (i + rng.random() / 3) / corners))
            for i in range(corners)
        ][:: rng.choice([1, -1])]

    outline = star(center, size, rng.randint(4, 12))
    chosen = rng.sample(names, rng.randint(1, len(names)))
    cuts = [0] + sorted(rng.sample(range(1, 100), len(chosen) - 1)) + [100]
    return dict(
        outline=outline,
        view=outline[:3],
        pegs=rng.choice([outline[:2], [anywhere(), outline[2]]]),
        paths=[(rng.randint(0, 900), [anywhere() for _ in range(3)]) for _ in range(rng.randint(0, 2))],
        sprinklers=[(rng.randint(0, 400), [anywhere()]) for _ in range(rng.randint(0, 3))],
        sightlines=[(rng.choice([300, 600]), star(anywhere(), size, 4)) for _ in range(rng.randint(0, 2))],
        mix=[(name, cuts[i + 1] - cuts[i]) for i, name in enumerate(chosen)],
    )


def pairs_of(bed):
    """A bed's "pegs" are in the order of their letters. It needs "pairs" only if there are more than two."""
    return bed.get("pairs", [tuple(bed["pegs"])])


def plan_text(catalog, beds, overlap, spares, tape=None):
    def points(zs):
        return " ".join(f"{z.real / 1000:.3f},{z.imag / 1000:.3f}" for z in zs)

    lines = [f"overlap {overlap}%", f"spares {spares}%"] + ([f"tape {tape // 10}cm"] if tape else [])
    for name, kind in catalog.items():
        lines += [f"plant {name}", f"spread {kind.spread / 10}cm", f"height {kind.height / 1000}m", f"tray {kind.tray}"]
    for i, bed in enumerate(beds):
        lines += [f"bed Bed {i}"] + [f"{key} {points(bed[key])}" for key in ["outline", "view"]]
        lines += [f"pegs {points(pair)}" for pair in pairs_of(bed)]
        for key in ["path", "sprinkler", "sightline"]:
            lines += [f"{key} {length / 1000}m {points(zs)}" for length, zs in bed[key + "s"]]
        lines += [f"view {points(zs)}" for zs in bed.get("more_views", [])]
        lines += [f"mix {share}% {name}" for name, share in bed["mix"]]
    return "\n".join(lines)


def distance_to_line(at, points):
    def to_segment(a, b):
        part = 0 if a == b else min(1, max(0, ((at - a) / (b - a)).real))
        return abs(at - (a + part * (b - a)))

    return min(map(to_segment, points, points[1:] or points))


def depth_inside(at, corners):
    """The distance to an outline, which is negative outside it."""
    ring = corners + corners[:1]
    distance = distance_to_line(at, ring)
    turned = distance and sum(cmath.phase((b - at) / (a - at)) for a, b in zip(ring, ring[1:]))
    return distance if abs(turned) > math.pi else -distance


def outer_corners(width, line):
    """Returns the paving on the outside of each bend, by following the two outer edges."""
    points = [at for at, _ in itertools.groupby(line)]
    if points[0] == points[-1]:
        points += points[1:2]
    corners = []
    for before, bend, after in zip(points, points[1:], points[2:]):
        if turn := cmath.phase((bend - before).conjugate() * (after - bend)):
            ahead, onward = (step / abs(step) * width / 2 for step in [bend - before, after - bend])
            outward, run_on = -1j if turn > 0 else 1j, min(1, math.tan(abs(turn) / 2))
            steps = [0, ahead * outward, ahead * (outward + run_on), onward * (outward - run_on), onward * outward]
            corners.append([bend + step for step in steps])
    return corners


def check_site(plant, kind, bed):
    radius = kind.spread / 2 - ROUNDING
    assert depth_inside(plant.at, bed["outline"]) >= radius, f"{plant} leaves the bed"
    assert all(abs(plant.at - peg) >= 100 for peg in bed["pegs"]), f"{plant} loosens a peg"
    for width, line in bed["paths"]:
        assert distance_to_line(plant.at, line) >= radius + width / 2, f"{plant} crosses a path"
        for corner in outer_corners(width, line):
            assert depth_inside(plant.at, corner) <= -radius, f"{plant} crosses a path's corner"
    for clearance, [head] in bed["sprinklers"]:
        assert abs(plant.at - head) >= radius + clearance, f"{plant} covers a sprinkler"
    for limit, area in bed["sightlines"]:
        assert kind.height <= limit or depth_inside(plant.at, area) <= -radius, f"{plant} blocks a sight line"


def check_spacing(plants, catalog, overlap):
    widest = max(kind.spread for kind in catalog.values())
    cells = defaultdict(list)
    for plant in plants:
        x, y = plant.at.real // widest, plant.at.imag // widest
        for other in (p for dx in (-1, 0, 1) for dy in (-1, 0, 1) for p in cells[x + dx, y + dy]):
            a, b = catalog[plant.name].spread, catalog[other.name].spread
            depth = (a + b) / 2 - abs(plant.at - other.at)
            assert depth <= min(a, b) * overlap / 100 + ROUNDING, f"{plant} crowds {other}"
        cells[x, y].append(plant)


def shapes_in(element, inherited={}):
    """Returns what's drawn, in order, with the styles that each shape gets from its groups."""
    shapes = []
    for child in element:
        attributes = inherited | child.attrib
        if child.tag == SVG + "g":
            shapes += shapes_in(child, attributes)
        else:
            shapes.append(Shape(child.tag.removeprefix(SVG), child.text, attributes))
    return shapes


def value(shape, name):
    return float(shape.attributes[name])


def position(shape, x="x", y="y"):
    return complex(value(shape, x), -value(shape, y))


def is_letter(shape):
    return shape.tag == "text" and shape.text.isalpha()


def label_position(text):
    """Returns the middle of a label, which is above its baseline."""
    return point(position(text) + 0.35j * value(text, "font-size"))


def corners_of(polygon):
    pairs = (pair.split(",") for pair in polygon.attributes["points"].split())
    return [complex(int(x), -int(y)) for x, y in pairs]


def ends_of(line):
    return position(line, "x1", "y1"), position(line, "x2", "y2")


def read_key(root):
    """Returns the symbol that's beside each text in the key."""
    shapes = shapes_in(root.find(SVG + "g"))
    return {text.text: symbol for symbol, text in zip(shapes, shapes[1:]) if text.tag == "text"}


def key_entry(key, pattern):
    [(found, symbol)] = [(found, key[text]) for text in key if (found := re.fullmatch(pattern, text))]
    return found, symbol


def check_scale(root, bed):
    """Returns the size of a pixel of the map."""
    frame = root.find(SVG + "svg")
    left, top, width, height = map(float, frame.get("viewBox").split())
    pixel = width / float(frame.get("width"))
    assert math.isclose(height / float(frame.get("height")), pixel, rel_tol=1e-3), "the map is out of scale"
    assert root.get("viewBox") == f"0 0 {root.get('width')} {root.get('height')}"
    assert not any(element.get("transform") for element in frame.iter()), "the map is moved or turned"
    letters = [label_position(shape) for shape in shapes_in(frame) if is_letter(shape)]
    for at in bed.get("framed", bed["outline"]) + bed["pegs"] + letters:
        inset = min(at.real - left, left + width - at.real, -at.imag - top, top + height + at.imag)
        assert inset >= 10 * pixel, f"{at} is cut off"

    found, bar = key_entry(read_key(root), r"([\d.]+) m")
    bar_width = float(re.fullmatch(r"M\d+ \d+v8h([\d.]+)v-8", bar.attributes["d"])[1])
    assert math.isclose(bar_width * pixel, 1000 * float(found[1]), rel_tol=1e-3), "the scale bar is wrong"
    assert 30 <= bar_width <= 300
    return pixel


def check_features(root, bed):
    """Compares the map with the plan. Each feature is found by the color that the key gives it."""
    pixel, key, shapes = check_scale(root, bed), read_key(root), shapes_in(root.find(SVG + "svg"))

    def drawn(tag, color, paint="stroke"):
        return [shape for shape in shapes if shape.tag == tag and shape.attributes.get(paint) == color]

    ink = root.get("fill")
    assert [corners_of(shape) for shape in drawn("polygon", ink)] == [bed["outline"]], "the outline is wrong"

    viewing_edges = drawn("line", key["Viewing edge"].attributes["stroke"])
    assert list(map(ends_of, viewing_edges)) == list(zip(bed["view"], bed["view"][1:]))

    paths = drawn("line", key["Path"].attributes["stroke"])
    stretches = [(width, ends) for width, line in bed["paths"] for ends in zip(line, line[1:])]
    assert list(map(ends_of, paths)) == [ends for _, ends in stretches], "a path is wrong"
    for path, (width, _) in zip(paths, stretches):
        assert abs(value(path, "stroke-width") - max(width, pixel)) < 0.01, "a path's width is wrong"
        assert path.attributes["stroke-linecap"] == "round"

    paved = list(map(corners_of, drawn("polygon", key["Path"].attributes["stroke"], "fill")))
    corners = [corner for width, line in bed["paths"] for corner in outer_corners(width, line)]
    for shown, corner in zip(paved, corners, strict=True):
        in_range = [at for at in corner if max(abs(at.real), abs(at.imag)) < 100_000_000]
        assert all(depth_inside(at, shown) > 0 for at in in_range), "a path's corner is cut off"
        assert all(depth_inside(at, corner) > -5 for at in shown), "a path's corner is too large"

    water = key["Sprinkler"].attributes["fill"]
    clearances = [(value(circle, "r"), [position(circle, "cx", "cy")]) for circle in drawn("circle", water)]
    heads = [[position(circle, "cx", "cy")] for circle in drawn("circle", water, "fill")]
    assert clearances == bed["sprinklers"] and heads == [at for _, at in clearances], "a sprinkler is wrong"

    # A reader finds an area's limit by matching its line with one in the key.
    def look(shape, unit):
        dashes = shape.attributes.get("stroke-dasharray", "").split()
        return shape.attributes.get("stroke"), [round(float(dash) / unit) for dash in dashes]

    def limits_for(area):
        rows = [text for text in key if text.startswith("Sight line") and look(key[text], 1) == look(area, pixel)]
        return [round(1000 * float(limit)) for row in rows for limit in re.findall(r"([\d.]+) m", row)]

    areas = [shape for shape in shapes if shape.tag == "polygon" and "fill-opacity" in shape.attributes]
    shown = [(*limits_for(area), corners_of(area)) for area in areas]
    assert shown == bed["sightlines"], "a sight line is wrong"
    assert ("No sight line" in key) == (not areas)
    key_top = float(re.fullmatch(r"translate\(\d+ (\d+)\)", root.find(SVG + "g").get("transform"))[1])
    rows = [float(text.get("y", 0)) for text in root.find(SVG + "g").iter(SVG + "text")]
    assert key_top + max(rows) + 10 <= float(root.get("height")), "the key is cut off"

    assert list(map(ends_of, drawn("line", ink))) == pairs_of(bed), "a pair's line is wrong"

    # Each peg has a ring, and a line from that to the box that has its letter.
    paint = key_entry(key, r"Peg.*")[1].attributes["stroke"]
    leaders = list(map(ends_of, drawn("line", paint)))
    rings = [position(ring, "cx", "cy") for ring in drawn("circle", paint)]
    assert rings == [start for start, _ in leaders] == bed["pegs"], "a peg is wrong"
    boxes = [filled_area(box)[0] for box in drawn("rect", paint)]
    letters = [shape for shape in shapes if is_letter(shape)]
    assert [letter.text for letter in letters] == list(bed.get("letters", string.ascii_uppercase[: len(rings)]))
    for (_, end), box, letter in zip(leaders, boxes, letters, strict=True):
        assert abs(box - end) < 0.03 and abs(filled_area(letter)[0] - end) < 0.03, "a peg's letter is astray"


def check_labels(root, plants, catalog):
    """On paper, a plant is known only by the number on it and by its color."""
    key, shapes = read_key(root), shapes_in(root.find(SVG + "svg"))
    numbers = [shape for shape in shapes if shape.tag == "text" and shape.text.isdigit()]
    expected = Counter()
    for label, plant in plants.items():
        clump, number = label.split(".")
        expected[plant.at, clump if number == "1" else number, number == "1"] += 1
    shown = Counter((label_position(text), text.text, text.attributes.get("fill") == "white") for text in numbers)
    assert shown == expected, "a plant's number is wrong"

    def hue(shape):
        return shape.attributes["fill"].split(",")[0]

    names = {}
    for text, swatch in key.items():
        if row := re.fullmatch(r"\d+ x (.*), (.*) m tall", text):
            assert hue(swatch) not in names and round(1000 * float(row[2])) == catalog[row[1]].height
            names[hue(swatch)] = row[1]
    for shape in shapes:
        if label := shape.attributes.get("id", "").removeprefix("plant-"):
            assert names[hue(shape)] == plants[label].name, f"{label} has another plant's color"


def filled_area(shape):
    """Returns the middle of what a shape fills, how far that reaches each way, and whether it's round."""
    if shape.tag == "circle":
        return position(shape, "cx", "cy"), (1 + 1j) * value(shape, "r"), True
    if shape.tag == "rect":
        reach = complex(value(shape, "width"), value(shape, "height")) / 2
        return position(shape) + reach.conjugate(), reach, False
    size = value(shape, "font-size")
    return position(shape) + 0.35j * size, complex(0.3 * len(shape.text), 0.35) * size, False


def check_nothing_hidden(root, bed):
    """A shape hides those before it. Lines are thin and a sight line is see-through, so they hide nothing."""
    frame = root.find(SVG + "svg")
    shapes = shapes_in(frame, {"fill": root.get("fill")})
    pixel = float(frame.get("viewBox").split()[2]) / float(frame.get("width"))
    paving, lawn = (read_key(root)[name].attributes["stroke"] for name in ["Path", "Viewing edge"])

    # Only the soil, the clearances and the paths come before the viewing edges.
    above = next(i for i, shape in enumerate(shapes) if shape.attributes.get("stroke") == lawn)
    assert all(shape.attributes["fill"] in ["white", paving] or shape.tag == "line" for shape in shapes[1:above])
    polygons = [shape for shape in shapes[above:] if shape.tag == "polygon"]
    assert all(shape.attributes["fill"] == "none" or value(shape, "fill-opacity") < 0.1 for shape in polygons)

    areas, cells, cell = {}, defaultdict(list), 8 * pixel
    for i, shape in enumerate(shapes):
        if shape.tag in ["circle", "rect", "text"] and shape.attributes["fill"] != "none":
            middle, reach, _ = areas[i] = filled_area(shape)
            low, high = (middle - reach) / cell, (middle + reach) / cell
            for x in range(math.floor(low.real), math.floor(high.real) + 1):
                for y in range(math.floor(low.imag), math.floor(high.imag) + 1):
                    cells[x, y].append(i)

    def top_at(at, ignored=None):
        for i in reversed(cells[math.floor(at.real / cell), math.floor(at.imag / cell)]):
            middle, reach, is_round = areas[i]
            gap = at - middle
            is_hit = abs(gap) < reach.real if is_round else abs(gap.real) < reach.real and abs(gap.imag) < reach.imag
            if is_hit and i != ignored:
                return i
        return 0

    def corners(i):
        middle, reach, _ = areas[i]
        return [middle + step for step in [0, reach, -reach, reach.conjugate(), -reach.conjugate()]]

    for i, shape in enumerate(shapes):
        if shape.tag == "text":
            for top in (top_at(at, i) for at in corners(i)):
                is_clear = top < i and shapes[top].tag != "text"
                stands_out = shapes[top].attributes["fill"] != shape.attributes["fill"]
                assert is_clear and stands_out, f"{shape.text} at {label_position(shape)} is lost in {shapes[top]}"
        elif shape.tag == "polygon" and i > 0 or shape.tag == "line" and "stroke-linecap" in shape.attributes:
            # Only a small mark, such as a peg's, may lie on an outline, a path or a viewing edge.
            ring = corners_of(shape) if shape.tag == "polygon" else list(ends_of(shape))
            for a, b in zip(ring, ring[1:] + ring[:1]):
                for top in (top_at(a + (b - a) * step / 40) for step in range(40)):
                    is_small = top in areas and areas[top][1].real < 15 * pixel
                    assert top <= i or is_small, f"{shape} is hidden by {shapes[top]}"

    water = read_key(root)["Sprinkler"].attributes["fill"]
    for _, [head] in bed["sprinklers"]:
        assert shapes[top_at(head)].attributes["fill"] == water, f"the sprinkler at {head} is hidden"


def read_drawing(path, bed, catalog):
    plants, root = {}, xml.parse(path).getroot()
    for circle in root.iter(SVG + "circle"):
        if circle.get("id"):
            label, name = circle.find(SVG + "title").text.split(" ", 1)
            assert label not in plants and 2 * float(circle.get("r")) == catalog[name].spread
            plants[label] = Plant(name, complex(int(circle.get("cx")), -int(circle.get("cy"))))
    key = [re.fullmatch(r"(\d+) x (.*), .* m tall", text.text) for text in root.iter(SVG + "text")]
    assert +Counter({row[2]: int(row[1]) for row in key if row}) == Counter(p.name for p in plants.values())
    check_features(root, bed)
    check_labels(root, plants, catalog)
    check_nothing_hidden(root, bed)
    return plants


def follow_tapes(row, a, b):
    """Returns the label on a row, and where a gardener who follows the row ends up."""
    found = re.fullmatch(r" +(\S+) +(\S+) +(\S+)  (left|right|on line)(?: +along (\S+), out (\S+))?", row)
    from_a, from_b, apart = 1000 * float(found[2]), 1000 * float(found[3]), abs(b - a)
    turn = {"left": 1, "right": -1, "on line": 0}[found[4]]
    if found[5]:
        relative = 1000 * complex(float(found[5]), turn * float(found[6]))
    else:
        relative = cmath.rect(from_a, turn * math.acos((from_a**2 + apart**2 - from_b**2) / (2 * from_a * apart)))
    at = a + relative * (b - a) / apart
    assert abs(abs(at - a) - from_a) < 6 and abs(abs(at - b) - from_b) < 6, row
    assert found[5] or 19 < abs(math.degrees(cmath.phase((at - a) / (at - b)))) < 161, f"{row} needs an offset"
    return found[1], at


def check_pegs(text, pattern, a, b):
    ax, ay, bx, by, apart = (round(1000 * float(number)) for number in re.search(pattern, text).groups())
    assert (a, b) == (complex(ax, ay), complex(bx, by)) and abs(abs(b - a) - apart) <= 5 + ROUNDING


def check_summary(summary, plants, bed, catalog):
    rows = re.findall(r"^(.*?)  +(\S+) +(\S+) +(\d+) +\d+% +(\d+)%$", summary, re.M)
    counts = Counter(plant.name for plant in plants.values())
    assert [(row[0], int(row[4])) for row in rows] == bed["mix"] and counts.keys() <= dict(bed["mix"]).keys()
    for name, spread, height, count, _ in rows:
        assert (round(1000 * float(spread)), round(1000 * float(height))) == catalog[name][:2]
        assert int(count) == counts[name]
    assert re.search(r"^Total +(\d+)$", summary, re.M)[1] == str(len(plants))


def read_clumps(clumps, a, b):
    plants = {}
    for clump in clumps:
        heading, _, *rows = clump.splitlines()
        number, count, name = re.fullmatch(r"(\d+): (\d+) x (.*)", heading).groups()
        assert len(rows) == int(count)
        for i, row in enumerate(rows):
            label, at = follow_tapes(row, a, b)
            assert label == f"{number}.{i + 1}" and label not in plants
            plants[label] = Plant(name, at)
    return plants


def read_list(path, bed, catalog):
    summary, *clumps = open(path).read().split("\nClump ")
    plants = read_clumps(clumps, *bed["pegs"])
    check_pegs(summary, r"Peg A is at \((\S+),(\S+)\) and peg B at \((\S+),(\S+)\), (\S+) apart", *bed["pegs"])
    check_summary(summary, plants, bed, catalog)
    return plants


def check_order(path, planted, catalog, spares):
    text = open(path).read()
    rows = re.findall(r"^(.*?)  +(\d+) +(\d+) +(\d+) +(\d+) +(\d+)$", text, re.M)
    assert sorted(row[0] for row in rows) == sorted(planted)
    for name, *numbers in rows:
        trays, per_tray, ordered, to_plant, spare = map(int, numbers)
        assert per_tray == catalog[name].tray and to_plant == planted[name]
        assert trays * per_tray == ordered == to_plant + spare
        assert 100 * (spare - per_tray) < spares * to_plant <= 100 * spare
    totals = re.search(r"^Total +(\d+) +(\d+) +(\d+) +(\d+)$", text, re.M).groups()
    assert list(map(int, totals)) == [sum(int(row[column]) for row in rows) for column in [1, 3, 4, 5]]


def check_bare_warning(is_warned, plants, bed, catalog):
    """An empty bed has a warning for each of its plants instead."""
    ring = [corner - bed["outline"][0] for corner in bed["outline"]]
    ground = abs(sum((a.conjugate() * b).imag for a, b in zip(ring, ring[1:]))) / 2
    leaves = sum(math.pi * catalog[plant.name].spread ** 2 / 4 for plant in plants)
    assert is_warned == (0 < leaves < ground / 3), f"the plants cover {leaves / ground:.0%} of the bed"


def check_height_warnings(warnings, bed_name, plants, bed, catalog, swaps={}):
    """The plants are named as in the mix lines, and `swaps` gives their substitutes."""
    depths = defaultdict(list)
    for plant in plants:
        depths[plant.name].append(distance_to_line(plant.at, bed["view"]))
    stems = {name: sum(depths[name]) / len(depths[name]) for name, _ in bed["mix"] if name in depths}
    kinds = {name: catalog[swaps.get(name, name)] for name in stems}
    shown = {name: f"{swaps[name]} (for {name})" if name in swaps else name for name in stems}
    far_sides = {name: stems[name] + kinds[name].spread / 2 for name in stems}
    expected = [
        f"{shown[tall]} is, on average, nearer to the viewing edge than the shorter {shown[short]}"
        for tall, short in itertools.permutations(stems, 2)
        if stems[tall] < stems[short] and far_sides[tall] < far_sides[short]
        if kinds[tall].height > 1.25 * kinds[short].height
    ]
    found = re.findall(rf"^warning: {bed_name}: (.* on average, .*)", warnings, re.M)
    assert found == expected, f"expected {expected}, and got {found}"


def distance_to_area(line, corners):
    """How near a line through some points comes to the ground inside an outline."""

    def splits(a, b, c, d):
        sides = [((at - a) * (b - a).conjugate()).imag for at in [c, d]]
        return min(sides) < -ROUNDING * abs(b - a) and max(sides) > ROUNDING * abs(b - a)

    edges = list(zip(corners, corners[1:] + corners[:1]))
    if any(splits(*edge, *ends) and splits(*ends, *edge) for edge in edges for ends in zip(line, line[1:])):
        return 0
    return max(0, min([-depth_inside(at, corners) for at in line] + [distance_to_line(at, line) for at in corners]))


def features_that_miss(bed, line_numbers):
    """Gives the warning for each feature that's too far from the bed, in the order that plan_text gives them."""
    outline = bed["outline"]

    def gap_to(area):
        return min(distance_to_area(area + area[:1], outline), distance_to_area(outline[:1], area))

    def view(line):
        return f"the view on line {next(line_numbers)} is over 1 m from the bed", distance_to_area(line, outline) - 1000

    def feature(name, gap):
        return f"{name} on line {next(line_numbers)} doesn't reach the bed", gap

    gaps = [view(bed["view"])]
    for width, line in bed["paths"]:
        gap = min([distance_to_area(line, outline) - width / 2, *map(gap_to, outer_corners(width, line))])
        gaps.append(feature("the path", gap))
    for clearance, [head] in bed["sprinklers"]:
        gaps.append(feature("sprinkler 1", distance_to_area([head], outline) - clearance))
    for _, area in bed["sightlines"]:
        gaps.append(feature("the sightline", gap_to(area)))
    gaps += map(view, bed.get("more_views", []))
    return [warning for warning, gap in gaps if gap > ROUNDING]


def check_miss_warnings(warnings, beds):
    lines = open("plan.txt").read().splitlines()
    numbers = (i for i, line in enumerate(lines, 1) if line.split()[0] in ["view", "path", "sprinkler", "sightline"])
    expected = [f"warning: Bed {i}: {miss}" for i, bed in enumerate(beds) for miss in features_that_miss(bed, numbers)]
    found = [warning for warning in warnings.splitlines() if "reach" in warning or "the view on" in warning]
    for wanted, given in itertools.zip_longest(expected, found):
        assert wanted == given, f"expected {wanted}, and got {given}"


def run_plan(catalog, beds, overlap, spares):
    """Returns the warnings."""
    with open("plan.txt", "w") as file:
        file.write(plan_text(catalog, beds, overlap, spares))
    command = [os.environ["PROGRAM"], "plan.txt", "--out", "out"]
    run = subprocess.run(command, capture_output=True, text=True, timeout=60)
    assert run.returncode == 0, run.stderr
    assert len(os.listdir("out")) == 2 * len(beds) + 1
    check_miss_warnings(run.stderr, beds)
    return run.stderr


def run_and_check(catalog, beds, overlap, spares):
    """Returns the number of plants."""
    warnings = run_plan(catalog, beds, overlap, spares)
    planted, content = Counter(), open("plan.txt").read()
    for number, bed in enumerate(beds, 1):
        drawn = read_drawing(f"out/bed-{number}-drawing.svg", bed, catalog)
        listed = read_list(f"out/bed-{number}-planting.txt", bed, catalog)
        assert drawn.keys() == listed.keys()
        for label, plant in drawn.items():
            assert plant.name == listed[label].name and abs(plant.at - listed[label].at) < 1, label
            check_site(plant, catalog[plant.name], bed)
            species = [name for name, _ in bed["mix"]].index(plant.name)
            content += f"\n{label} {species} {int(plant.at.real)},{int(plant.at.imag)}"
        check_spacing(drawn.values(), catalog, overlap)
        check_bare_warning(f"Bed {number - 1}: the plants cover less" in warnings, drawn.values(), bed, catalog)
        check_height_warnings(warnings, f"Bed {number - 1}", drawn.values(), bed, catalog)
        planted.update(plant.name for plant in drawn.values())
    check_order("out/nursery-order.txt", planted, catalog, spares)

    code = hashlib.sha256(content.encode()).hexdigest()[:6]
    assert all(f"Plan code {code}." in open(f"out/{name}").read() for name in os.listdir("out"))
    return sum(planted.values())


def odd_beds(seeds):
    total = 0
    for seed in seeds:
        print("seed", seed)
        rng = random.Random(seed)
        catalog = {
            name: Species(rng.randint(150, 1300), rng.choice([100, 300, 301, 600, 601, 2000]), rng.choice([1, 6, 24]))
            for name in ["Aloe", "Mũkũyũ", "Salt & <pepper>", "Rosa 'Iceberg'", "Sage"]
        }
        beds = [random_bed(rng, list(catalog)) for _ in range(rng.randint(1, 3))]
        total += run_and_check(catalog, beds, rng.choice([0, 10, 33, 50]), rng.choice([0, 5, 100]))
    assert total > 50 * len(seeds), "empty beds would pass every check"


def square_cornered_beds():
    """A ray from a stem often runs along an edge here, or through a corner, which it seldom does in a random bed."""

    def shape(text, origin):
        return [origin + 500 * complex(*map(int, pair.split(","))) for pair in text.split()]

    comb = "0,0 4,0 10,0 10,8 8,8 8,2 6,2 6,8 4,8 4,2 2,2 2,8 0,8"
    spiral = "0,0 10,0 10,10 0,10 0,3 7,3 7,7 5,7 5,5 2,5 2,8 8,8 8,2 0,2"
    catalog = {"Thyme": Species(60, 100, 24), "Sage": Species(200, 601, 6)}
    for corners, origin in [(comb, 0j), (spiral, -2500 - 2500j), (comb, 99_994_000 - 99_994_000j)]:
        outline = shape(corners, origin)
        bed = dict(
            outline=outline,
            view=outline[:2],
            pegs=shape("1,1 2,1", origin),  # They're in the bed, and nearly every plant is set out by an offset.
            paths=[(0, shape("9,0 9,9", origin))],
            sprinklers=[(0, shape("1,7", origin))],
            sightlines=[(600, shape("3,-1 11,-1 11,9 7,9 7,6 9,6 9,1 3,1", origin))],
            mix=[("Thyme", 50), ("Sage", 50)],
        )
        assert run_and_check(catalog, [bed], 0, 0) > 1500


def winding_paths():
    """Small plants come close to every corner, whether its bend is gentle, square, sharp or straight back."""
    catalog = {"Alyssum": Species(200, 100, 24)}
    rng = random.Random(1)

    def bed(origin, width, line):
        outline = [origin + at for at in [0, 8000, 8000 + 8000j, 8000j]]
        plain = dict(outline=outline, view=outline[:2], pegs=outline[:2], sprinklers=[], sightlines=[])
        return plain | dict(paths=[(width, [origin + at for at in line])], mix=[("Alyssum", 100)])

    beds = [bed(0, 2000, [4000j, 4000 + 4000j, 4000 + 8000j])]
    beds += [bed(99_992_000 * (1 - 1j), 3000, [4000j, 7500 + 4000j, 1000 + 7000j])]  # Its corner is past 100 km.
    for _ in range(10):
        line = [1500 * complex(rng.randint(1, 4), rng.randint(1, 4)) for _ in range(3)]
        line += rng.choice([[], line[:1], line[1:2], [line[2], 4000]])
        beds.append(bed(0, rng.randint(1000, 2500), line))
    assert run_and_check(catalog, beds, 0, 0) > 400 * len(beds)


def near_misses():
    """On a small grid, many features touch their bed exactly, and on a fine one, many miss by under a millimeter."""
    rng = random.Random(1)

    def bed(origin, step, corners):
        def place(grid_points):
            return [origin + step * at for at in grid_points]

        def near(center, reach):
            return center + complex(rng.randint(-reach, reach), rng.randint(-reach, reach))

        def line():
            center = near(0, 9)
            points = [near(center, 4) for _ in range(rng.randint(2, 4))]
            return place(points + rng.choice([[], [], points[:1], points[-2:-1]]))

        def triangle():
            center, reach = near(0, 9), rng.choice([1, 4, 30])
            a, b, c = (near(center, reach) for _ in range(3))
            return place([a, b, c]) if ((b - a).conjugate() * (c - a)).imag else triangle()

        outline = place(corners)
        return dict(
            outline=outline,
            view=outline[:2],
            pegs=outline[:2],
            paths=[(step * rng.randint(0, 8), line()) for _ in range(500)],
            sprinklers=[(step * rng.randint(0, 8), place([near(0, 9)])) for _ in range(150)],
            sightlines=[(600, triangle()) for _ in range(150)],
            more_views=[[at - 1000 for at in line()] for _ in range(150)],
            mix=[("Baobab", 100)],
        )

    shapes = [[0, 1, 1 + 1j, 1j], [-4, -3j, 4, 3j], [-5 - 5j, 5 - 5j, 5 + 5j, 4 + 5j, 4 - 4j, -4 - 4j, -5 + 5j]]
    grids = [(0, 1), (0, 1000), (99_999_950 * (1 - 1j), 1), (0, 2_500_000)]
    beds = [bed(origin, step, corners) for origin, step in grids for corners in shapes]
    warnings = run_plan({"Baobab": Species(100_000_000, 100, 1)}, beds, 0, 0)
    assert 200 * len(beds) < warnings.count("reach") < 600 * len(beds), "both answers have to be common"
    assert 30 * len(beds) < warnings.count("the view on") < 120 * len(beds), "both answers have to be common"


def crowded_drawings():
    catalog = {"Agapanthus": Species(550, 800, 6), "Gazania": Species(300, 200, 24)}
    outline = [0, 25_000, 25_000 + 3000j, 3000j]
    plain = dict(outline=outline, view=outline[:2], pegs=[-5000j, 25_000 - 5000j], paths=[], sprinklers=[])
    plain |= dict(sightlines=[], mix=[("Agapanthus", 50), ("Gazania", 50)])
    for overlap, changes in [
        (50, {}),
        (0, dict(pegs=[5000 + 1000j, 20_000 + 1000j])),
        (0, dict(pegs=[-5000j, 100 - 5000j])),
        (0, dict(sprinklers=[(1000, [10_000 + 1500j]), (1000, [10_800 + 1500j])])),
        (0, dict(sprinklers=[(1000, [10_000 + 2700j])])),
        (0, dict(sightlines=[(100 * (i % 7), [3000 * i + z for z in [0, 2000, 2000j]]) for i in range(8)])),
    ]:
        run_and_check(catalog, [plain | changes], overlap, 0)


def curved_verge():
    """It's 1 m wide and follows a ring road, all in a sight line, so the grass can't go anywhere."""

    def arc(radius):
        return [point(cmath.rect(radius, math.tau * i / 160)) for i in range(41)]

    catalog = {"Fountain grass": Species(150, 900, 6), "Gazania": Species(300, 200, 24)}
    bed = dict(
        outline=arc(200_000) + arc(199_000)[::-1],
        view=arc(200_000),
        pegs=[180_000j, 180_000],
        paths=[],
        sprinklers=[],
        sightlines=[(600, [0, 300_000, 300_000j])],
        mix=[("Fountain grass", 20), ("Gazania", 80)],
    )
    assert run_and_check(catalog, [bed], 0, 0) > 2000


def large_bed():
    catalog = {"Hibiscus": Species(1200, 1800, 1), "Daylily": Species(500, 700, 6), "Gazania": Species(300, 200, 24)}
    outline = [0, 100_000, 100_000 + 30_000j, 50_000 + 40_000j, 30_000j]
    bed = dict(
        outline=outline,
        view=outline[:2],
        pegs=outline[:2],
        paths=[(1500, [30_000, 45_000 + 40_000j])],
        sprinklers=[(200, [x + 15_000j]) for x in range(5000, 100_000, 10_000)],
        sightlines=[(600, [0, 15_000, 20_000j])],
        mix=[("Hibiscus", 30), ("Daylily", 35), ("Gazania", 35)],
    )
    assert run_and_check(catalog, [bed], 10, 5) > 18_000


if __name__ == "__main__":
    odd_beds(range(60))
    square_cornered_beds()
    winding_paths()
    near_misses()
    crowded_drawings()
    curved_verge()
    large_bed()
