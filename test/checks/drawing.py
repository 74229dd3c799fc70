"""Compares a drawing with the plan, as someone who reads it on paper would."""
import math
import re
import xml.etree.ElementTree as xml
from collections import Counter, defaultdict

from .geometry import depth_inside, outer_corners
from .plan import Plant, pegs_of
from .svg import (
    SVG, corners_of, ends_of, filled_area, is_letter, key_entry, label_position, position, read_key, shapes_in, value,
)


def check_scale(root, framed):
    """Returns the size of a pixel of the map."""
    frame = root.find(SVG + "svg")
    left, top, width, height = map(float, frame.get("viewBox").split())
    pixel = width / float(frame.get("width"))
    assert math.isclose(height / float(frame.get("height")), pixel, rel_tol=1e-3), "the map is out of scale"
    assert root.get("viewBox") == f"0 0 {root.get('width')} {root.get('height')}"
    assert not any(element.get("transform") for element in frame.iter()), "the map is moved or turned"
    letters = [label_position(shape) for shape in shapes_in(frame) if is_letter(shape)]
    for at in framed + letters:
        inset = min(at.real - left, left + width - at.real, -at.imag - top, top + height + at.imag)
        assert inset >= 10 * pixel, f"{at} is cut off"

    found, bar = key_entry(read_key(root), r"([\d.]+) m")
    bar_width = float(re.fullmatch(r"M\d+ \d+v8h([\d.]+)v-8", bar.attributes["d"])[1])
    assert math.isclose(bar_width * pixel, 1000 * float(found[1]), rel_tol=1e-3), "the scale bar is wrong"
    assert 30 <= bar_width <= 300
    return pixel


def check_features(root, bed, pairs, framed):
    """Compares the map with the plan. Each feature is found by the color that the key gives it."""
    pixel, key, shapes = check_scale(root, framed), read_key(root), shapes_in(root.find(SVG + "svg"))

    def drawn(tag, color, paint="stroke"):
        return [shape for shape in shapes if shape.tag == tag and shape.attributes.get(paint) == color]

    ink = root.get("fill")
    assert [corners_of(shape) for shape in drawn("polygon", ink)] == [bed.outline], "the outline is wrong"

    viewing_edges = drawn("line", key["Viewing edge"].attributes["stroke"])
    assert list(map(ends_of, viewing_edges)) == [ends for view in bed.views for ends in zip(view, view[1:])]

    paths = drawn("line", key["Path"].attributes["stroke"])
    stretches = [(width, ends) for width, line in bed.paths for ends in zip(line, line[1:])]
    assert list(map(ends_of, paths)) == [ends for _, ends in stretches], "a path is wrong"
    for path, (width, _) in zip(paths, stretches):
        assert abs(value(path, "stroke-width") - max(width, pixel)) < 0.01, "a path's width is wrong"
        assert path.attributes["stroke-linecap"] == "round"

    paved = list(map(corners_of, drawn("polygon", key["Path"].attributes["stroke"], "fill")))
    corners = [corner for width, line in bed.paths for corner in outer_corners(width, line)]
    for shown, corner in zip(paved, corners, strict=True):
        in_range = [at for at in corner if max(abs(at.real), abs(at.imag)) < 100_000_000]
        assert all(depth_inside(at, shown) > 0 for at in in_range), "a path's corner is cut off"
        assert all(depth_inside(at, corner) > -5 for at in shown), "a path's corner is too large"

    water = key["Sprinkler"].attributes["fill"]
    clearances = [(value(circle, "r"), [position(circle, "cx", "cy")]) for circle in drawn("circle", water)]
    heads = [[position(circle, "cx", "cy")] for circle in drawn("circle", water, "fill")]
    assert clearances == bed.sprinklers and heads == [at for _, at in clearances], "a sprinkler is wrong"

    # A reader finds an area's limit by matching its line with one in the key.
    def look(shape, unit):
        dashes = shape.attributes.get("stroke-dasharray", "").split()
        return shape.attributes.get("stroke"), [round(float(dash) / unit) for dash in dashes]

    def limits_for(area):
        rows = [text for text in key if text.startswith("Sight line") and look(key[text], 1) == look(area, pixel)]
        return [round(1000 * float(limit)) for row in rows for limit in re.findall(r"([\d.]+) m", row)]

    areas = [shape for shape in shapes if shape.tag == "polygon" and "fill-opacity" in shape.attributes]
    shown = [(*limits_for(area), corners_of(area)) for area in areas]
    assert shown == bed.sightlines, "a sight line is wrong"
    assert ("No sight line" in key) == (not areas)
    key_top = float(re.fullmatch(r"translate\(\d+ (\d+)\)", root.find(SVG + "g").get("transform"))[1])
    rows = [float(text.get("y", 0)) for text in root.find(SVG + "g").iter(SVG + "text")]
    assert key_top + max(rows) + 10 <= float(root.get("height")), "the key is cut off"

    assert list(map(ends_of, drawn("line", ink))) == pairs, "a pair's line is wrong"

    # Each peg has a ring, and a line from that to the box that has its letter.
    paint = key_entry(key, r"Peg.*")[1].attributes["stroke"]
    leaders = list(map(ends_of, drawn("line", paint)))
    rings = [position(ring, "cx", "cy") for ring in drawn("circle", paint)]
    assert rings == [start for start, _ in leaders] == pegs_of(pairs), "a peg is wrong"
    boxes = [filled_area(box)[0] for box in drawn("rect", paint)]
    letters = [shape for shape in shapes if is_letter(shape)]
    assert [letter.text for letter in letters] == list(map(bed.letter, rings))
    for (_, end), box, letter in zip(leaders, boxes, letters, strict=True):
        assert abs(box - end) < 0.03 and abs(filled_area(letter)[0] - end) < 0.03, "a peg's letter is astray"


def check_labels(root, plants, catalog):
    """On paper, a plant is known only by the number on it and by its color."""
    key, shapes = read_key(root), shapes_in(root.find(SVG + "svg"))
    numbers = [shape for shape in shapes if shape.tag == "text" and shape.text.isdigit()]
    expected = Counter()
    for label, plant in plants.items():
        clump, number = label.split(".")
        expected[plant.at, clump if number == "1" else number, number == "1"] += 1
    shown = Counter((label_position(text), text.text, text.attributes.get("fill") == "white") for text in numbers)
    assert shown == expected, "a plant's number is wrong"

    def hue(shape):
        return shape.attributes["fill"].split(",")[0]

    names = {}
    for text, swatch in key.items():
        if row := re.fullmatch(r"\d+ x (.*), (.*) m tall", text):
            assert hue(swatch) not in names and round(1000 * float(row[2])) == catalog[row[1]].height
            names[hue(swatch)] = row[1]
    for shape in shapes:
        if label := shape.attributes.get("id", "").removeprefix("plant-"):
            assert names[hue(shape)] == plants[label].name, f"{label} has another plant's color"


def check_nothing_hidden(root, bed):
    """A shape hides those before it. Lines are thin and a sight line is see-through, so they hide nothing."""
    frame = root.find(SVG + "svg")
    shapes = shapes_in(frame, {"fill": root.get("fill")})
    pixel = float(frame.get("viewBox").split()[2]) / float(frame.get("width"))
    paving, lawn = (read_key(root)[name].attributes["stroke"] for name in ["Path", "Viewing edge"])

    # Only the soil, the clearances and the paths come before the viewing edges.
    above = next(i for i, shape in enumerate(shapes) if shape.attributes.get("stroke") == lawn)
    assert all(shape.attributes["fill"] in ["white", paving] or shape.tag == "line" for shape in shapes[1:above])
    polygons = [shape for shape in shapes[above:] if shape.tag == "polygon"]
    assert all(shape.attributes["fill"] == "none" or value(shape, "fill-opacity") < 0.1 for shape in polygons)

    areas, cells, cell = {}, defaultdict(list), 8 * pixel
    for i, shape in enumerate(shapes):
        if shape.tag in ["circle", "rect", "text"] and shape.attributes["fill"] != "none":
            middle, reach, _ = areas[i] = filled_area(shape)
            low, high = (middle - reach) / cell, (middle + reach) / cell
            for x in range(math.floor(low.real), math.floor(high.real) + 1):
                for y in range(math.floor(low.imag), math.floor(high.imag) + 1):
                    cells[x, y].append(i)

    def top_at(at, ignored=None):
        for i in reversed(cells[math.floor(at.real / cell), math.floor(at.imag / cell)]):
            middle, reach, is_round = areas[i]
            gap = at - middle
            is_hit = abs(gap) < reach.real if is_round else abs(gap.real) < reach.real and abs(gap.imag) < reach.imag
            if is_hit and i != ignored:
                return i
        return 0

    def corners(i):
        middle, reach, _ = areas[i]
        return [middle + step for step in [0, reach, -reach, reach.conjugate(), -reach.conjugate()]]

    for i, shape in enumerate(shapes):
        if shape.tag == "text":
            for top in (top_at(at, i) for at in corners(i)):
                is_clear = top < i and shapes[top].tag != "text"
                stands_out = shapes[top].attributes["fill"] != shape.attributes["fill"]
                assert is_clear and stands_out, f"{shape.text} at {label_position(shape)} is lost in {shapes[top]}"
        elif shape.tag == "polygon" and i > 0 or shape.tag == "line" and "stroke-linecap" in shape.attributes:
            # Only a small mark, such as a peg's, may lie on an outline, a path or a viewing edge.
            ring = corners_of(shape) if shape.tag == "polygon" else list(ends_of(shape))
            for a, b in zip(ring, ring[1:] + ring[:1]):
                for top in (top_at(a + (b - a) * step / 40) for step in range(40)):
                    is_small = top in areas and areas[top][1].real < 15 * pixel
                    assert top <= i or is_small, f"{shape} is hidden by {shapes[top]}"

    water = read_key(root)["Sprinkler"].attributes["fill"]
    for _, [head] in bed.sprinklers:
        assert shapes[top_at(head)].attributes["fill"] == water, f"the sprinkler at {head} is hidden"


def read_bed_drawing(text, bed, catalog):
    return read_drawing(text, bed, bed.pairs, bed.outline + pegs_of(bed.pairs), catalog)


def read_drawing(text, bed, pairs, framed, catalog):
    """Checks a drawing that has to show these pairs, and all the `framed` points. Returns its plants by label."""
    plants, root = {}, xml.fromstring(text)
    for circle in root.iter(SVG + "circle"):
        if circle.get("id"):
            label, name = circle.find(SVG + "title").text.split(" ", 1)
            assert label not in plants and 2 * float(circle.get("r")) == catalog[name].spread
            plants[label] = Plant(name, complex(int(circle.get("cx")), -int(circle.get("cy"))))
    key = [re.fullmatch(r"(\d+) x (.*), .* m tall", row.text) for row in root.iter(SVG + "text")]
    assert +Counter({row[2]: int(row[1]) for row in key if row}) == Counter(p.name for p in plants.values())
    check_features(root, bed, pairs, framed)
    check_labels(root, plants, catalog)
    check_nothing_hidden(root, bed)
    return plants


def check_section_drawing(text, own, everything, pair, bed, catalog):
    def square(plant):
        return [plant.at + catalog[plant.name].spread / 2 * corner for corner in [1 + 1j, -1 - 1j]]

    framed = [at for plant in own.values() for at in square(plant)] + list(pair)
    assert read_drawing(text, bed, [pair], framed, catalog) == own, "the drawing and the list disagree"

    # The section fills the map's width or its height, apart from the margins.
    frame = xml.fromstring(text).find(SVG + "svg")
    left, top, width, height = map(float, frame.get("viewBox").split())
    xs, ys = [at.real for at in framed], [at.imag for at in framed]
    assert max((max(xs) - min(xs)) / 1040, (max(ys) - min(ys)) / 900) > 0.99 * width / 1120, "it's too small"

    shapes = [shape for shape in shapes_in(frame) if shape.tag == "circle"]
    pale = {position(s, "cx", "cy") for s in shapes if re.search(r" 9\d%\)", s.attributes.get("fill", ""))}
    others = {plant.at for label, plant in everything.items() if label not in own}
    in_frame = {at for at in others if left <= at.real <= left + width and top <= -at.imag <= top + height}
    assert in_frame <= pale <= others, "a neighbor is wrong"
