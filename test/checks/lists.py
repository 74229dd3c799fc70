"""Reads a planting list by following its tapes, and checks the order."""
import cmath
import math
import re
from collections import Counter

from .geometry import ROUNDING
from .plan import Plant


def follow_tapes(row, a, b):
    """Returns the label on a row, and where a gardener who follows the row ends up."""
    found = re.fullmatch(r" +(\S+) +(\S+) +(\S+)  (left|right|on line)(?: +along (\S+), out (\S+))?", row)
    from_a, from_b, apart = 1000 * float(found[2]), 1000 * float(found[3]), abs(b - a)
    turn = {"left": 1, "right": -1, "on line": 0}[found[4]]
    if found[5]:
        relative = 1000 * complex(float(found[5]), turn * float(found[6]))
    else:
        relative = cmath.rect(from_a, turn * math.acos((from_a**2 + apart**2 - from_b**2) / (2 * from_a * apart)))
    at = a + relative * (b - a) / apart
    assert abs(abs(at - a) - from_a) < 6 and abs(abs(at - b) - from_b) < 6, row
    assert found[5] or 19 < abs(math.degrees(cmath.phase((at - a) / (at - b)))) < 161, f"{row} needs an offset"
    return found[1], at


def check_pegs(text, pattern, a, b):
    ax, ay, bx, by, apart = (round(1000 * float(number)) for number in re.search(pattern, text).groups())
    assert (a, b) == (complex(ax, ay), complex(bx, by)) and abs(abs(b - a) - apart) <= 5 + ROUNDING


def read_shares(summary, plants, bed, catalog):
    """Checks the summary, and returns the percentage that it gives each plant of the mix."""
    rows = re.findall(r"^(.*?)  +(\S+) +(\S+) +(\d+) +(\d+)% +(\d+)%$", summary, re.M)
    counts = Counter(plant.name for plant in plants.values())
    ground = sum(count * catalog[name].spread ** 2 for name, count in counts.items())
    assert [(row[0], int(row[5])) for row in rows] == bed.mix and counts.keys() <= dict(bed.mix).keys()
    for name, spread, height, count, share, _ in rows:
        assert (round(1000 * float(spread)), round(1000 * float(height))) == catalog[name][:2]
        assert int(count) == counts[name]
        assert abs(int(share) - 100 * counts[name] * catalog[name].spread ** 2 / max(ground, 1)) <= 0.5 + ROUNDING
    assert re.search(r"^Total +(\d+)$", summary, re.M)[1] == str(len(plants))
    return {row[0]: int(row[4]) for row in rows}


def follow_readings(text, pair, bed, tape):
    """Returns the plants that one pair's part of a list leads to, by label."""
    instructions, *clumps = text.split("\nClump ")
    a, b = map(bed.letter, pair)
    assert f"stand at {a}, face {b}," in instructions and f"from {a} toward {b} (or back behind {a}," in instructions

    plants = {}
    for clump in clumps:
        heading, columns, *rows = clump.splitlines()
        number, count, name = re.fullmatch(r"(\d+): (\d+) x (.*)", heading).groups()
        assert len(rows) == int(count) and columns.split() == ["Plant", "From", a, "From", b, "Side"]
        for i, row in enumerate(rows):
            label, at = follow_tapes(row, *pair)
            assert label == f"{number}.{i + 1}" and label not in plants
            lengths = re.findall(r"\d+\.\d\d", row.split(None, 1)[1])
            assert not tape or all(round(1000 * float(length)) <= tape for length in lengths), "a reading overruns"
            plants[label] = Plant(name, at)
    return plants


def read_section(text, bed, tape):
    """Returns the section's index, and its plants."""
    section = int(text.split(":")[0]) - 1
    pair = bed.pairs[section]
    a, b = map(bed.letter, pair)
    check_pegs(text, rf"^\d+: pegs {a} \((\S+),(\S+)\) and {b} \((\S+),(\S+)\), (\S+) apart\n", *pair)
    plants = follow_readings(text, pair, bed, tape)
    carried = {name: int(count) for count, name in re.findall(r"^  (\d+) x (.*)$", text, re.M)}
    assert plants and carried == Counter(plant.name for plant in plants.values())
    return section, plants


def read_list(text, bed, tape):
    """Returns the summary, and the plants of each section on the list. A bed with one pair is all section 0."""
    if len(bed.pairs) == 1:
        summary, [pair] = text.split("\nClump ")[0], bed.pairs
        check_pegs(summary, r"Peg A is at \((\S+),(\S+)\) and peg B at \((\S+),(\S+)\), (\S+) apart", *pair)
        return summary, {0: follow_readings(text, pair, bed, tape)}

    summary, *parts = text.split("\nSection ")
    sections = dict(read_section(part, bed, tape) for part in parts)
    assert list(sections) == sorted(sections) and len(sections) == len(parts)
    return summary, sections


def check_order(text, planted, catalog, spares):
    rows = re.findall(r"^(.*?)  +(\d+) +(\d+) +(\d+) +(\d+) +(\d+)$", text, re.M)
    assert sorted(row[0] for row in rows) == sorted(planted)
    for name, *numbers in rows:
        trays, per_tray, ordered, to_plant, spare = map(int, numbers)
        assert per_tray == catalog[name].tray and to_plant == planted[name]
        assert trays * per_tray == ordered == to_plant + spare
        assert 100 * (spare - per_tray) < spares * to_plant <= 100 * spare
    totals = re.search(r"^Total +(\d+) +(\d+) +(\d+) +(\d+)$", text, re.M).groups()
    assert list(map(int, totals)) == [sum(int(row[column]) for row in rows) for column in [1, 3, 4, 5]]
