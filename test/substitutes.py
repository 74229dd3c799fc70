#!/usr/bin/env python3
"""Runs $PROGRAM on plans with and without their substitute lines, and compares the files that it writes."""
import os
import random
import re
import subprocess
from collections import Counter
from dataclasses import replace
from pathlib import Path

from checks.advice import check_bare_warning, check_height_warnings
from checks.drawing import check_section_drawing, read_bed_drawing
from checks.geometry import ROUNDING
from checks.lists import check_order, check_summary, read_list, read_section
from checks.plan import Plan, Plant, Species, random_bed, rectangle
from checks.rules import check_site, check_spacing

SPARES = 5


def run(text):
    Path("plan.txt").write_text(text)
    return subprocess.run([os.environ["PROGRAM"], "plan.txt", "-o", "out"], capture_output=True, text=True, timeout=60)


def files():
    return {path.name: path.read_text() for path in Path("out").iterdir()}


def readings(text):
    """A list's sections, clumps and readings, without the plants' names."""
    return re.findall(r"^(Section .*|Clump \d+: \d+|  \d+\.\d+ .*)", text, re.M)


def as_planted(bed, swaps):
    shares = Counter()
    for name, share in bed.mix:
        shares[swaps.get(name, name)] += share
    return replace(bed, mix=list(shares.items()))


def check_bed(number, bed, plants, catalog, overlap, tape, warnings):
    assert read_bed_drawing(f"out/bed-{number}-drawing.svg", bed, catalog) == plants, "a plant has moved"
    path = f"out/bed-{number}-planting.txt"
    summary, *parts = Path(path).read_text().split("\nSection ")
    if len(bed.pairs) == 1:
        listed = read_list(path, bed, catalog)
    else:
        listed = {}
        check_summary(summary, plants, bed, catalog)
        for section, found in (read_section(part, bed, tape) for part in parts):
            listed |= found
            drawing, own = f"out/bed-{number}-section-{section + 1}-drawing.svg", {at: plants[at] for at in found}
            check_section_drawing(drawing, own, plants, bed.pairs[section], bed, catalog)
    assert {label: p.name for label, p in listed.items()} == {label: p.name for label, p in plants.items()}

    for plant in plants.values():
        check_site(plant, catalog[plant.name], bed)
    check_spacing(plants.values(), catalog, overlap)

    name = f"Bed {number - 1}"
    check_bare_warning(f"{name}: the plants cover less" in warnings, plants.values(), bed, catalog)
    ground = [catalog[plant.name].spread ** 2 for plant in plants.values()]
    for kind, asked in bed.mix:
        own = sum(catalog[kind].spread ** 2 for plant in plants.values() if plant.name == kind)
        share = int(re.search(rf"^{re.escape(kind)}  .* (\d+)% +\d+%$", summary, re.M)[1])
        assert abs(share - 100 * own / max(sum(ground), 1)) <= 0.5 + ROUNDING
        assert (f"{name}: no room was found for {kind}\n" in warnings) == (own == 0)
        is_off = own > 0 and abs(share - asked) > 5
        assert (f"{name}: {kind} got {share}% of the planted ground, not {asked}%" in warnings) == is_off


def check_refusal(message, text, beds, before, catalog, swaps, overlap):
    """The line that's blamed has to break the rule that's given. Returns that rule."""
    pattern = r"bedsheets: plan.txt:(\d+): '(.*)' can't replace '(.*)' in Bed (\d+): plant (\S+) would (\w+)(.*)\n"
    line, new, old, bed, label, verb, rest = re.fullmatch(pattern, message).groups()
    assert text.splitlines()[int(line) - 2 : int(line)] == [f"plant {old}", f"substitute {new.upper()}"]
    plants, kind = before[int(bed)], catalog[new]
    assert plants[label].name == old and swaps[old] == new
    assert verb == "block" or kind.spread > catalog[old].spread

    try:
        plant = Plant(new, plants[label].at)
        if verb == "crowd":
            other = plants[rest.split()[1]]
            check_spacing([plant, Plant(swaps.get(other.name, other.name), other.at)], catalog, overlap)
        else:
            # A plant keeps up to 5 mm away from a path's corner.
            check_site(plant, kind._replace(spread=kind.spread + 10 * (verb == "cross")), beds[int(bed)])
    except AssertionError as broken:
        assert verb in str(broken), f"{message} is really {broken}"
        return verb
    raise AssertionError(f"it breaks no rule: {message}")


def run_and_check(catalog, beds, swaps, overlap, tape):
    """Returns the number of plants that were substituted, or else the rule that stopped them."""
    text = Plan(catalog, beds, overlap, SPARES, tape).text()
    plain = run(text)
    assert plain.returncode == 0, plain.stderr
    old_files = files()
    before = [read_bed_drawing(f"out/bed-{i}-drawing.svg", bed, catalog) for i, bed in enumerate(beds, 1)]

    text = Plan(catalog, beds, overlap, SPARES, tape, swaps).text()
    ran = run(text)
    if ran.returncode == 1:
        assert not ran.stdout and files() == old_files
        return check_refusal(ran.stderr, text, beds, before, catalog, swaps, overlap)

    assert ran.returncode == 0 and files().keys() == old_files.keys(), ran.stderr
    other_warnings = re.sub(r".* on average, .*", "", ran.stderr)
    for name, content in files().items():
        assert readings(content) == readings(old_files[name]), "a reading has changed"
        assert not any(old in content or old in other_warnings for old in swaps), "an original is still there"
    [code] = {re.search(r"Plan code \w+", content)[0] for content in files().values()}
    assert code not in old_files["nursery-order.txt"]

    after = [{label: Plant(swaps.get(p.name, p.name), p.at) for label, p in plants.items()} for plants in before]
    for number, (bed, plants) in enumerate(zip(beds, after), 1):
        check_bed(number, as_planted(bed, swaps), plants, catalog, overlap, tape, ran.stderr)
        originals = before[number - 1].values()
        check_height_warnings(ran.stderr, f"Bed {number - 1}", originals, bed, catalog, swaps)
    was, now = (Counter(p.name for plants in version for p in plants.values()) for version in [before, after])
    check_order("out/nursery-order.txt", now, catalog, SPARES)

    *counts, wrote = plain.stdout.splitlines()
    lines = [f"Substituted {was[old]} x {swaps[old]} for {old}" for old in catalog if old in swaps]
    assert ran.stdout.splitlines() == counts + lines + [wrote]
    return sum(was[old] for old in swaps)


def odd_plans(seeds):
    """A substitute is tiny, narrower, as wide, a little wider or already in the mix, and of any height."""
    outcomes = []
    for seed in seeds:
        print("seed", seed)
        rng = random.Random(seed)
        names, heights = ["Aloe", "Mũkũyũ", "Sage", "Fern"], [100, 300, 301, 600, 601, 2000]
        catalog = {name: Species(rng.randint(250, 1000), rng.choice(heights), 6) for name in names}
        originals, swaps = rng.sample(names, rng.randint(1, 3)), {}
        for i, old in enumerate(originals):
            spread = catalog[old].spread
            spread = rng.choice([1, spread // 2, spread // 2, spread, spread, spread + rng.randint(1, 20)])
            catalog[f"New {i}"] = Species(spread, rng.choice(heights), rng.choice([1, 5, 24]))
            narrower = [name for name in catalog if name not in originals and catalog[name].spread <= spread]
            swaps[old] = rng.choice(narrower)

        beds = [random_bed(rng, names) for _ in range(rng.randint(1, 2))]
        for bed in beds:
            if rng.randint(1, 2) == 2:
                bed.pairs.append((bed.outline[2], bed.outline[3]))
        outcomes.append(run_and_check(catalog, beds, swaps, rng.choice([0, 10, 50]), rng.choice([None, 6000])))

    print(outcomes)
    made = [count for count in outcomes if isinstance(count, int)]
    assert sum(made) > 20 * len(seeds) and {"leave", "crowd", "block"} <= set(outcomes), "both answers have to be common"


def long_bed():
    """A substitute that's far smaller than its neighbors mustn't slow the check of their spacing."""
    catalog = {"Hibiscus": Species(1200, 1800, 1), "Daylily": Species(500, 700, 6), "Moss": Species(1, 10, 24)}
    mix = [("Hibiscus", 60), ("Daylily", 40)]
    bed = rectangle(250_000, 5000, [x - 3000j for x in range(0, 250_001, 10_000)], mix)
    assert run_and_check(catalog, [bed], {"Daylily": "Moss"}, 10, 13_000) > 1500


if __name__ == "__main__":
    odd_plans(range(80))
    long_bed()
