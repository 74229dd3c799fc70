#!/usr/bin/env python3
"""Runs $PROGRAM on plans with and without their substitute lines, and compares the files that it writes."""
import random
import re
from dataclasses import replace

from checks.plan import Plan, Plant, Species, random_bed, rectangle
from checks.rules import check_site, check_spacing
from checks.run import check, drawn_plants, run


def readings(text):
    """A list's sections, clumps and readings, without the plants' names."""
    return re.findall(r"^(Section .*|Clump \d+: \d+|  \d+\.\d+ .*)", text, re.M)


def check_refusal(message, plan, before):
    """The line that's blamed has to break the rule that's given. Returns that rule."""
    pattern = r"bedsheets: plan.txt:(\d+): '(.*)' can't replace '(.*)' in Bed (\d+): plant (\S+) would (\w+)(.*)\n"
    line, new, old, bed, label, verb, rest = re.fullmatch(pattern, message).groups()
    catalog = plan.catalog
    assert plan.text().splitlines()[int(line) - 2 : int(line)] == [f"plant {old}", f"substitute {new.upper()}"]
    plants, kind = before[int(bed)], catalog[new]
    assert plants[label].name == old and plan.substitutes[old] == new
    assert verb == "block" or kind.spread > catalog[old].spread

    try:
        plant = Plant(new, plants[label].at)
        if verb == "crowd":
            other = plants[rest.split()[1]]
            check_spacing([plant, Plant(plan.planted_name(other.name), other.at)], catalog, plan.overlap)
        else:
            # A plant keeps up to 5 mm away from a path's corner.
            check_site(plant, kind._replace(spread=kind.spread + 10 * (verb == "cross")), plan.beds[int(bed)])
    except AssertionError as broken:
        assert verb in str(broken), f"{message} is really {broken}"
        return verb
    raise AssertionError(f"it breaks no rule: {message}")


def compare_runs(plan):
    """Returns the number of plants that were substituted, or else the rule that stopped them."""
    plain = run(replace(plan, substitutes={}))
    assert plain.exit_code == 0, plain.stderr
    before = drawn_plants(plain)

    ran = run(plan)
    if ran.exit_code == 1:
        assert not ran.stdout and ran.files == plain.files
        return check_refusal(ran.stderr, plan, before)

    after = [{label: Plant(plan.planted_name(p.name), p.at) for label, p in plants.items()} for plants in before]
    assert check(ran, before) == after, "a plant has moved"

    assert ran.files.keys() == plain.files.keys()
    for name, text in ran.files.items():
        assert readings(text) == readings(plain.files[name]), "a reading has changed"
        assert not any(old in text for old in plan.substitutes), "an original is still there"
    assert re.search(r"Plan code \w+", ran.files["nursery-order.txt"])[0] not in plain.files["nursery-order.txt"]
    assert [line for line in ran.stdout.splitlines() if not line.startswith("Substituted")] == plain.stdout.splitlines()
    return sum(plant.name in plan.substitutes for plants in before for plant in plants.values())


def odd_plans(seeds):
    """A substitute is tiny, narrower, as wide, a little wider or already in the mix, and of any height."""
    outcomes = []
    for seed in seeds:
        print("seed", seed)
        rng = random.Random(seed)
        names, heights = ["Aloe", "Mũkũyũ", "Sage", "Fern"], [100, 300, 301, 600, 601, 2000]
        catalog = {name: Species(rng.randint(250, 1000), rng.choice(heights), 6) for name in names}
        originals, swaps = rng.sample(names, rng.randint(1, 3)), {}
        for i, old in enumerate(originals):
            spread = catalog[old].spread
            spread = rng.choice([1, spread // 2, spread // 2, spread, spread, spread + rng.randint(1, 20)])
            catalog[f"New {i}"] = Species(spread, rng.choice(heights), rng.choice([1, 5, 24]))
            narrower = [name for name in catalog if name not in originals and catalog[name].spread <= spread]
            swaps[old] = rng.choice(narrower)

        beds = [random_bed(rng, names) for _ in range(rng.randint(1, 2))]
        for bed in beds:
            if rng.randint(1, 2) == 2:
                bed.pairs.append((bed.outline[2], bed.outline[3]))
        overlap, tape = rng.choice([0, 10, 50]), rng.choice([None, 6000])
        outcomes.append(compare_runs(Plan(catalog, beds, overlap, spares=5, tape=tape, substitutes=swaps)))

    print(outcomes)
    made = [count for count in outcomes if isinstance(count, int)]
    assert sum(made) > 20 * len(seeds), "substitutions have to be common"
    assert {"leave", "crowd", "block"} <= set(outcomes), "refusals have to be common"


def long_bed():
    """A substitute that's far smaller than its neighbors mustn't slow the check of their spacing."""
    catalog = {"Hibiscus": Species(1200, 1800, 1), "Daylily": Species(500, 700, 6), "Moss": Species(1, 10, 24)}
    mix = [("Hibiscus", 60), ("Daylily", 40)]
    bed = rectangle(250_000, 5000, [x - 3000j for x in range(0, 250_001, 10_000)], mix)
    plan = Plan(catalog, [bed], overlap=10, spares=5, tape=13_000, substitutes={"Daylily": "Moss"})
    assert compare_runs(plan) > 1500


if __name__ == "__main__":
    odd_plans(range(80))
    long_bed()
