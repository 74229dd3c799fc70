#!/usr/bin/env python3
"""Runs $PROGRAM on odd beds with one pair of pegs, and checks the rules from the files that it writes."""
import cmath
import math
import random
from dataclasses import replace

from checks.advice import about_features
from checks.geometry import point
from checks.plan import Bed, Plan, Species, random_bed, rectangle
from checks.run import check_file_names, check_warnings, run, run_and_check


def odd_beds(seeds):
    total = 0
    for seed in seeds:
        print("seed", seed)
        rng = random.Random(seed)
        catalog = {
            name: Species(rng.randint(150, 1300), rng.choice([100, 300, 301, 600, 601, 2000]), rng.choice([1, 6, 24]))
            for name in ["Aloe", "Mũkũyũ", "Salt & <pepper>", "Rosa 'Iceberg'", "Sage"]
        }
        beds = [random_bed(rng, list(catalog)) for _ in range(rng.randint(1, 3))]
        plan = Plan(catalog, beds, overlap=rng.choice([0, 10, 33, 50]), spares=rng.choice([0, 5, 100]))
        total += len(run_and_check(plan))
    assert total > 50 * len(seeds), "empty beds would pass every check"


def square_cornered_beds():
    """A ray from a stem often runs along an edge here, or through a corner, which it seldom does in a random bed."""

    def shape(text, origin):
        return [origin + 500 * complex(*map(int, pair.split(","))) for pair in text.split()]

    comb = "0,0 4,0 10,0 10,8 8,8 8,2 6,2 6,8 4,8 4,2 2,2 2,8 0,8"
    spiral = "0,0 10,0 10,10 0,10 0,3 7,3 7,7 5,7 5,5 2,5 2,8 8,8 8,2 0,2"
    catalog = {"Thyme": Species(60, 100, 24), "Sage": Species(200, 601, 6)}
    for corners, origin in [(comb, 0j), (spiral, -2500 - 2500j), (comb, 99_994_000 - 99_994_000j)]:
        outline = shape(corners, origin)
        bed = Bed(
            outline=outline,
            views=[outline[:2]],
            pairs=[tuple(shape("1,1 2,1", origin))],  # They're in the bed, so nearly every plant needs an offset.
            paths=[(0, shape("9,0 9,9", origin))],
            sprinklers=[(0, shape("1,7", origin))],
            sightlines=[(600, shape("3,-1 11,-1 11,9 7,9 7,6 9,6 9,1 3,1", origin))],
            mix=[("Thyme", 50), ("Sage", 50)],
        )
        assert len(run_and_check(Plan(catalog, [bed]))) > 1500


def winding_paths():
    """Small plants come close to every corner, whether its bend is gentle, square, sharp or straight back."""
    catalog = {"Alyssum": Species(200, 100, 24)}
    rng = random.Random(1)

    def bed(origin, width, line):
        outline = [origin + at for at in [0, 8000, 8000 + 8000j, 8000j]]
        paths = [(width, [origin + at for at in line])]
        return Bed(outline, [outline[:2]], [(outline[0], outline[1])], [("Alyssum", 100)], paths)

    beds = [bed(0, 2000, [4000j, 4000 + 4000j, 4000 + 8000j])]
    beds += [bed(99_992_000 * (1 - 1j), 3000, [4000j, 7500 + 4000j, 1000 + 7000j])]  # Its corner is past 100 km.
    for _ in range(10):
        line = [1500 * complex(rng.randint(1, 4), rng.randint(1, 4)) for _ in range(3)]
        line += rng.choice([[], line[:1], line[1:2], [line[2], 4000]])
        beds.append(bed(0, rng.randint(1000, 2500), line))
    assert len(run_and_check(Plan(catalog, beds))) > 400 * len(beds)


def near_misses():
    """On a small grid, many features touch their bed exactly, and on a fine one, many miss by under a millimeter."""
    rng = random.Random(1)

    def bed(origin, step, corners):
        def place(grid_points):
            return [origin + step * at for at in grid_points]

        def near(center, reach):
            return center + complex(rng.randint(-reach, reach), rng.randint(-reach, reach))

        def line():
            center = near(0, 9)
            points = [near(center, 4) for _ in range(rng.randint(2, 4))]
            return place(points + rng.choice([[], [], points[:1], points[-2:-1]]))

        def triangle():
            center, reach = near(0, 9), rng.choice([1, 4, 30])
            a, b, c = (near(center, reach) for _ in range(3))
            return place([a, b, c]) if ((b - a).conjugate() * (c - a)).imag else triangle()

        outline = place(corners)
        return Bed(
            outline=outline,
            pairs=[(outline[0], outline[1])],
            paths=[(step * rng.randint(0, 8), line()) for _ in range(500)],
            sprinklers=[(step * rng.randint(0, 8), place([near(0, 9)])) for _ in range(150)],
            sightlines=[(600, triangle()) for _ in range(150)],
            views=[outline[:2]] + [[at - 1000 for at in line()] for _ in range(150)],
            mix=[("Baobab", 100)],
        )

    shapes = [[0, 1, 1 + 1j, 1j], [-4, -3j, 4, 3j], [-5 - 5j, 5 - 5j, 5 + 5j, 4 + 5j, 4 - 4j, -4 - 4j, -5 + 5j]]
    grids = [(0, 1), (0, 1000), (99_999_950 * (1 - 1j), 1), (0, 2_500_000)]
    beds = [bed(origin, step, corners) for origin, step in grids for corners in shapes]
    plan = Plan({"Baobab": Species(100_000_000, 100, 1)}, beds)

    # The beds stay empty, so this reads only the warnings.
    ran = run(plan)
    assert ran.exit_code == 0, ran.stderr
    check_file_names(ran, [{} for _ in beds])
    misses = [about_features(plan.numbered_lines(i), bed.outline) for i, bed in enumerate(beds)]
    check_warnings(ran, [own + ["no room was found for Baobab"] for own in misses])
    assert 200 * len(beds) < ran.stderr.count("reach") < 600 * len(beds), "both answers have to be common"
    assert 30 * len(beds) < ran.stderr.count("the view on") < 120 * len(beds), "both answers have to be common"


def crowded_drawings():
    catalog = {"Agapanthus": Species(550, 800, 6), "Gazania": Species(300, 200, 24)}
    plain = rectangle(25_000, 3000, [-5000j, 25_000 - 5000j], [("Agapanthus", 50), ("Gazania", 50)])
    for overlap, changes in [
        (50, {}),
        (0, dict(pairs=[(5000 + 1000j, 20_000 + 1000j)])),
        (0, dict(pairs=[(-5000j, 100 - 5000j)])),
        (0, dict(sprinklers=[(1000, [10_000 + 1500j]), (1000, [10_800 + 1500j])])),
        (0, dict(sprinklers=[(1000, [10_000 + 2700j])])),
        (0, dict(sightlines=[(100 * (i % 7), [3000 * i + z for z in [0, 2000, 2000j]]) for i in range(8)])),
    ]:
        run_and_check(Plan(catalog, [replace(plain, **changes)], overlap))


def curved_verge():
    """It's 1 m wide and follows a ring road, all in a sight line, so the grass can't go anywhere."""

    def arc(radius):
        return [point(cmath.rect(radius, math.tau * i / 160)) for i in range(41)]

    catalog = {"Fountain grass": Species(150, 900, 6), "Gazania": Species(300, 200, 24)}
    bed = Bed(
        outline=arc(200_000) + arc(199_000)[::-1],
        views=[arc(200_000)],
        pairs=[(180_000j, 180_000)],
        sightlines=[(600, [0, 300_000, 300_000j])],
        mix=[("Fountain grass", 20), ("Gazania", 80)],
    )
    assert len(run_and_check(Plan(catalog, [bed]))) > 2000


def large_bed():
    catalog = {"Hibiscus": Species(1200, 1800, 1), "Daylily": Species(500, 700, 6), "Gazania": Species(300, 200, 24)}
    outline = [0, 100_000, 100_000 + 30_000j, 50_000 + 40_000j, 30_000j]
    bed = Bed(
        outline=outline,
        views=[outline[:2]],
        pairs=[(outline[0], outline[1])],
        paths=[(1500, [30_000, 45_000 + 40_000j])],
        sprinklers=[(200, [x + 15_000j]) for x in range(5000, 100_000, 10_000)],
        sightlines=[(600, [0, 15_000, 20_000j])],
        mix=[("Hibiscus", 30), ("Daylily", 35), ("Gazania", 35)],
    )
    assert len(run_and_check(Plan(catalog, [bed], overlap=10, spares=5))) > 18_000


if __name__ == "__main__":
    odd_beds(range(60))
    square_cornered_beds()
    winding_paths()
    near_misses()
    crowded_drawings()
    curved_verge()
    large_bed()
