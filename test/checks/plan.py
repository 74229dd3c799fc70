"""The plans that the scripts run, and their text."""
import cmath
import itertools
import math
import string
from collections import namedtuple

from .geometry import point

Species = namedtuple("Species", "spread height tray")
Plant = namedtuple("Plant", "name at")


def pairs_of(bed):
    """A bed's "pegs" are in the order of their letters. It needs "pairs" only if there are more than two."""
    return bed.get("pairs", [tuple(bed["pegs"])])


def with_pairs(bed, pairs):
    return bed | dict(pairs=pairs, pegs=list(dict.fromkeys(peg for pair in pairs for peg in pair)))


def letters_of(bed, pair):
    return [string.ascii_uppercase[bed["pegs"].index(peg)] for peg in pair]


def plan_text(catalog, beds, overlap, spares, tape=None):
    def points(zs):
        return " ".join(f"{z.real / 1000:.3f},{z.imag / 1000:.3f}" for z in zs)

    lines = [f"overlap {overlap}%", f"spares {spares}%"] + ([f"tape {tape // 10}cm"] if tape else [])
    for name, kind in catalog.items():
        lines += [f"plant {name}", f"spread {kind.spread / 10}cm", f"height {kind.height / 1000}m", f"tray {kind.tray}"]
    for i, bed in enumerate(beds):
        lines += [f"bed Bed {i}"] + [f"{key} {points(bed[key])}" for key in ["outline", "view"]]
        lines += [f"pegs {points(pair)}" for pair in pairs_of(bed)]
        for key in ["path", "sprinkler", "sightline"]:
            lines += [f"{key} {length / 1000}m {points(zs)}" for length, zs in bed[key + "s"]]
        lines += [f"view {points(zs)}" for zs in bed.get("more_views", [])]
        lines += [f"mix {share}% {name}" for name, share in bed["mix"]]
    return "\n".join(lines)


def random_bed(rng, names):
    center = complex(rng.randint(-20000, 20000), rng.randint(-20000, 20000))
    size = rng.randint(1500, 5000)

    def anywhere():
        return point(center + cmath.rect(size * rng.random(), rng.uniform(0, math.tau)))

    def star(middle, radius, corners):
        return [
            point(middle + cmath.rect(radius * rng.uniform(0.4, 1), math.tau * (i + rng.random() / 3) / corners))
            for i in range(corners)
        ][:: rng.choice([1, -1])]

    outline = star(center, size, rng.randint(4, 12))
    chosen = rng.sample(names, rng.randint(1, len(names)))
    cuts = [0] + sorted(rng.sample(range(1, 100), len(chosen) - 1)) + [100]
    return dict(
        outline=outline,
        view=outline[:3],
        pegs=rng.choice([outline[:2], [anywhere(), outline[2]]]),
        paths=[(rng.randint(0, 900), [anywhere() for _ in range(3)]) for _ in range(rng.randint(0, 2))],
        sprinklers=[(rng.randint(0, 400), [anywhere()]) for _ in range(rng.randint(0, 3))],
        sightlines=[(rng.choice([300, 600]), star(anywhere(), size, 4)) for _ in range(rng.randint(0, 2))],
        mix=[(name, cuts[i + 1] - cuts[i]) for i, name in enumerate(chosen)],
    )


def border(length, depth, pegs, mix):
    outline = [0, length, length + depth * 1j, depth * 1j]
    plain = dict(outline=outline, view=outline[:2], paths=[], sprinklers=[], sightlines=[], mix=mix)
    return with_pairs(plain, list(itertools.pairwise(pegs)))
