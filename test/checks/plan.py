"""The plans that the scripts run, and their text."""
import cmath
import itertools
import math
import string
from collections import Counter, namedtuple
from dataclasses import dataclass, field, replace

from .geometry import distance_to_line, point

Species = namedtuple("Species", "spread height tray")
Plant = namedtuple("Plant", "name at")


# One line of a bed. `length` is none if it has only points.
Line = namedtuple("Line", "keyword length points")


@dataclass
class Bed:
    outline: list  # corners
    views: list  # the points of each view line
    pairs: list  # (peg, peg)
    mix: list  # (name, share)
    paths: list = field(default_factory=list)  # (width, center line)
    sprinklers: list = field(default_factory=list)  # (clearance, [head])
    sightlines: list = field(default_factory=list)  # (height limit, corners)

    def letter(self, peg):
        return string.ascii_uppercase[pegs_of(self.pairs).index(peg)]

    def depth(self, at):
        return min(distance_to_line(at, view) for view in self.views)

    def lines(self):
        """All but the mix. There are views on both sides of the features, which tries the order of the warnings."""
        first_view, *other_views = (Line("view", None, view) for view in self.views)
        return [
            Line("outline", None, self.outline),
            first_view,
            *(Line("pegs", None, pair) for pair in self.pairs),
            *(Line("path", *path) for path in self.paths),
            *(Line("sprinkler", *sprinkler) for sprinkler in self.sprinklers),
            *(Line("sightline", *sightline) for sightline in self.sightlines),
            *other_views,
        ]


@dataclass
class Plan:
    """Its beds are called "Bed 0", "Bed 1" and so on."""

    catalog: dict  # name: Species
    beds: list
    overlap: int = 0
    spares: int = 0
    tape: int | None = None
    substitutes: dict = field(default_factory=dict)  # original's name: substitute's name

    def text(self):
        lines = [f"overlap {self.overlap}%", f"spares {self.spares}%"]
        if self.tape:
            lines.append(f"tape {self.tape // 10}cm")
        for name, kind in self.catalog.items():
            lines.append(f"plant {name}")
            if name in self.substitutes:
                lines.append(f"substitute {self.substitutes[name].upper()}")
            lines += [f"spread {kind.spread / 10}cm", f"height {kind.height / 1000}m", f"tray {kind.tray}"]
        for i, bed in enumerate(self.beds):
            lines.append(f"bed Bed {i}")
            for keyword, length, points in bed.lines():
                words = [keyword] if length is None else [keyword, f"{length / 1000}m"]
                lines.append(" ".join(words + [f"{at.real / 1000:.3f},{at.imag / 1000:.3f}" for at in points]))
            lines += [f"mix {share}% {name}" for name, share in bed.mix]
        return "\n".join(lines)

    def planted_name(self, name):
        return self.substitutes.get(name, name)

    def as_planted(self, bed):
        """The bed as its sheets show it, with one row of the mix for each plant that's really planted."""
        shares = Counter()
        for name, share in bed.mix:
            shares[self.planted_name(name)] += share
        return replace(bed, mix=list(shares.items()))

    def numbered_lines(self, index):
        """One bed's lines, each with its number in the text."""
        heading = self.text().splitlines().index(f"bed Bed {index}") + 1
        return list(enumerate(self.beds[index].lines(), heading + 1))


def pegs_of(pairs):
    """Each peg once, in the order of their letters."""
    return list(dict.fromkeys(peg for pair in pairs for peg in pair))


def random_bed(rng, names):
    center = complex(rng.randint(-20000, 20000), rng.randint(-20000, 20000))
    size = rng.randint(1500, 5000)

    def anywhere():
        return point(center + cmath.rect(size * rng.random(), rng.uniform(0, math.tau)))

    def star(middle, radius, corners):
        return [
            point(middle + cmath.rect(radius * rng.uniform(0.4, 1), math.tau * (i + rng.random() / 3) / corners))
            for i in range(corners)
        ][:: rng.choice([1, -1])]

    outline = star(center, size, rng.randint(4, 12))
    chosen = rng.sample(names, rng.randint(1, len(names)))
    cuts = [0] + sorted(rng.sample(range(1, 100), len(chosen) - 1)) + [100]
    return Bed(
        outline=outline,
        views=[outline[:3]],
        pairs=[rng.choice([(outline[0], outline[1]), (anywhere(), outline[2])])],
        paths=[(rng.randint(0, 900), [anywhere() for _ in range(3)]) for _ in range(rng.randint(0, 2))],
        sprinklers=[(rng.randint(0, 400), [anywhere()]) for _ in range(rng.randint(0, 3))],
        sightlines=[(rng.choice([300, 600]), star(anywhere(), size, 4)) for _ in range(rng.randint(0, 2))],
        mix=[(name, cuts[i + 1] - cuts[i]) for i, name in enumerate(chosen)],
    )


def rectangle(length, depth, pegs, mix):
    """It's seen from the front, and each peg makes a pair with the next."""
    outline = [0, length, length + depth * 1j, depth * 1j]
    return Bed(outline, [outline[:2]], list(itertools.pairwise(pegs)), mix)
