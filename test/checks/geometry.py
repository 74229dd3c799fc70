"""Distances between points, lines and outlines."""
import cmath
import itertools
import math

ROUNDING = 1e-6


def point(z):
    return complex(round(z.real), round(z.imag))


def distance_to_line(at, points):
    def to_segment(a, b):
        part = 0 if a == b else min(1, max(0, ((at - a) / (b - a)).real))
        return abs(at - (a + part * (b - a)))

    return min(map(to_segment, points, points[1:] or points))


def depth_inside(at, corners):
    """The distance to an outline, which is negative outside it."""
    ring = corners + corners[:1]
    distance = distance_to_line(at, ring)
    turned = distance and sum(cmath.phase((b - at) / (a - at)) for a, b in zip(ring, ring[1:]))
    return distance if abs(turned) > math.pi else -distance


def distance_to_area(line, corners):
    """How near a line through some points comes to the ground inside an outline."""

    def splits(a, b, c, d):
        sides = [((at - a) * (b - a).conjugate()).imag for at in [c, d]]
        return min(sides) < -ROUNDING * abs(b - a) and max(sides) > ROUNDING * abs(b - a)

    edges = list(zip(corners, corners[1:] + corners[:1]))
    if any(splits(*edge, *ends) and splits(*ends, *edge) for edge in edges for ends in zip(line, line[1:])):
        return 0
    return max(0, min([-depth_inside(at, corners) for at in line] + [distance_to_line(at, line) for at in corners]))


def outer_corners(width, line):
    """Returns the paving on the outside of each bend, by following the two outer edges."""
    points = [at for at, _ in itertools.groupby(line)]
    if points[0] == points[-1]:
        points += points[1:2]
    corners = []
    for before, bend, after in zip(points, points[1:], points[2:]):
        if turn := cmath.phase((bend - before).conjugate() * (after - bend)):
            ahead, onward = (step / abs(step) * width / 2 for step in [bend - before, after - bend])
            outward, run_on = -1j if turn > 0 else 1j, min(1, math.tan(abs(turn) / 2))
            steps = [0, ahead * outward, ahead * (outward + run_on), onward * (outward - run_on), onward * outward]
            corners.append([bend + step for step in steps])
    return corners
