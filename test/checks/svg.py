"""Reads the shapes of a drawing, and the places of its map."""
import re
from collections import namedtuple

from .geometry import point

Shape = namedtuple("Shape", "tag text attributes")
SVG = "{http://www.w3.org/2000/svg}"


def shapes_in(element, inherited={}):
    """Returns what's drawn, in order, with the styles that each shape gets from its groups."""
    shapes = []
    for child in element:
        attributes = inherited | child.attrib
        if child.tag == SVG + "g":
            shapes += shapes_in(child, attributes)
        else:
            shapes.append(Shape(child.tag.removeprefix(SVG), child.text, attributes))
    return shapes


def value(shape, name):
    return float(shape.attributes[name])


def position(shape, x="x", y="y"):
    return complex(value(shape, x), -value(shape, y))


def is_letter(shape):
    return shape.tag == "text" and shape.text.isalpha()


def label_position(text):
    """Returns the middle of a label, which is above its baseline."""
    return point(position(text) + 0.35j * value(text, "font-size"))


def corners_of(polygon):
    pairs = (pair.split(",") for pair in polygon.attributes["points"].split())
    return [complex(int(x), -int(y)) for x, y in pairs]


def ends_of(line):
    return position(line, "x1", "y1"), position(line, "x2", "y2")


def filled_area(shape):
    """Returns the middle of what a shape fills, how far that reaches each way, and whether it's round."""
    if shape.tag == "circle":
        return position(shape, "cx", "cy"), (1 + 1j) * value(shape, "r"), True
    if shape.tag == "rect":
        reach = complex(value(shape, "width"), value(shape, "height")) / 2
        return position(shape) + reach.conjugate(), reach, False
    size = value(shape, "font-size")
    return position(shape) + 0.35j * size, complex(0.3 * len(shape.text), 0.35) * size, False


def read_key(root):
    """Returns the symbol that's beside each text in the key."""
    shapes = shapes_in(root.find(SVG + "g"))
    return {text.text: symbol for symbol, text in zip(shapes, shapes[1:]) if text.tag == "text"}


def key_entry(key, pattern):
    [(found, symbol)] = [(found, key[text]) for text in key if (found := re.fullmatch(pattern, text))]
    return found, symbol
