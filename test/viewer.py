"""Works out what an SVG viewer shows at a given time, for the parts of SVG that the picture uses."""
import math
from bisect import bisect_right
from dataclasses import dataclass


@dataclass
class Shape:
    """A rectangle's points go clockwise from its top left."""

    tag: str
    classes: list
    points: list
    text: str

    @property
    def box(self):
        """Its left, top, right and bottom."""
        xs, ys = zip(*self.points)
        return min(xs), min(ys), max(xs), max(ys)


def split_numbers(text):
    return [float(number) for number in text.replace(",", " ").split()]


def duration(animation):
    return float(animation.get("dur").removesuffix("s"))


def value_at(animation, seconds):
    assert animation.get("repeatCount") == "indefinite"
    values, share = animation.get("values").split(";"), seconds / duration(animation)
    if animation.get("calcMode") == "discrete":
        starts = [float(start) for start in animation.get("keyTimes").split(";")]
        assert starts == sorted(starts) and len(starts) == len(values)
        assert starts[0] == 0 and starts[-1] <= 1
        return split_numbers(values[bisect_right(starts, share) - 1])

    assert animation.get("calcMode") == "linear"
    frame, fraction = divmod(share * (len(values) - 1), 1)
    before, after = split_numbers(values[int(frame)]), split_numbers(values[int(frame) + 1])
    return [one + (other - one) * fraction for one, other in zip(before, after)]


def transform(kind, arguments, x, y):
    first, second = (*arguments, 0)[:2]
    if kind == "translate":
        return x + first, y + second
    if kind == "scale":
        return x * first, y * arguments[-1]

    assert kind == "rotate" and len(arguments) == 1
    sin, cos = math.sin(math.radians(first)), math.cos(math.radians(first))
    return x * cos - y * sin, x * sin + y * cos


def own_points(tag, element):
    if tag == "polyline":
        return [tuple(split_numbers(pair)) for pair in element.get("points").split()]
    if tag == "circle":
        return [(float(element.get("cx", 0)), float(element.get("cy", 0)))]

    x, y = float(element.get("x")), float(element.get("y"))
    if tag == "text":
        return [(x, y)]

    right, bottom = x + float(element.get("width")), y + float(element.get("height"))
    assert right >= x and bottom >= y
    return [(x, y), (right, y), (right, bottom), (x, bottom)]


def shapes(element, seconds=None):
    """What's visible in an element. With no time, it's what a viewer that can't animate shows."""
    tag = element.tag.split("}")[-1]
    if tag in ("rect", "polyline", "circle", "text"):
        return [Shape(tag, element.get("class").split(), own_points(tag, element), element.text)]

    opacity = float(element.get("opacity", 1))
    kind, arguments = element.get("transform", "translate(0)").removesuffix(")").split("(")
    arguments = split_numbers(arguments)
    if seconds is not None:
        for animation in element.findall("{*}animate[@attributeName='opacity']"):
            [opacity] = value_at(animation, seconds)
        for animation in element.findall("{*}animateTransform[@attributeName='transform']"):
            kind, arguments = animation.get("type"), value_at(animation, seconds)

    inside = [shape for child in element for shape in shapes(child, seconds)] if opacity else []
    for shape in inside:
        shape.points = [transform(kind, arguments, *point) for point in shape.points]

    return inside


def of_class(name, all_shapes):
    return [shape for shape in all_shapes if name in shape.classes]


def the(name, all_shapes):
    [only] = of_class(name, all_shapes)
    return only


def words(all_shapes):
    return [shape.text for shape in all_shapes if shape.tag == "text"]
