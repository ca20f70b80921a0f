"""The measurements that the scripts share, and the checks that every page has to pass.

Points are complex numbers, in millimeters on the paper."""
import cmath
import itertools
import math

TOLERANCE = 0.02

# The standard sizes, upright. ISO 216 gives them in millimeters, and ANSI in inches.
PAPERS = {
    "a4": 210 + 297j,
    "a3": 297 + 420j,
    "a2": 420 + 594j,
    "a1": 594 + 841j,
    "a0": 841 + 1189j,
    "letter": (8.5 + 11j) * 25.4,
    "tabloid": (11 + 17j) * 25.4,
}
UNPRINTABLE = 25.4 / 4  # An office printer can't reach this close to the paper's edge.


def near(a, b, what, tolerance=TOLERANCE):
    assert abs(a - b) <= tolerance, f"{what}: {a} should be {b}"


def cross(a, b):
    return (a.conjugate() * b).imag


def direction(vector):
    return vector / abs(vector)


def is_inside(point, border):
    turning = sum(cmath.phase((b - point) / (a - point)) for a, b in zip(border, border[1:] + border[:1]))
    return abs(turning) > math.pi


def check_paper(page, paper):
    """The page is the size of the paper, and a printer can reach all that's on it."""
    near(page.size, PAPERS[paper], "the page's size", 0.001)
    marks = [point for mark in page.strokes + page.texts if not mark.is_clipped for point in mark.points()]
    for point in marks + list(page.window or []):
        rest = page.size - point
        assert min(point.real, point.imag, rest.real, rest.imag) >= UNPRINTABLE, f"{point} is off the page"


def check_legible(page):
    """The lines of text, which are all level, don't run into each other or into the drawing's window."""
    boxes = [(text.points()[0], text.points()[2], text.words) for text in page.texts if not text.is_clipped]
    boxes += [(*page.window, "the drawing")] if page.window else []
    for (low, high, one), (other_low, other_high, other) in itertools.combinations(boxes, 2):
        gaps = (low - other_high, other_low - high)
        assert any(gap.real >= 0 or gap.imag >= 0 for gap in gaps), f"{one!r} runs into {other!r}"
