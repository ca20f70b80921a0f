#!/usr/bin/env python3
"""Page 1 numbers a flat-topped keystone. This reads that page for 200 arches of all proportions, with
flat tops from paper-thin to towering."""
import itertools
import random

from measuring import PAPERS, check_legible, check_paper, cross, is_inside, near
from pdf_reader import read_pages
from request import Request


def crosses(line, other):
    def straddles(a, b, c, d):
        return cross(b - a, c - a) * cross(b - a, d - a) < 0

    return straddles(*line, *other) and straddles(*other, *line)


def check_key_number(page, position):
    """A flat-topped keystone's number is inside it or just above its top, clear of all lines and text.
    Returns which of the two."""
    numbers = [text for text in page.texts if text.words == str(position)]
    assert len(numbers) == 1, "the keystone has no number"
    box = numbers[0].points()
    check_legible(page)
    for stroke in page.strokes:
        for line in itertools.pairwise(stroke.points()):
            is_crossed = any(crosses(line, side) for side in itertools.pairwise(box + box[:1]))
            assert not is_crossed and not is_inside(line[0], box), "the keystone's number is on a line"

    border = [stroke for stroke in page.strokes if stroke.is_closed][position - 1].points()
    if is_inside(box[0], border):
        return "inside"
    across = [point.real for point in border]
    near((sum(box) / 4).real, (min(across) + max(across)) / 2, "the middle of the keystone's number")
    assert 0 < box[0].imag - max(point.imag for point in border) < 2, "the number isn't just above the top"
    return "above"


def random_request(rng):
    def between(low, high):
        return round(low * (high / low) ** rng.random(), 3)

    shape, paper = rng.choice(["semicircular", "segmental", "pointed"]), rng.choice(list(PAPERS))
    span, count = between(100, 6000), rng.choice([3, 5, 9, 15])
    rise = span * {"semicircular": 0.5, "segmental": between(0.01, 0.49), "pointed": between(0.51, 3)}[shape]
    depth, mortar, key_depth = between(1, 300), rng.choice([0, 10]), between(0.1, 3000)
    key_width = rng.choice([None, f"{span * between(0.002, 0.98):.3f}"])
    keystone = {"key_width": key_width, "key_depth": key_depth}
    return Request(shape, span, f"{rise:.4f}", depth, count, mortar, paper=paper, **keystone)


rng = random.Random(1)
found = []
while len(found) < 200:
    request = random_request(rng)
    outcome = request.run()
    if outcome.returncode == 1:  # It was refused, most likely as too shallow for its joints.
        continue
    assert outcome.returncode == 0, outcome.stderr
    page = next(read_pages("arch.pdf"))
    check_paper(page, request.paper)
    found.append((request.shape, check_key_number(page, request.count // 2 + 1)))
assert len(set(found)) == 6, "each shape should have been numbered in both places"
