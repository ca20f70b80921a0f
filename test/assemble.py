#!/usr/bin/env python3
"""Does what the mason does, with nothing but the PDF: trims each stone's sheets and tapes them
together, measures the outline, sets the supports as page 1 says, lays the stones joint by joint, and
measures the opening.

Points are complex numbers, in millimeters on the paper."""
import cmath
import math
import re

from measuring import TOLERANCE, check_legible, check_paper, cross, direction, is_inside, near
from pdf_reader import read_pages
from request import CM, FRACTIONS, INCH, Request

# What `tape` does.
JOINING_HELP = "Trim the frame's top and left, then lay it on its neighbors' dashed lines so the diamonds match."


class Arch:
    """What a request should come to: its lengths in millimeters, its centers, and its names."""

    def __init__(self, request):
        self.shape, self.count, self.notation = request.shape, request.count, request.notation
        millimeters, symbol = self.notation.millimeters, self.notation.symbol
        self.span, self.rise = millimeters(request.span), millimeters(request.rise)
        self.depth, self.mortar = millimeters(request.depth), millimeters(request.mortar)
        self.key_width = request.key_width and millimeters(request.key_width)
        self.key_depth = request.key_depth and millimeters(request.key_depth)

        if self.shape == "pointed":
            self.radius = self.span / 4 + self.rise**2 / self.span
            self.left_center = complex(self.radius - self.span / 2, 0)
        else:
            self.radius = self.span**2 / (8 * self.rise) + self.rise / 2
            self.left_center = complex(0, self.rise - self.radius)

        stones = f"{self.count} stone{'s' * (self.count > 1)}"
        self.name = f"{self.shape} arch, span {request.span} {symbol}, rise {request.rise} {symbol}"
        self.ring_name = f"{stones}, depth {request.depth} {symbol}, mortar {request.mortar} {symbol}"
        self.heading = f"{self.name}, {self.ring_name}"
        self.heading += f", key width {request.key_width} {symbol}" if request.key_width else ""
        self.heading += f", key depth {request.key_depth} {symbol}" if request.key_depth else ""

    def center_for(self, point):
        return self.left_center if point.real < 0 else -self.left_center.conjugate()


def check_within_frame(sheet):
    """However long a sheet's lines of text are, they're no wider than its frame."""
    low, high = sheet.window
    for text in sheet.texts:
        is_within = all(low.real - 0.001 < corner.real < high.real + 0.001 for corner in text.points())
        assert text.is_clipped or is_within, f"{text.words!r} is wider than the frame"


def outline_on(sheet):
    [cutting_line] = [stroke for stroke in sheet.strokes if stroke.is_heavy]
    assert cutting_line.is_closed and cutting_line.is_clipped
    return cutting_line.segments


def diamonds_on(sheet):
    shapes = [stroke for stroke in sheet.strokes if stroke.is_closed and stroke.is_clipped]
    diamonds = [shape.corners() for shape in shapes if not shape.is_heavy]
    assert all(abs(corners[0] - corners[2]) > 5 for corners in diamonds), "a diamond is too small to match"
    return [sum(corners) / 4 for corners in diamonds]


def frame_of(sheet):
    """Returns the frame's corners, counterclockwise from the bottom left. The mason trims along the
    frame, so it has to be just where the drawing stops."""
    [frame] = [stroke.corners() for stroke in sheet.strokes if stroke.is_closed and not stroke.is_clipped]
    low, high = sheet.window
    window = [low, complex(high.real, low.imag), high, complex(low.real, high.imag)]
    for corner, expected in zip(frame, window, strict=True):
        near(corner, expected, "the frame's corner")
    return frame


def join(sheet, trimmed_edge, neighbor, toward):
    """Lays a trimmed edge on the neighbor's dashed line that's farthest `toward` this sheet, and
    returns how far that moves the sheet's points."""
    dashed = [stroke.corners() for stroke in neighbor.strokes if stroke.is_dashed]
    seam = max(dashed, key=lambda ends: min((end / toward).real for end in ends))
    shift = (sum(seam) - sum(trimmed_edge)) / 2
    for end in trimmed_edge:
        near(min(abs(end + shift - other) for other in seam), 0, "a trimmed edge's distance from its dashed line")

    ours = [diamond for diamond in diamonds_on(sheet) if abs(((diamond - trimmed_edge[0]) / toward).real) < TOLERANCE]
    assert len(ours) == 2 and abs(ours[0] - ours[1]) > 100, "a seam has two diamonds, well apart"
    for diamond in ours:
        near(min(abs(diamond + shift - theirs) for theirs in diamonds_on(neighbor)), 0, "a diamond's mismatch")
        assert neighbor.shows(diamond + shift + toward * 5), "there's no overlap to tape"
    return shift


def tape(sheets):
    """Returns the outline, having checked that the sheets agree on it and show all of it."""
    outline = outline_on(sheets[0])
    taped = {}
    for sheet in sheets:
        found = re.search(r"row (\d+) of (\d+), column (\d+) of (\d+)", sheet.wording())
        row, rows, column, columns = map(int, found.groups()) if found else (1, 1, 1, 1)
        assert len(sheets) == rows * columns and divmod(len(taped), columns) == (row - 1, column - 1)
        assert (JOINING_HELP in sheet.wording()) == (len(sheets) > 1)

        bottom_left, _, top_right, top_left = frame_of(sheet)
        seams = [((row, column - 1), [top_left, bottom_left], 1), ((row - 1, column), [top_left, top_right], -1j)]
        shifts = []
        for place, trimmed_edge, toward in seams:
            if place in taped:
                neighbor, neighbor_shift = taped[place]
                shifts.append(neighbor_shift + join(sheet, trimmed_edge, neighbor, toward))
        for shift in shifts or [0]:
            taped[row, column] = (sheet, shift)
            for segment, first in zip(outline_on(sheet), outline, strict=True):
                near(segment[0] + shift, first[0], "the outline across a seam")

    for segment in outline:
        for point in segment:
            assert any(sheet.shows(point - shift) for sheet, shift in taped.values()), "a gap"
    return outline


def check_rulers(sheet, notation):
    """There's a ruler each way, as long as the caption says."""
    stated = notation.length_in(sheet.wording(), "Print at 100%: each ruler is {}$")
    near(stated, notation.ruler_length, "the rulers' caption", 1e-9)
    lines = [stroke.corners() for stroke in sheet.strokes if not stroke.is_closed and not stroke.is_clipped]
    across, up = [end - start for start, end in lines if abs(end - start) > 5]
    near(across, stated, "the level ruler", 0.001)
    near(up, stated * 1j, "the upright ruler", 0.001)

    # Each is marked in inches or centimeters.
    step = notation.ruler_step
    ticks = [start for start, end in lines if abs(end - start) <= 5]
    rulers = [(start, end) for start, end in lines if abs(end - start) > 5]
    distances = [step * n for n in range(round(stated / step) + 1)]
    marks = [start + direction(end - start) * distance for start, end in rulers for distance in distances]
    for tick, mark in zip(ticks, marks, strict=True):
        near(tick, mark, "a ruler's mark")


def name_edges(outline):
    """Names each edge from the outline's shape alone. The arcs run counterclockwise."""
    edges = []
    for segment in outline:
        is_smooth = edges and abs(cmath.phase((segment[1] - segment[0]) / (edges[-1][-1] - edges[-1][-2]))) < 0.02
        if is_smooth:
            edges[-1] = edges[-1] + segment[1:]
        else:
            edges.append(segment)

    def bulges(edge):
        return len(edge) > 2 and cross(edge[len(edge) // 2] - edge[0], edge[-1] - edge[0]) > 0

    edges += edges
    count = len(edges) // 2
    start = next(i for i in range(count) if len(edges[i]) == 2 and len(edges[i - 1]) > 2 and not bulges(edges[i - 1]))
    outer = {
        (4, True): ["outer arc"],
        (6, True): ["right outer arc", "left outer arc"],
        (4, False): ["top"],
        (5, False): ["top"],
    }[count, bulges(edges[start + 1])]
    inner = ["inner arc"] if count == 4 else ["left inner arc", "right inner arc"]
    names = ["right joint", *outer, "left joint", *inner]
    return dict(zip(names, edges[start:]))


def check_lengths(text, edges, notation):
    """Each edge has a line that gives its length, and an arc's also gives its chord."""
    for name, edge in edges.items():
        length = sum(abs(b - a) for a, b in zip(edge, edge[1:]))
        notation.check_label(notation.length_in(text, f"^ *{name} {{}}"), length, name)
        if "arc" in name:
            chord = notation.length_in(text, f"^ *{name} .*, chord {{}}$")
            notation.check_label(chord, abs(edge[-1] - edge[0]), f"the chord of {name}")


def title_of(position, count):
    side, height = ("left", position) if 2 * position <= count else ("right", count + 1 - position)
    place = f"{side} springer" if height == 1 else f"{side} side, no. {height} up"
    return [f"Stone {position} of {count}", "keystone" if 2 * position == count + 1 else place]


def check_cut_out(sheets, edges, title, notation):
    """Once the template is cut out, it still has its position, and each length beside its edge."""
    labels = [text for text in sheets[0].texts if text.is_clipped]
    border = [point for edge in edges.values() for point in edge]
    for label in labels:
        assert all(is_inside(corner, border) for corner in label.points()), f"{label.words} is cut off"
        assert abs(label.forward) > 2 - TOLERANCE, f"{label.words} is too small to read"
    assert [label.words for label in labels[:2]] == title, "the template has no position"
    check_lengths("\n".join(label.words for label in labels).replace("\nchord", ", chord"), edges, notation)

    def distance(label, edge):
        middle = (edge[(len(edge) - 1) // 2] + edge[len(edge) // 2]) / 2
        return abs(sum(label.points()) / 4 - middle)

    for label in labels[2:]:
        nearest = min(edges, key=lambda name: distance(label, edges[name]))
        assert label.words.startswith((nearest, "chord")), f"{label.words} is beside the {nearest}"

    # A label may cross a seam, so every sheet draws them all, in the same place on the stone.
    def on_stone(sheet, text):
        return text.start - outline_on(sheet)[0][0]

    for sheet in sheets:
        for ours, first in zip([text for text in sheet.texts if text.is_clipped], labels, strict=True):
            assert ours.words == first.words
            near(on_stone(sheet, ours), on_stone(sheets[0], first), "a label across a seam")


def check_centers(cutting_list, arch):
    notation = arch.notation
    inner = notation.length_in(cutting_list, "^Radius: {} inner")
    outer = notation.length_in(cutting_list, "^Radius: .*, {} outer$")
    notation.check_label(inner, arch.radius, "the inner radius")
    notation.check_label(outer, arch.radius + arch.depth, "the outer radius")
    if arch.shape == "pointed":
        pattern = "^Centers: on the springing line, each {} past the middle of the span$"
        stated = notation.length_in(cutting_list, pattern)
    elif arch.shape == "segmental":
        stated = -1j * notation.length_in(cutting_list, "^Center: {} below the middle of the span$")
    else:
        assert "\nCenter: the middle of the span, on the springing line\n" in cutting_list
        stated = 0
    notation.check_label(stated, arch.left_center, "the center")


def read_set_back(cutting_list, outward, notation):
    """How far page 1 puts a support behind the radius through the span's end. The slope that it
    gives has to be that radius's."""
    sloping = re.search(r"^Supports: ([\d.]+) degrees from level, ", cutting_list, re.M)
    near(float(sloping[1]) if sloping else 0, math.degrees(math.asin(outward.imag)), "the supports' slope", 0.005)
    if sloping:
        return notation.length_in(cutting_list, "^Supports: .*, {} back from the radius through the span's end$")
    return notation.length_in(cutting_list, "^Supports: level, {} below the springing line$")


def read_entries(cutting_list, pages):
    """Returns the lines that the list has for each stone, having checked where it says to find them."""
    listed = []
    entry = r"^Stones? (\d+)(?: to (\d+), all alike)? \(pages? (\d+)(?: to (\d+))?\)((?:\n  .*)+)"
    for first, last, first_page, last_page, lines in re.findall(entry, cutting_list, re.M):
        positions = range(int(first), int(last or first) + 1)
        numbers = [number for number, page in enumerate(pages[1:], 2) if int(page.wording().split()[1]) in positions]
        assert numbers == list(range(int(first_page), int(last_page or first_page) + 1))
        assert positions[0] == len(listed) + 1
        listed += [lines] * len(positions)
    return listed


def check_overview(page, arch, stones):
    """The overview is the assembled arch in small, with each stone's number on that stone."""
    assert page.wording().startswith("Overview, not at full size\n")
    (left, right), (middle, crown) = [stroke.corners() for stroke in page.strokes if stroke.is_dashed]
    scale = (right - left) / arch.span
    near(middle, (left + right) / 2, "the overview's middle")
    near(crown, middle + arch.rise * 1j * scale, "the overview's crown")

    outlines = [stroke for stroke in page.strokes if stroke.is_closed]
    numbers = {int(text.words): text for text in page.texts if text.words.isdigit()}
    for position, (outline, laid) in enumerate(zip(outlines, stones, strict=True), 1):
        for edge in laid.values():
            near(min(abs(middle + edge[0] * scale - corner) for corner in outline.corners()), 0, "an overview's corner")
        assert all(is_inside(corner, outline.points()) for corner in numbers[position].points())

    # However tall or wide the arch is, it's clear of the text above and below it.
    heights = [point.imag for outline in outlines for point in outline.points()]
    for text in page.texts:
        low, _, high, _ = text.points()
        assert text.words.isdigit() or high.imag < min(heights) or low.imag > max(heights), f"it hides {text.words!r}"


def check_keystone(cutting_list, arch, laid):
    """The keystone, as it's laid, has the width and depth that were asked for, and just fits its block."""
    left, right = laid["left joint"][-1], laid["right joint"][0]
    near(left, -right.conjugate(), "the keystone's left corner")
    if arch.key_width:
        near(right - left, arch.key_width, "the keystone's width")
    assert ("top" in laid) == bool(arch.key_depth)
    if arch.key_depth:
        start, end = laid["top"]
        near(start.imag, arch.rise + arch.key_depth, "the keystone's top")
        near(end.imag, start.imag, "the other end of the keystone's top")

    points = [point for edge in laid.values() for point in edge]
    across, up = [point.real for point in points], [point.imag for point in points]
    notation = arch.notation
    line = re.search(r"^Supports: .*\n(Keystone: .*)", cutting_list, re.M)[1]
    stated = notation.length_in(line, "^Keystone: {} wide at the opening, ")
    notation.check_label(stated, abs(right - left), "its width")
    for pattern, places in ((", from a block {} wide ", across), (" wide and {} high$", up)):
        spare = notation.length_in(line, pattern) - (max(places) - min(places))
        assert -TOLERANCE < spare < notation.last_place + TOLERANCE, f"{line!r} has {spare} mm to spare"


def draw(request):
    """Returns the lines of the cutting list that the program printed, and the PDF's pages."""
    outcome = request.run()
    assert outcome.returncode == 0, outcome.stderr
    pages = list(read_pages("arch.pdf"))
    for page in pages:
        check_paper(page, request.paper)
        check_legible(page)
    *printed, receipt = filter(None, outcome.stdout.splitlines())
    assert receipt == f"Wrote {len(pages)} pages to arch.pdf. Print on {request.paper} paper at 100%."
    return printed, pages


def cut_template(pages, arch, position, entry):
    """Returns a stone's edges by name, having checked them against its sheets and its entry in the list."""
    sheets = [page for page in pages if page.wording().startswith(f"Stone {position} of {arch.count}:")]
    edges = name_edges(tape(sheets))
    check_lengths(entry, edges, arch.notation)
    title = title_of(position, arch.count)
    check_cut_out(sheets, edges, title, arch.notation)
    for sheet in sheets:
        assert sheet.wording().startswith(f"{': '.join(title)}\n{arch.heading}\n")
        check_within_frame(sheet)
        check_lengths(sheet.wording(), edges, arch.notation)
        check_rulers(sheet, arch.notation)
    return edges


def lay(edges, corner, outward):
    """Moves a stone so that its left face starts at this inner corner, and runs this way."""
    outer, inner = edges["left joint"]
    turn = outward / direction(outer - inner)
    return {name: [corner + (point - inner) * turn for point in edge] for name, edge in edges.items()}


def check_on_curve(arch, laid):
    for name, edge in laid.items():
        for point in edge if "arc" in name else []:
            near(abs(point - arch.center_for(point)), arch.radius + (arch.depth if "outer" in name else 0), name)
    if "left inner arc" in laid:
        near(laid["left inner arc"][-1], arch.rise * 1j, "the crown")


def lay_stones(cutting_list, arch, templates):
    """Returns the stones as they're laid from the left, having checked that they give the opening."""
    # Where the next stone's left face goes: its inner corner, and its direction outward. The first
    # is one joint's thickness from the support, which is where page 1 says, and its corner is on the
    # curve. Each of the others is one joint's thickness from the stone before it.
    outward = first_outward = direction(-arch.span / 2 - arch.left_center)
    lift = arch.mortar - read_set_back(cutting_list, outward, arch.notation)
    corner = first_corner = arch.left_center + outward * complex(math.sqrt(arch.radius**2 - lift**2), -lift)
    stones = []
    for position, edges in enumerate(templates, 1):
        laid = lay(edges, corner, outward)
        check_on_curve(arch, laid)
        stones.append(laid)

        last_corner, outer = laid["right joint"]
        outward = direction(outer - last_corner)
        corner = last_corner - 1j * outward * arch.mortar
        middle = (last_corner + corner) / 2
        aim = 0 if arch.shape == "pointed" and 2 * position == arch.count else arch.center_for(middle)
        near(cross(outward, aim - middle), 0, "how far a joint's center line misses the center")

    near(last_corner, -first_corner.conjugate(), "the last stone's corner")
    near(outward, -first_outward.conjugate(), "the last joint's direction", 1e-5)
    near(arch.center_for(middle) + outward * arch.radius, arch.span / 2, "the end of the span")
    return stones


def assemble(request):
    arch = Arch(request)
    printed, pages = draw(request)
    cutting_list = pages[0].wording()
    assert printed[:2] == [f"A {arch.name}", arch.ring_name] and "\n".join(printed) in cutting_list
    check_centers(cutting_list, arch)

    entries = read_entries(cutting_list, pages)
    assert len(entries) == arch.count
    templates = [cut_template(pages, arch, position, entry) for position, entry in enumerate(entries, 1)]
    stones = lay_stones(cutting_list, arch, templates)

    check_overview(pages[0], arch, stones)
    if arch.key_width or arch.key_depth:
        check_keystone(cutting_list, arch, stones[arch.count // 2])
    else:
        assert "Keystone:" not in cutting_list


for stone_count in (1, 2, 3, 8, 9):
    assemble(Request("semicircular", 1200, 600, 250, stone_count, 10))
    assemble(Request("segmental", 1800, 300, 220, stone_count, 8, paper="a3"))
    assemble(Request("pointed", 1200, 1000, 250, stone_count, 10))
assemble(Request("semicircular", 90.5, 45.25, 21.5, 21, 0, CM, "a1"))
assemble(Request("segmental", 72, 12, 10, 13, 0.375, INCH, "letter"))
assemble(Request("semicircular", 36, 18, 8, 7, 0.375, INCH, "letter"))
assemble(Request("segmental", 150, 40, 20, 6, 1.2, CM, "a3"))
assemble(Request("pointed", 90, 70, 18, 7, 0.8, CM, "tabloid"))
assemble(Request("segmental", 1000, 25, 200, 7, 3, paper="a2"))
assemble(Request("pointed", 24, 48, 8, 12, 1.5, INCH, "tabloid"))
assemble(Request("pointed", 6000, 3100, 600, 31, 15, paper="a0"))

for keystone in ({"key_width": 260}, {"key_depth": 350}, {"key_width": 120, "key_depth": 246}):
    assemble(Request("semicircular", 1200, 600, 250, 9, 10, **keystone))
    assemble(Request("segmental", 1800, 300, 220, 7, 8, paper="a3", **keystone))
    assemble(Request("pointed", 1200, 1000, 250, 9, 10, **keystone))
assemble(Request("semicircular", 60, 30, 15, 3, 1, CM, "a2", key_width=20, key_depth=12.35))
assemble(Request("segmental", 72, 12, 10, 13, 0.375, INCH, "letter", key_width=8, key_depth=14))

# A keystone that's far taller than the arch, and one that's far wider.
assemble(Request("segmental", 1200, 200, 250, 5, 10, paper="a1", key_width=260, key_depth=2500))
assemble(Request("semicircular", 1200, 600, 250, 3, 0, paper="a1", key_width=1150, key_depth=100))

# The labels are coarser in fractions, but the stones have to fit just as closely.
assemble(Request("semicircular", "36-1/32", "18-1/64", "8-1/32", 7, "3/8", FRACTIONS, "letter"))
assemble(Request("segmental", "72-1/2", 12, "9-3/4", 13, "1/32", FRACTIONS, "letter", key_width="8-1/32"))
keystone = {"key_width": "6-1/2", "key_depth": "10-3/4"}
assemble(Request("pointed", "36-1/2", "30-1/4", 8, 9, "3/16", FRACTIONS, "tabloid", **keystone))
assemble(Request("pointed", 24, "47-63/64", "7-15/16", 12, "1-1/2", FRACTIONS))

# A heading that's far too long for the frame at its usual size.
keystone = {"key_width": 260.123456, "key_depth": 350.123456}
assemble(Request("pointed", 900.123456, 800.123456, 200.123456, 5, 10.123456, **keystone))

# A keystone whose title has to be turned to leave room for its lengths.
assemble(Request("semicircular", 480, 240, 80, 5, 8, key_width=360, key_depth=28))
