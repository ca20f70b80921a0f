"""Reads what archstone's PDF would put on paper. It knows only the commands that the program uses,
and stops at any other.

Points are complex numbers, in millimeters from the page's bottom left corner."""
import re
from dataclasses import dataclass

POINT = 25.4 / 72
TOKEN = re.compile(r"\((?:\\.|[^)\\])*\)|\[[^\]]*\]|\S+")


@dataclass
class Stroke:
    segments: list  # Each is a list of points along it. A straight one has two.
    is_closed: bool
    is_heavy: bool
    is_dashed: bool
    is_clipped: bool

    def corners(self):
        return [segment[0] for segment in self.segments] + ([] if self.is_closed else [self.segments[-1][-1]])

    def points(self):
        return [point for segment in self.segments for point in segment]


@dataclass
class Text:
    words: str
    start: complex
    forward: complex  # Along the baseline, and as long as the font's size.
    is_clipped: bool

    def points(self):
        """The corners of its letters. Courier's are 0.6 wide, and reach from -0.15 to 0.63."""
        width = 0.6 * len(self.words)
        box = (-0.15j, width - 0.15j, width + 0.63j, 0.63j)
        return [self.start + corner * self.forward for corner in box]


def bezier(a, b, c, d):
    steps = [step / 16 for step in range(17)]
    return [a * (1 - t) ** 3 + 3 * b * t * (1 - t) ** 2 + 3 * c * t * t * (1 - t) + d * t**3 for t in steps]


class Page:
    """What's clipped is only seen inside `window`."""

    def __init__(self, size, commands):
        self.size, self.window, self.strokes, self.texts = size, None, [], []
        scale, shift, is_clipped, saved, operands = POINT, 0, False, [], []
        for token in TOKEN.findall(commands):
            if not token[0].isalpha():
                operands.append(token)
                continue
            numbers = [float(operand) for operand in operands if operand[0] not in "([/"]
            points = [complex(x, y) * scale + shift for x, y in zip(numbers[::2], numbers[1::2])]
            if token == "cm":
                assert numbers[1:4] == [0, 0, numbers[0]]
                scale, shift = scale * numbers[0], points[2]
            elif token == "q":
                saved.append((scale, shift, is_clipped))
            elif token == "Q":
                scale, shift, is_clipped = saved.pop()
            elif token == "re":
                rectangle = (points[0], points[0] + points[1] - shift)
            elif token == "W":
                self.window, is_clipped = rectangle, True
            elif token == "w":
                assert numbers[0] * scale <= 0.5, "a line is too thick to cut by"
                is_heavy = numbers[0] * scale > 0.2
            elif token == "G":
                assert numbers[0] <= 0.5, "a line is too pale to see"
            elif token == "d":
                is_dashed = operands[0] != "[]"
            elif token == "m":
                segments, here = [], points[0]
            elif token in ("l", "c"):
                segments.append([here, points[0]] if token == "l" else bezier(here, *points))
                here = points[-1]
            elif token in ("S", "s"):
                self.strokes.append(Stroke(segments, token == "s", is_heavy, is_dashed, is_clipped))
            elif token == "Tf":
                font_size = numbers[0] * scale
            elif token == "Tm":
                assert numbers[2:4] == [-numbers[1], numbers[0]], "text is mirrored or slanted"
                start, forward = points[2], complex(*numbers[:2]) * font_size
            elif token == "Tj":
                self.texts.append(Text(re.sub(r"\\(.)", r"\1", operands[0][1:-1]), start, forward, is_clipped))
            else:
                assert token in ("n", "j", "BT", "ET"), f"an unknown command, {token}"
            operands = []
        assert not saved

    def shows(self, point):
        low, high = self.window
        return low.real <= point.real <= high.real and low.imag <= point.imag <= high.imag

    def wording(self):
        """The text that's printed around the drawing, a line for each piece."""
        return "\n".join(text.words for text in self.texts if not text.is_clipped)


def read_pages(name):
    """Follows the file's own index to its pages, as a PDF reader would."""
    file = open(name, "rb").read().decode("ascii")
    table = file[int(file.split()[-2]):]
    offsets = [int(offset) for offset in re.findall(r"(\d{10}) \d{5} [nf] \n", table)]

    def follow(number):
        start = offsets[int(number)]
        assert file.startswith(f"{number} 0 obj\n", start)
        return file[start:file.index("endobj", start)]

    def field(body, key):
        return follow(re.search(rf"/{key} (\d+) 0 R", body)[1])

    catalog = field(table, "Root")
    assert "/PrintScaling /None" in catalog
    page_list = field(catalog, "Pages")
    kids = re.findall(r"(\d+) 0 R", page_list)
    assert f"/Count {len(kids)} " in page_list
    for page in map(follow, kids):
        assert "/BaseFont /Courier-Bold " in field(page, "F1")
        width, height = re.search(r"/MediaBox \[0 0 (\S+) (\S+)\]", page).groups()
        length, rest = re.search(r"/Length (\d+) >>\nstream\n(.*)", field(page, "Contents"), re.S).groups()
        assert rest[int(length):] == "\nendstream\n"
        yield Page(complex(float(width), float(height)) * POINT, rest[:int(length)])
