"""How the scripts ask the program for an arch, and read the lengths that it shows."""
import os
import re
import subprocess
from dataclasses import dataclass, replace
from fractions import Fraction

from measuring import TOLERANCE, near


@dataclass(frozen=True)
class Notation:
    """How lengths are asked for and shown. Its own lengths are in millimeters."""
    options: str
    symbol: str
    unit_size: float
    last_place: float
    rounding: float  # How far a label may be from the true length.
    ruler_length: float
    ruler_step: float
    number_pattern: str = r"[\d.]+"

    def millimeters(self, number):
        """Converts a decimal, or a fraction such as 72-1/2."""
        return float(sum(map(Fraction, str(number).split("-")))) * self.unit_size

    def length_in(self, text, pattern):
        """Reads the length that's at the {} in a pattern. It has to be in this notation."""
        found = re.search(pattern.format(rf"({self.number_pattern}) {self.symbol}\b"), text, re.M)
        assert found, f"no {pattern!r} in {self.symbol}, in {text!r}"
        return self.millimeters(found[1])

    def check_label(self, stated, measured, what):
        near(stated, measured, what, self.rounding + TOLERANCE)


MM = Notation("--unit mm", "mm", 1, last_place=0.1, rounding=0.05, ruler_length=100, ruler_step=10)
CM = replace(MM, options="--unit cm", symbol="cm", unit_size=10)
INCH = Notation("--unit inch", "in", 25.4, last_place=0.0254, rounding=0.05, ruler_length=101.6, ruler_step=25.4)
FRACTIONS = replace(
    INCH,
    options="--unit inch --fractions",
    last_place=25.4 / 16,
    rounding=25.4 / 32,
    number_pattern=r"\d+|(?:\d+-)?\d+/\d+",
)


@dataclass(frozen=True)
class Request:
    """An arch as the mason asks for it. Its lengths are as they're typed."""
    shape: str
    span: float | str
    rise: float | str
    depth: float | str
    count: int
    mortar: float | str
    notation: Notation = MM
    paper: str = "a4"
    key_width: float | str | None = None
    key_depth: float | str | None = None

    def command(self):
        options = f"--span {self.span} --rise {self.rise} --depth {self.depth}"
        options += f" --stones {self.count} --mortar {self.mortar}"
        options += f" --key-width {self.key_width}" if self.key_width else ""
        options += f" --key-depth {self.key_depth}" if self.key_depth else ""
        return f"{self.shape} {options} {self.notation.options} --paper {self.paper}"

    def run(self):
        """Runs the program, which writes arch.pdf unless it refuses."""
        print(self.command())
        return subprocess.run([os.environ["PROGRAM"], *self.command().split()], capture_output=True, text=True)
