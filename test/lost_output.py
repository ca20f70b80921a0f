#!/usr/bin/env python3
"""A run that loses its PDF or its cutting list says so in its exit code."""
import os
import subprocess
from pathlib import Path

# Nobody reads this pipe, from before the program starts.
reader, writer = os.pipe()
os.close(reader)
os.dup2(writer, 9)


def draw(output):
    command = f'"$PROGRAM" semicircular --span 1200 --depth 250 --stones 9 --mortar 10 {output}; exit $?'
    return subprocess.run(command, shell=True, pass_fds=[9], capture_output=True).returncode


assert draw("-o whole.pdf") == 0

# A full disk, a closed pipe, and no stream at all.
for sink, expected in (("/dev/full", 101), ("&9", 141), ("&-", 101)):
    assert draw(f"-o /dev/stdout >{sink}") == 3

    # Whichever stream the list is lost on, the PDF is still whole.
    for output in (f"-o x.pdf >{sink}", f"-o /dev/stdout >x.pdf 2>{sink}"):
        code = draw(output)
        assert code == expected, f"{output} exits with {code}, and not {expected}"
        assert Path("x.pdf").read_bytes() == Path("whole.pdf").read_bytes()
        os.remove("x.pdf")
