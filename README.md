# archstone

archstone is a command for stonemasons. It draws a full-size template for each stone of a semicircular,
segmental or pointed arch, in a PDF that you print and trace onto the stone. It takes the mortar off the
stones' joint faces, so the finished opening is the size that you asked for.

The **span** is the clear width of the opening. The **springing line** is the level line across the span,
where the curve starts. The **rise** is the height from that line to the crown, which is the top of the
opening. The **depth** is the thickness of the ring of stones, from its inner curve to its outer one.

## An example
From this folder, build the program and draw an arch of nine stones, with lengths in millimeters:

    stet release -o out/archstone
    out/archstone semicircular --span 1200 --depth 250 --stones 9 --mortar 10

The second command saves the templates in `arch.pdf`, and prints this cutting list:

    A semicircular arch, span 1200 mm, rise 600 mm
    9 stones, depth 250 mm, mortar 10 mm
    Radius: 600.0 mm inner, 850.0 mm outer
    Center: the middle of the span, on the springing line
    Supports: level, 5 mm below the springing line

    Stones 1 to 9, all alike (pages 2 to 37)
      inner arc 199.4 mm, chord 198.5 mm
      outer arc 286.7 mm, chord 285.3 mm
      left joint 250.0 mm
      right joint 250.0 mm

    Wrote 37 pages to arch.pdf. Print on a4 paper at 100%.

A chord is the straight distance between an arc's ends, which you can check with a rule.

## Describing your arch
The first word is the shape, and `--rise` has to suit it.

- A `semicircular` arch rises half its span, so you may leave `--rise` out.
- A `segmental` arch is a shallower slice of one circle, and rises less than half its span.
- A `pointed` arch is two arcs whose centers are on the springing line, and rises more than half its span.

With an odd number of stones, the middle one is the keystone, and with an even number there's an upright
joint at the crown. The other options may be left out.

- `--key-width` is the distance between the keystone's lowest corners, with the mortar already off. The
  other stones share what's left of each side equally.
- `--key-depth` gives the keystone a flat, level top, this far above the crown. Its joints can't be shorter
  than its neighbors'. Either keystone option may be given alone, and needs an odd number of stones, 3 or
  more. The cutting list then says what block to order for the keystone.
- `--unit` is `mm` (the default), `cm` or `inch`, for every length. A length is a decimal, or a fraction
  such as `3/8` or `72-1/2`. A fraction's bottom is 2, 4, 8, 16, 32 or 64, and its top is at least 1 and
  less than its bottom.
- `--fractions` shows lengths as a tape does, in sixteenths of an inch, and needs `--unit inch`. The
  outlines are as exact as ever.
- `--paper` is `a4` (the default), `a3`, `a2`, `a1`, `a0`, `letter` or `tabloid`.
- `-o` names the PDF, which is `arch.pdf` by default. A file of that name is replaced. With
  `-o /dev/stdout`, the PDF can be piped to a printer. The cutting list then goes to standard error, so
  don't add `2>&1`.

The program exits with 1 and says why if it refuses the arch, with 2 for a mistake in the command line, and
with 3 if it can't write the PDF. If the PDF is saved but the cutting list can't be printed, it exits
with 101, or with 141 for a closed pipe. [NOTES.md](NOTES.md) has the limits and the finer rules.

## Using the templates
**The PDF hasn't been tried in a real PDF reader or on a printer.** Only this project's own scripts have
read it, so check your first printout with care.

Page 1 shows the whole arch above the cutting list. Then comes each stone's template, numbered from the
left and labeled with its edge lengths. Where the list says that stones are all alike, one template will do
for them all.

1. Print at 100%, and check both rulers on the sheet.
2. If a template has several sheets, trim each along its frame's top and left, and tape it to its
   neighbors' dashed lines so that the diamonds match.
3. Cut along the middle of the heavy line. The mortar has already been taken off.
4. **Set the supports half a joint back,** as page 1 says, since the lowest stones sit on a full joint.
   With 10 mm of mortar, a semicircular arch's supports are 5 mm below the springing line.

Keep these in mind before you cut.
- Cut by the outline, and use the rounded lengths only for checking, since their errors add up around
  the ring.
- A pointed arch's upright joint only reaches the rise if you rake its mortar up to the point.
- The program doesn't judge whether a stone is strong enough, and the least keystone depth that it allows
  may be far too thin.
- A length of more than about 15 digits, such as an almost flat arch's radius, isn't exact in its last
  digits.

## What's proved, and what's tested
`stet prove` checks the proofs, and `stet test --scripts` runs the tests.

### Proved
These hold for every run that doesn't crash, starting from the options once they've been read.

- A span and rise are accepted exactly when they suit the shape, and the circle that's worked out for them
  runs through the end of the span and the crown, to a trillionth of its radius.
- The fractions above are the only ones allowed, and aren't rounded. The keystone options are refused for
  the count exactly when it's even or 1, and a `--key-width` of the whole span or more is never accepted.
- The PDF is made from the options that you gave, and a template is laid out for each stone. Given a
  template's width and height, its sheets cover that area at full size with no gap.
- An arch is only refused for its shape, its keystone, a stone that can't be cut, or too many sheets. It
  then exits with 1 and writes no file.
- A suggested keystone depth isn't then refused as too shallow, and a suggested width, unless it's 0,
  isn't refused as too wide. The arch may still be refused for another reason.
- Exit code 0 for an arch means that a file was saved, and the cutting list was then handed to standard
  output or written to standard error. It only goes to standard output if the system says that the PDF goes
  somewhere else.

### Checked on every run
The stones are cut by trigonometry, which isn't proved. So src/survey.stet measures them against your
dimensions, to 0.001 mm. It checks the inner and outer curves, the ends of the span, each joint's direction
and thickness, and the keystone's width and depth. It's proved that no PDF is made from stones that haven't
passed, but the survey itself is only tested. If a stone ever fails, that's a bug, and the program exits
with 101 and writes nothing. Every edge is also checked to be at least 0.1 mm long.

### Only tested
Everything else is only tested. That includes reading the command line, spacing the joints evenly, judging
whether a stone or a keystone can be cut, counting the sheets, the keystone's block, all words and rounding,
the file's name, the exit code for a lost cutting list, all that's on the pages, and that no run crashes.

Generated arches are measured against a separate model, and test/largest.sh runs the program at the ends
of its limits. test/assemble.py reads back the PDFs of 42 arches, tapes their sheets together, lays the
stones joint by joint and measures the result, to 0.02 mm.
