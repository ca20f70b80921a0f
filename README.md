# archstone

Draws full-size cutting templates for the stones of semicircular, segmental and pointed arches. The
mortar comes off the stones' joint faces, so the finished opening has the span and rise you asked for.

Build it with `stet release -o out/archstone`, and then:

    out/archstone semicircular --span 1200 --depth 250 --stones 9 --mortar 10
    out/archstone pointed --span 1200 --rise 1000 --depth 250 --stones 9 --mortar 10 --paper a3 -o door.pdf
    out/archstone segmental --span 72 --rise 12 --depth 10 --stones 13 --mortar 3/8 --unit inch --fractions --paper letter
    out/archstone semicircular --span 1200 --depth 250 --stones 9 --mortar 10 --key-width 260 --key-depth 350

| Shape | Its rise | Its top |
|-|-|-|
| `semicircular` | half the span, and may be left out | a stone like the rest if the count is odd, or a joint |
| `segmental` | less than half the span | the same |
| `pointed` | more than half the span | a pointed keystone if the count is odd, or an upright joint |

- `--key-width` is the distance between the keystone's lowest corners, with the mortar already off. The
  other stones share what's left of each side equally.
- `--key-depth` gives the keystone a flat, level top, this far above the crown of the opening. Its joints
  can't be shorter than its neighbors'. Either option may be given alone, and needs an odd number of
  stones, 3 or more. The cutting list then says what block to order for the keystone, rounded up.
- `--unit` is `mm` (the default), `cm` or `inch`, for every length. A length is a decimal, or a fraction
  such as `3/8` or `72-1/2` whose bottom is 2, 4, 8, 16, 32 or 64.
- `--fractions` shows lengths as a tape does, in sixteenths of an inch, and needs `--unit inch`. Only the
  labels and messages change, so the outlines are as exact as ever.
- `--paper` is `a4` (the default), `a3`, `a2`, `a1`, `a0`, `letter` or `tabloid`.
- `-o` names the PDF, which is `arch.pdf` by default. A file of that name is replaced. With
  `-o /dev/stdout`, the PDF can be piped to a printer, and the cutting list goes to standard error.

It exits with 1 and says why if it refuses the arch, with 2 for a mistake in the command line, and
with 3 if it can't write the PDF. If the PDF is saved but the cutting list can't be printed, it exits
with 101, or with 141 for a closed pipe.

## Using the templates
Page 1 shows the whole arch, with its radii, its centers and a cutting list, which the terminal shows
too. Then comes each stone's template, numbered from the left and labeled with its edge lengths. Where
the list says that stones are all alike, one template will do for them all.

1. Print at 100%, and check both rulers on the sheet.
2. If a template has several sheets, trim each along its frame's top and left, and tape it to its
   neighbors' dashed lines so that the diamonds match.
3. Cut along the middle of the heavy line. The mortar has already been taken off.
4. **Set the supports half a joint back,** as page 1 says, since the lowest stones sit on a full joint.
   With 10 mm of mortar, a semicircular arch's supports are 5 mm below the line that the rise is
   measured from.

Before you cut:
- Cut by the outline, and use the rounded lengths only for checking, since their errors add up around
  the ring.
- A pointed arch's upright joint only reaches the rise if you rake its mortar up to the point.
- The program doesn't judge whether a stone is strong enough, and the least keystone depth that it allows
  may be far too thin.
- A length of more than about 15 digits, such as an almost flat arch's radius, isn't exact in its last
  digits.

## What's proved, and what's tested
### Proved
These hold for every run that doesn't crash. They start from the options once they've been read, and
stop short of the pages. So reading the command line, the limits on lengths, the words and numbers in
messages, and everything on the pages are only tested. So is that no run crashes, by generated arches
and by test/largest.sh at the ends of the limits.

- **Fractions.** The fraction in a length is allowed exactly when its bottom is 2, 4, 8, 16, 32 or 64, and
  its top is at least 1 and less than the bottom. Nothing is rounded in working out the length.
- **The shape.** A span and rise are accepted for a shape exactly when the table above allows them, and
  are correctly converted to millimeters.
- **The curve.** The circle of the opening's right half runs through the end of the span and the crown,
  to within a trillionth of its radius. Its center is on the springing line for a pointed arch, and
  straight below the crown for the others. Placing stones on it isn't proved, but is checked, as below.
- **Your arch.** The PDF that's saved is made from the shape, lengths, stone count, keystone, unit, paper
  and choice of `--fractions` that you gave. A template is laid out for each stone.
- **Sheets.** Given a template's width and height, the sheets cover that area at full size, with no gap
  between them. Measuring the template and placing it on those sheets are only tested.
- **Reasons for refusing.** An arch is only refused for its shape, for the keystone that you asked for,
  for a stone that's swallowed or too small, or for needing over 50,000 sheets. An edge over
  100,000,000 km long counts as too many sheets. Whether a stone really is swallowed or too small, a
  keystone too wide, narrow or shallow, or the sheets rightly counted, is only tested.
- **The keystone.** With `--key-width` or `--key-depth`, the stone count is refused exactly when it's
  even or 1. A `--key-width` of the whole span or more is never accepted. A keystone's top may still be
  wider than the span.
- **Suggestions.** The depth that's worked out for a refusal isn't then refused as too shallow, and the
  width, unless it's 0, isn't refused as too wide. The arch may still be refused for another reason.
  That they're the least depth and the greatest width that work is only tested.
- **Exit codes.** A refused arch writes no file and exits with 1. Exit code 0 for an arch means that a
  file was saved, and that the cutting list was then written to standard error or handed to standard
  output. That the file has the name you gave is only tested. So is that a list which standard output
  loses doesn't exit with 0, and which of 101 and 141 a lost list gets.
- **Piping.** The cutting list only goes to standard output if the system says that the PDF goes
  somewhere else. Otherwise it goes to standard error, so don't add `2>&1` when you pipe the PDF.

### Checked on every run
The stones are cut by trigonometry, which isn't proved. So src/survey.stet measures them to 0.001 mm,
working from your dimensions and not from the cutting code. It's proved that no PDF is made from
stones that haven't passed. If they ever fail, that's a bug: the program exits with 101 and writes
nothing. The survey itself is tested, on good stones and on spoiled ones. It checks that:

- The inner edges lie on the curve through the span's ends and the crown, the outer arcs are the
  ring's depth beyond it, and the end joints are centered on the span's ends.
- Every joint's center line points at its arc's center, or is upright where a pointed arch's halves meet.
- Each joint face is straight, and half the mortar from that line at both ends.
- A keystone with a width has its lowest corners half that to each side of the middle. One with a depth
  has a straight, level top that far above the crown.

It's also checked that no stone has an edge under 0.1 mm.

### Only tested
- That the joints are evenly spaced, and when the mortar swallows a stone. Generated arches are measured
  against a separate model, to 0.00001 mm.
- That the keystone fits the block in the cutting list, and wouldn't fit one that's a last place narrower
  or lower.
- The wording and order of refusals, and that the mortar they suggest is the thickest that works, in each
  unit and in sixteenths.
- That typing a fraction gives the same cutting list and PDF as typing its decimal.
- How `--fractions` rounds and writes a length, at every sixty-fourth of an inch and a millionth to each side.
- That `--fractions` changes nothing but text. Generated arches are refused alike, or get the same pages
  with the same lines on them.
- That a template's lengths read just as they do in the cutting list.
- That a sheet's heading has every dimension that you gave, so different arches' sheets never read alike.
- That a template has its position and all its lengths inside the outline, on every paper, unless it has
  an edge under 45 mm or a flat top under 20 mm deep.
- That page 1 numbers a flat-topped keystone, inside it or just above it, and clear of all lines and text.
- Everything on the pages. test/assemble.py reads back the PDFs of 42 arches, which include every shape,
  unit and paper, 17 custom keystones and 4 arches in fractions. It checks the pages' sizes, the rulers, the
  labels inside and outside each outline, and page 1. Then it trims and tapes the sheets, sets the supports
  back as page 1 says, lays the stones joint by joint and measures the result, to 0.02 mm. It uses its own
  PDF reader, and no test prints a page.
