# archstone

Draws full-size cutting templates for the stones of semicircular, segmental and pointed arches. The
mortar comes off the stones' joint faces, so the finished opening has the span and rise you asked for.

Build it with `stet release -o out/archstone`, and then:

    out/archstone semicircular --span 1200 --depth 250 --stones 9 --mortar 10
    out/archstone pointed --span 1200 --rise 1000 --depth 250 --stones 9 --mortar 10 --paper a3 -o door.pdf
    out/archstone segmental --span 72 --rise 12 --depth 10 --stones 13 --mortar 0.375 --unit inch --paper letter

| Shape | Its rise | Its top |
|-|-|-|
| `semicircular` | half the span, and may be left out | a stone like the rest if the count is odd, or a joint |
| `segmental` | less than half the span | the same |
| `pointed` | more than half the span | a pointed keystone if the count is odd, or an upright joint |

- `--unit` is `mm` (the default), `cm` or `inch`, for every length. Write fractions as decimals.
- `--paper` is `a4` (the default), `a3`, `a2`, `a1`, `a0`, `letter` or `tabloid`.
- `-o` names the PDF, which is `arch.pdf` by default. A file of that name is replaced.

It exits with 1 and says why if it refuses the arch, with 2 for a mistake in the command line, and
with 3 if it can't write the PDF.

## Using the templates
Page 1 shows the whole arch, with its radii, its centers and a cutting list, which the terminal shows
too. Then comes each stone's template, numbered from the left and labeled with its edge lengths. Where
the list says that stones are all alike, one template will do for them all.

1. Print at 100%, and check both rulers on the sheet.
2. If a template has several sheets, trim each along its frame's top and left, and tape it to its
   neighbors' dashed lines so that the diamonds match.
3. Cut along the middle of the heavy line. The mortar has already been taken off.
4. **Set the supports half a joint back,** as page 1 says, since the lowest stones sit on a full joint.
   With 10 mm of mortar, a semicircular arch's supports are 5 mm below the line that the rise is
   measured from.

## What's proved, and what's tested
Proved:
- A span and rise pass the shape check exactly when the table above allows them.
- The radius formula gives a circle through both the crown and the end of the span, up to rounding.
- An arch that's accepted is cut into as many stones as you asked for.
- A row or column of sheets is long enough for the length it's given, with no gap and no spare sheet.
- A refused arch writes no file and exits with 1. Exit code 0 for an arch means that a file was saved.

Checked on every run: no stone has an edge under 0.1 mm.

Only tested:
- The stones' shapes: that they give the span and rise, that the joints are even and point at their
  centers, and when the mortar swallows a stone. Generated arches are measured against a separate
  model, to 0.00001 mm.
- The PDF's scale, seams and labels. test/assemble.py reads the PDF back, tapes the sheets together,
  lays the stones joint by joint and measures the result, to 0.02 mm.
