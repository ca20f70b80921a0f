# Reviews

## 2027-01-06, at 428be78
One small bug, in labeling. I found no wrong outline, length or refusal, no crash and no lost file.

### Bug: a keystone can lose lengths that it has room for
    archstone semicircular --span 480 --depth 80 --stones 5 --mortar 8 --key-width 360 --key-depth 28

- **Right answer:** all of stone 3's lengths are inside its outline. NOTES.md only leaves out a label that
  doesn't fit, on a stone with an edge under about 45 mm or a flat top under about 20 mm deep. This one's
  shortest edge is 168 mm, and it's 28 mm deep. Everything fits on the same stone with `--paper a2`, and
  on A4 with a `--key-depth` of 20, 22, 25 or 30.
- **What it did:** on A4 and A3, the outline holds just the position and the two joints. `top 616.3 mm`,
  `inner arc 407.1 mm` and `chord 360.0 mm` are missing, so the cut-out template doesn't have them. The
  outline is right, and the headings and the cutting list have all the lengths.
- It's rare: about ten of 13,000 random arches had it, all with flat tops 23 to 29 mm deep.

### For the owner to decide
None of these breaks a rule as it's written, but each could cost a mason something.

1. **Should a keystone that's paper-thin at the crown be refused, or warned of?**
   `semicircular --span 1200 --depth 150 --stones 3 --mortar 10 --key-width 900 --key-depth 0.01` says
   "at least 0.1 mm deep". With 0.1 it draws a keystone that's 1368.7 mm wide and 0.1 mm thick in the
   middle, with no position inside its outline. Less starkly,
   `pointed --span 1200 --rise 1000 --depth 250 --stones 5 --mortar 10` allows a `--key-depth` of 55.8.
2. **Should the block be rounded up?** It goes to the nearest sixteenth, as the ticket says, so it can be
   up to 1/32 in too small. `semicircular --span 36 --depth 8 --stones 9 --mortar 3/8 --key-width 7
   --unit inch --fractions` gives a block of 10-1/4 by 8-5/16 in for a stone of 10.275 by 8.344 in.
3. **Should page 1 say how to finish a pointed arch's upright joint?** With an even count, the rise is
   only reached inside the mortar, which has to be raked up to the point. If it's struck level with the
   stones' corners, `pointed --span 1200 --rise 1000 --depth 250 --stones 10 --mortar 10` is 2.7 mm low,
   and `pointed --span 300 --rise 900 --depth 150 --stones 20 --mortar 25` is 37 mm low.
4. **Should these refusals give advice that works?**
   - `semicircular --span 300 --depth 100 --stones 21 --mortar 30 --key-width 40` suggests 22.3 mm of
     mortar. With that, it says that the keystone can be at most 0.5 mm wide.
   - `semicircular --span 12 --depth 4 --stones 21 --mortar 0.892 --key-width 2 --unit inch --fractions`
     suggests a width of `0 in`, which can't be typed in. (The owner has already settled this one.)
   - `semicircular --span 1200 --depth 250 --stones 9 --mortar 10 --key-width 0.05` says to use fewer
     stones, and doesn't mention the keystone.

### What I tried
- About 97,000 random arches, of everyday and of extreme proportions, in every unit and in fractions,
  against a 60-digit model of my own. I compared whether each was drawn, its edges, radius, centers,
  slope and block. Every suggested mortar, width and depth, other than a width of 0, worked when typed
  in, and was the best to a label's last place. (The mortar was retried with a plain keystone, and the
  width without a depth.)
- About 13,000 random PDFs, on every paper, taped and laid by test/assemble.py's functions. Apart from the
  bug and the small stones that NOTES.md excuses, about 50 were a few thousandths of a millimeter over
  that script's 0.02 mm, or just over its limit on a joint's direction. Nobody could cut that finely.
- Some 40 odd ways to type a length, such as signs, spaces, `1e-1`, `½` and a whole number that overflows.
- Saving through a link, to a folder, to a pipe, past a limit on file size, and six times at once. The
  earlier PDF survived the failed write. `-o /dev/stdout 2>&1` puts the listing after the PDF, as asked.
- The largest arches: 49,052 pages take 2 seconds and 1 GB of memory.
- **Not tried:** opening the PDF in a real reader, or printing it. There's no reader on this machine.

## 2027-01-06, a second review, at be34a43
Two small bugs, neither of which affects a stone. I found no crash and no lost file. The code hasn't
changed since the review above, so I looked elsewhere, and didn't compare it with a model again.

### Bug: a piped run exits with 0 when its cutting list is lost
    archstone semicircular --span 1200 --depth 250 --stones 9 --mortar 10 -o /dev/stdout > x.pdf 2> /dev/full

- **Right answer:** exit code 101. README.md says that the list goes to standard error here, and that "if
  the PDF is saved but the cutting list can't be printed, it exits with 101". It does so for the same arch
  with no `-o` and `> /dev/full`, which stands for a full disk.
- **What it did:** it exited with 0, as it also does with `2>&-`. The PDF is whole, and page 1 has the list.

### Bug: page 1 can leave the largest stone without its number
    archstone pointed --span 1800 --rise 1800 --depth 215 --stones 9 --mortar 10 --key-width 800 --key-depth 40

- **Right answer:** all nine stones are numbered. NOTES.md only excuses "a stone that's drawn too small for
  its number". This keystone is drawn 132 by 30 mm, and each half is larger than any of the other stones.
- **What it did:** page 1 has 1 to 4 and 6 to 9, and no 5. The 5 is there on A3, or with a `--key-depth`
  of 45. The keystone's own template has all its labels.
- About 120 of 10,800 random arches, many of odd proportions, lacked a number on a large stone. Those that
  I looked at were all wide, pointed keystones with flat tops, from 5 to 105 mm deep.

### For the owner to decide
1. **Should a sheet's heading give the keystone's width?** It has the arch's other dimensions, but not
   this one, which changes every stone. Run `segmental --span 72 --rise 12 --depth 10 --stones 13
   --mortar 3/8 --unit inch --fractions --paper letter` with a `--key-width` of 7-3/4, and then of 8-1/8.
   Stone 1's sheet reads the same in both, word for word. Cutting the 12 side stones from the wrong
   printout puts the ring out by 3/8 in, which is a whole joint.
2. **Should `--fractions` say to cut by the outline, and not by the lengths?** Stones that are alike all
   round the same way. `segmental --span 72-1/2 --rise 12 --depth 9-3/4 --stones 13 --mortar 3/8
   --unit inch --fractions` lists an inner arc of 5.601 in as 5-5/8 in, as the ticket asks. Thirteen stones
   that are cut to that length make the ring 5/16 in too long.

### What I tried
- The labels of about 10,800 PDFs, including small arches and stones as thin as bricks or tiles. No label
  overlapped another or was upside down, and none crossed the outline of a springer or a top stone. A
  template only lacked its position where an edge was under 4.3 mm.
- About 4,600 points at which the answer changes, from a drawing to a refusal or from one refusal to
  another, each found to a millionth by varying one length. None of those 123,000 runs crashed, took over
  10 seconds, or printed a negative length or NaN.
- The limit on sheets: exactly 50,000 are drawn, and 50,001 are refused.
- Eleven pages, turned into pictures by a script of my own and looked at. All could be read, though in
  README.md's first example two of the diamonds run into the stone's title.
- Some 60 odd command lines, such as odd counts, missing values and file names that aren't UTF-8. If an
  option is given twice, the last one counts.
- Sending the PDF to a socket, to a pipe that stalls for a minute, to one that doesn't block, and to the end
  of a file. It arrived whole each time. `-o >(cat > x.pdf)` is refused, with exit code 3.
- Four signals, including Ctrl-C and a kill, during a large save. The earlier PDF survived. Each left a
  hidden partial file beside it, which the next run removed.
- **Still not tried:** a real PDF reader, or a printer.
