// What the command says of a custom keystone: its edges, its block and the sheets' headings.
import server/scenarios { read_file, run_command }
import ./main { expect_output, with_tool }

test "a keystone with a width of its own is listed with its block" with scenarios {
  arguments = "segmental --span 72 --rise 12 --depth 10 --stones 13 --mortar 0.375 --key-width 8 --unit inch --paper a0"
  output = """
    A segmental arch, span 72 in, rise 12 in
    13 stones, depth 10 in, mortar 0.375 in
    Radius: 60.000 in inner, 70.000 in outer
    Center: 48.000 in below the middle of the span
    Supports: 53.13 degrees from level, 0.1875 in back from the radius through the span's end
    Keystone: 8.000 in wide at the opening, from a block 9.396 in wide and 10.134 in high

    Stones 1 to 6, all alike (pages 2 to 7)
      inner arc 5.362 in, chord 5.360 in
      outer arc 6.318 in, chord 6.316 in
      left joint 10.000 in
      right joint 10.000 in

    Stone 7 (page 8)
      inner arc 8.006 in, chord 8.000 in
      outer arc 9.403 in, chord 9.396 in
      left joint 10.000 in
      right joint 10.000 in

    Stones 8 to 13, all alike (pages 9 to 14)
      inner arc 5.362 in, chord 5.360 in
      outer arc 6.318 in, chord 6.316 in
      left joint 10.000 in
      right joint 10.000 in

    Wrote 14 pages to arch.pdf. Print on a0 paper at 100%.

    """
  expect_output(arguments, output)
}

test "a wide keystone with a flat top" with scenarios {
  arguments = "semicircular --span 1200 --depth 250 --stones 9 --mortar 10 --key-width 260 --key-depth 350 --paper a0"
  output = """
    A semicircular arch, span 1200 mm, rise 600 mm
    9 stones, depth 250 mm, mortar 10 mm
    Radius: 600.0 mm inner, 850.0 mm outer
    Center: the middle of the span, on the springing line
    Supports: level, 5 mm below the springing line
    Keystone: 260.0 mm wide at the opening, from a block 428.1 mm wide and 364.3 mm high

    Stones 1 to 4, all alike (pages 2 to 5)
      inner arc 191.6 mm, chord 190.8 mm
      outer arc 275.6 mm, chord 274.4 mm
      left joint 250.0 mm
      right joint 250.0 mm

    Stone 5 (page 6)
      inner arc 262.1 mm, chord 260.0 mm
      top 428.1 mm
      left joint 373.8 mm
      right joint 373.8 mm

    Stones 6 to 9, all alike (pages 7 to 10)
      inner arc 191.6 mm, chord 190.8 mm
      outer arc 275.6 mm, chord 274.4 mm
      left joint 250.0 mm
      right joint 250.0 mm

    Wrote 10 pages to arch.pdf. Print on a0 paper at 100%.

    """
  expect_output(arguments, output)
}

test "a pointed keystone with a flat top, which is shallower than the ring" with scenarios {
  arguments =
    "pointed --span 1200 --rise 1000 --depth 250 --stones 9 --mortar 10 --key-depth 200 --paper a0"
  output = """
    A pointed arch, span 1200 mm, rise 1000 mm
    9 stones, depth 250 mm, mortar 10 mm
    Radius: 1133.3 mm inner, 1383.3 mm outer
    Centers: on the springing line, each 533.3 mm past the middle of the span
    Supports: level, 5 mm below the springing line
    Keystone: 223.7 mm wide at the opening, from a block 598.8 mm wide and 268.3 mm high

    Stones 1 to 4, all alike (pages 2 to 5)
      inner arc 262.2 mm, chord 261.6 mm
      outer arc 322.3 mm, chord 321.5 mm
      left joint 250.0 mm
      right joint 250.0 mm

    Stone 5 (page 6)
      left inner arc 131.1 mm, chord 131.0 mm
      right inner arc 131.1 mm, chord 131.0 mm
      top 598.7 mm
      left joint 327.3 mm
      right joint 327.3 mm

    Stones 6 to 9, all alike (pages 7 to 10)
      inner arc 262.2 mm, chord 261.6 mm
      outer arc 322.3 mm, chord 321.5 mm
      left joint 250.0 mm
      right joint 250.0 mm

    Wrote 10 pages to arch.pdf. Print on a0 paper at 100%.

    """
  expect_output(arguments, output)
}

test "a keystone that's just deep enough" with scenarios {
  arguments = "semicircular --span 60 --depth 15 --stones 3 --mortar 1 --key-width 20 --key-depth 12.35 --unit cm --paper a0"
  output = """
    A semicircular arch, span 60 cm, rise 30 cm
    3 stones, depth 15 cm, mortar 1 cm
    Radius: 30.00 cm inner, 45.00 cm outer
    Center: the middle of the span, on the springing line
    Supports: level, 0.5 cm below the springing line
    Keystone: 20.00 cm wide at the opening, from a block 30.48 cm wide and 14.07 cm high

    Stone 1 (page 2)
      inner arc 35.43 cm, chord 33.41 cm
      outer arc 53.64 cm, chord 50.52 cm
      left joint 15.00 cm
      right joint 15.00 cm

    Stone 2 (page 3)
      inner arc 20.39 cm, chord 20.00 cm
      top 30.48 cm
      left joint 15.01 cm
      right joint 15.01 cm

    Stone 3 (page 4)
      inner arc 35.43 cm, chord 33.41 cm
      outer arc 53.64 cm, chord 50.52 cm
      left joint 15.00 cm
      right joint 15.00 cm

    Wrote 4 pages to arch.pdf. Print on a0 paper at 100%.

    """
  expect_output(arguments, output)
}

test "a block is rounded up to a sixteenth, though the chord across it isn't" with scenarios {
  arguments = "semicircular --span 36 --depth 8 --stones 9 --mortar 3/8 --key-width 7 --unit inch --fractions --paper a0"
  output = """
    A semicircular arch, span 36 in, rise 18 in
    9 stones, depth 8 in, mortar 3/8 in
    Radius: 18 in inner, 26 in outer
    Center: the middle of the span, on the springing line
    Supports: level, 3/16 in below the springing line
    Keystone: 7 in wide at the opening, from a block 10-5/16 in wide and 8-3/8 in high

    Stones 1 to 4, all alike (pages 2 to 5)
      inner arc 5-3/4 in, chord 5-3/4 in
      outer arc 8-1/2 in, chord 8-7/16 in
      left joint 8 in
      right joint 8 in

    Stone 5 (page 6)
      inner arc 7-1/16 in, chord 7 in
      outer arc 10-5/16 in, chord 10-1/4 in
      left joint 8 in
      right joint 8 in

    Stones 6 to 9, all alike (pages 7 to 10)
      inner arc 5-3/4 in, chord 5-3/4 in
      outer arc 8-1/2 in, chord 8-7/16 in
      left joint 8 in
      right joint 8 in

    Wrote 10 pages to arch.pdf. Print on a0 paper at 100%.

    """
  expect_output(arguments, output)
}

test "a block is rounded up in every unit, unless it's on a mark, and the top edge isn't"
    with scenarios {
  (arguments, block, top) = each(
    (
      "semicircular --span 36 --depth 8 --stones 9 --mortar 3/8 --key-width 7 --unit inch",
      "10.275 in wide and 8.344 in high",
      "outer arc 10.343 in, chord 10.275 in",
    ),
    (
      "semicircular --span 50 --depth 12-1/2 --stones 7 --mortar 0 --key-width 14 --unit inch --fractions",
      "21 in wide and 13-1/2 in high",
      "outer arc 21-5/16 in, chord 21 in",
    ),
    (
      "semicircular --span 500 --depth 100 --stones 5 --mortar 0 --key-width 300 --key-depth 150",
      "600.0 mm wide and 200.0 mm high",
      "top 600.0 mm",
    ),
    (
      "pointed --span 90 --rise 80 --depth 20 --stones 7 --mortar 0.8 --key-depth 24 --unit cm",
      "74.26 cm wide and 31.70 cm high",
      "top 74.25 cm",
    ),
    (
      "semicircular --span 480 --depth 80 --stones 5 --mortar 8 --key-width 360 --key-depth 28",
      "616.3 mm wide and 109.3 mm high",
      "top 616.3 mm",
    ),
    (
      "segmental --span 72 --rise 12 --depth 10 --stones 13 --mortar 3/8 --key-width 7-3/4 --unit inch --fractions",
      "9-1/8 in wide and 10-3/16 in high",
      "outer arc 9-1/8 in, chord 9-1/8 in",
    ),
  )
  with_tool(() => {
    outcome = run_command("{arguments} --paper a0")
    expect outcome.exit_code == 0
    expect outcome.stdout.contains(", from a block {block}\n")
    expect outcome.stdout.contains("\n  {top}\n")
  })
}

test "side stones that read alike have the keystone's width in their heading" with scenarios {
  width = each("7-3/4", "8-1/8")
  with_tool(() => {
    arch = "segmental --span 72 --rise 12 --depth 10 --stones 13 --mortar 3/8 --unit inch --paper a0 --fractions"
    expect run_command("{arch} --key-width {width}").exit_code == 0
    file = read_file("arch.pdf") else panic("it was written")
    expect file.count(", mortar 3/8 in, key width {width} in)") == 13
  })
}
