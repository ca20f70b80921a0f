// Fractions, first as they're typed on the command line, and then as --fractions shows them.
import server/scenarios { CommandResult, read_file, run_command }
import ./main { expect_output, ring_options, with_tool }

test "lengths may be typed as fractions, and are still shown as decimals" with scenarios {
  arguments = "segmental --span 72-1/2 --rise 12 --depth 9-12/16 --stones 13 --mortar 3/8 --unit inch --paper a0"
  output = """
    A segmental arch, span 72.5 in, rise 12 in
    13 stones, depth 9.75 in, mortar 0.375 in
    Radius: 60.753 in inner, 70.503 in outer
    Center: 48.753 in below the middle of the span
    Supports: 53.37 degrees from level, 0.1875 in back from the radius through the span's end

    Stones 1 to 13, all alike (pages 2 to 14)
      inner arc 5.601 in, chord 5.599 in
      outer arc 6.560 in, chord 6.557 in
      left joint 9.750 in
      right joint 9.750 in

    Wrote 14 pages to arch.pdf. Print on a0 paper at 100%.

    """
  expect_output(arguments, output)
}

test "every length gives the same answer as a fraction and as a decimal" with scenarios {
  rest = "--stones 5 --paper a0 --unit {each("mm", "cm", "inch")}"
  with_tool(() => {
    fractions = "--span 36-1/32 --rise 18-1/64 --depth 8-2/4 --mortar 3/16 --key-width 6-7/8 --key-depth 10-1/2"
    decimals = "--span 36.03125 --rise 18.015625 --depth 8.5 --mortar 0.1875 --key-width 6.875 --key-depth 10.5"
    outcome = run_command("semicircular {fractions} {rest}")
    file = read_file("arch.pdf") else panic("it was written")
    expect run_command("semicircular {decimals} {rest}") == outcome
    expect read_file("arch.pdf") == file
  })
}

test "any other fraction is a mistake in the command line" with scenarios {
  option = each("--span", "--rise", "--depth", "--mortar", "--key-width", "--key-depth")
  with_tool(() => {
    for value in ["1/3", "7-9/8", "0/8", "8/8", "1/128", "1/0", "-1/2", "1000000-1/64"] {
      outcome = run_command("semicircular --span 36 {ring_options} --unit inch {option} {value}")
      expect outcome.exit_code == 2 and outcome.stdout == "" and outcome.stderr.contains(option)
    }
  })
}

test "--fractions shows a segmental arch and its keystone in sixteenths" with scenarios {
  arguments = "segmental --span 72 --rise 12 --depth 10 --stones 13 --mortar 0.375 --key-width 8 --key-depth 14 --unit inch --paper a0 --fractions"
  output = """
    A segmental arch, span 72 in, rise 12 in
    13 stones, depth 10 in, mortar 3/8 in
    Radius: 60 in inner, 70 in outer
    Center: 48 in below the middle of the span
    Supports: 53.13 degrees from level, 3/16 in back from the radius through the span's end
    Keystone: 8 in wide at the opening, from a block 10 in wide and 14-3/16 in high

    Stones 1 to 6, all alike (pages 2 to 7)
      inner arc 5-3/8 in, chord 5-3/8 in
      outer arc 6-5/16 in, chord 6-5/16 in
      left joint 10 in
      right joint 10 in

    Stone 7 (page 8)
      inner arc 8 in, chord 8 in
      top 10 in
      left joint 14-3/16 in
      right joint 14-3/16 in

    Stones 8 to 13, all alike (pages 9 to 14)
      inner arc 5-3/8 in, chord 5-3/8 in
      outer arc 6-5/16 in, chord 6-5/16 in
      left joint 10 in
      right joint 10 in

    Wrote 14 pages to arch.pdf. Print on a0 paper at 100%.

    """
  expect_output(arguments, output)
}

test "--fractions shows a pointed arch's setback in thirty-seconds" with scenarios {
  arguments = "pointed --span 36-1/2 --rise 30-1/4 --depth 8 --stones 9 --mortar 3/16 --key-width 6-1/2 --key-depth 10-3/4 --unit inch --paper a0 --fractions"
  output = """
    A pointed arch, span 36-1/2 in, rise 30-1/4 in
    9 stones, depth 8 in, mortar 3/16 in
    Radius: 34-3/16 in inner, 42-3/16 in outer
    Centers: on the springing line, each 15-15/16 in past the middle of the span
    Supports: level, 3/32 in below the springing line
    Keystone: 6-1/2 in wide at the opening, from a block 23-7/8 in wide and 12-3/4 in high

    Stones 1 to 4, all alike (pages 2 to 5)
      inner arc 8-1/8 in, chord 8-1/8 in
      outer arc 10-1/16 in, chord 10-1/16 in
      left joint 8 in
      right joint 8 in

    Stone 5 (page 6)
      left inner arc 3-13/16 in, chord 3-13/16 in
      right inner arc 3-13/16 in, chord 3-13/16 in
      top 23-13/16 in
      left joint 15-3/8 in
      right joint 15-3/8 in

    Stones 6 to 9, all alike (pages 7 to 10)
      inner arc 8-1/8 in, chord 8-1/8 in
      outer arc 10-1/16 in, chord 10-1/16 in
      left joint 8 in
      right joint 8 in

    Wrote 10 pages to arch.pdf. Print on a0 paper at 100%.

    """
  expect_output(arguments, output)
}

test "--fractions leaves a decimal that isn't in sixty-fourths, and rounds a half up"
    with scenarios {
  arguments = "semicircular --span 48.1 --depth 8-1/32 --stones 7 --mortar 0 --unit inch --paper a0 --fractions"
  output = """
    A semicircular arch, span 48.1 in, rise 24.05 in
    7 stones, depth 8-1/32 in, mortar 0 in
    Radius: 24-1/16 in inner, 32-1/16 in outer
    Center: the middle of the span, on the springing line
    Supports: level, 0 in below the springing line

    Stones 1 to 7, all alike (pages 2 to 8)
      inner arc 10-13/16 in, chord 10-11/16 in
      outer arc 14-3/8 in, chord 14-1/4 in
      left joint 8-1/16 in
      right joint 8-1/16 in

    Wrote 8 pages to arch.pdf. Print on a0 paper at 100%.

    """
  expect_output(arguments, output)
}

test "--fractions needs inches, even for an arch that would be refused" with scenarios {
  arch = "{each("semicircular", "pointed")} --span 120 --depth 25 --stones 9 --mortar 1/2"
  unit = each("", " --unit mm", " --unit cm")
  with_tool(() => {
    expect run_command("{arch}{unit} --paper a0 --fractions") == CommandResult {
      exit_code: 2,
      stderr: "archstone: --fractions needs --unit inch (see --help)\n",
    }
  })
}
