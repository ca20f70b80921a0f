// These tests run the real main on a simulated machine. They cover plain arches, mistakes in the
// command line and saving. Refusals, keystones and fractions each have a main_*.tests of their own.
import codec
import sha256
import server/scenarios { CommandResult, read_file, run_command }

pub fn with_tool(scene: fn()) { scenarios.run(main, autostart: false, scene) }

// Runs one command on a machine of its own. It has to succeed, and print just this.
pub fn expect_output(arguments: Str, output: Str) {
  with_tool(() => {
    expect run_command(arguments) == CommandResult { stdout: output }
  })
}

// Also checks every byte of the PDF, by its SHA-256. After a deliberate change to the pages, let
// test/assemble.py judge them, and then take the new digests from `sha256sum`.
fn expect_drawing(arguments: Str, output: Str, file_name: Str, digest: Str) {
  with_tool(() => {
    expect run_command(arguments) == CommandResult { stdout: output }
    file = read_file(file_name) else panic("it was written")
    expect codec.hex(sha256.sha256(file)) == digest
  })
}

pub const ring_options = "--depth 250 --stones 9 --mortar 10"

// By hand, the inner arc is 600 (pi / 9 - 2 asin(5 / 600)).
test "a semicircle's rise may be left out" with scenarios {
  arguments = "semicircular --span 1200 {ring_options}"
  output = """
    A semicircular arch, span 1200 mm, rise 600 mm
    9 stones, depth 250 mm, mortar 10 mm
    Radius: 600.0 mm inner, 850.0 mm outer
    Center: the middle of the span, on the springing line
    Supports: level, 5 mm below the springing line

    Stones 1 to 9, all alike (pages 2 to 37)
      inner arc 199.4 mm, chord 198.5 mm
      outer arc 286.7 mm, chord 285.3 mm
      left joint 250.0 mm
      right joint 250.0 mm

    Wrote 37 pages to arch.pdf. Print on a4 paper at 100%.

    """
  expect_output(arguments, output)
}

test "a semicircular arch's stones are all alike" with scenarios {
  arguments = "semicircular --span 1500 --depth 300 --stones 11 --mortar 8"
  output = """
    A semicircular arch, span 1500 mm, rise 750 mm
    11 stones, depth 300 mm, mortar 8 mm
    Radius: 750.0 mm inner, 1050.0 mm outer
    Center: the middle of the span, on the springing line
    Supports: level, 4 mm below the springing line

    Stones 1 to 11, all alike (pages 2 to 45)
      inner arc 206.2 mm, chord 205.6 mm
      outer arc 291.9 mm, chord 290.9 mm
      left joint 300.0 mm
      right joint 300.0 mm

    Wrote 45 pages to arch.pdf. Print on a4 paper at 100%.

    """
  digest = "eb52dee43e7013db3823b5f14e1cf2773a4af04bdabeca8be7abac3ad79bf68c"
  expect_drawing(arguments, output, "arch.pdf", digest)
}

test "an arch may be a single stone" with scenarios {
  arguments =
    "segmental --span 30 --rise 4 --depth 10 --stones 1 --mortar 0.6 --unit cm --paper tabloid"
  output = """
    A segmental arch, span 30 cm, rise 4 cm
    1 stone, depth 10 cm, mortar 0.6 cm
    Radius: 30.13 cm inner, 40.13 cm outer
    Center: 26.13 cm below the middle of the span
    Supports: 60.14 degrees from level, 0.3 cm back from the radius through the span's end

    Stone 1 (pages 2 to 3)
      inner arc 30.80 cm, chord 29.48 cm
      outer arc 41.23 cm, chord 39.44 cm
      left joint 10.00 cm
      right joint 10.00 cm

    Wrote 3 pages to arch.pdf. Print on tabloid paper at 100%.

    """
  digest = "e34cce124c9e2f813d93f597e280a272702188d7a70ba2d9b1cbed2886c47152"
  expect_drawing(arguments, output, "arch.pdf", digest)
}

test "a pointed arch with an even count has two top stones that mirror each other" with scenarios {
  arguments =
    "pointed --span 900 --rise 780 --depth 200 --stones 8 --mortar 10 --paper a1 -o door.pdf"
  output = """
    A pointed arch, span 900 mm, rise 780 mm
    8 stones, depth 200 mm, mortar 10 mm
    Radius: 901.0 mm inner, 1101.0 mm outer
    Centers: on the springing line, each 451.0 mm past the middle of the span
    Supports: level, 5 mm below the springing line

    Stones 1 to 3, all alike (pages 2 to 4)
      inner arc 225.7 mm, chord 225.1 mm
      outer arc 278.1 mm, chord 277.3 mm
      left joint 200.0 mm
      right joint 200.0 mm

    Stone 4 (page 5)
      inner arc 225.0 mm, chord 224.4 mm
      outer arc 390.1 mm, chord 388.1 mm
      left joint 200.0 mm
      right joint 225.0 mm

    Stone 5 (page 6)
      inner arc 225.0 mm, chord 224.4 mm
      outer arc 390.1 mm, chord 388.1 mm
      left joint 225.0 mm
      right joint 200.0 mm

    Stones 6 to 8, all alike (pages 7 to 9)
      inner arc 225.7 mm, chord 225.1 mm
      outer arc 278.1 mm, chord 277.3 mm
      left joint 200.0 mm
      right joint 200.0 mm

    Wrote 9 pages to door.pdf. Print on a1 paper at 100%.

    """
  digest = "9177f2bcad0eb695ebd2c6c4aa980248b1ac79a1ca278a31e28fbe5fff0815ea"
  expect_drawing(arguments, output, "door.pdf", digest)
}

test "a pointed arch with an odd count has a pointed keystone" with scenarios {
  arguments = "pointed --span 400 --rise 400 --depth 100 --stones 5 --mortar 6 --paper a2"
  output = """
    A pointed arch, span 400 mm, rise 400 mm
    5 stones, depth 100 mm, mortar 6 mm
    Radius: 500.0 mm inner, 600.0 mm outer
    Centers: on the springing line, each 300.0 mm past the middle of the span
    Supports: level, 3 mm below the springing line

    Stones 1 to 2, all alike (pages 2 to 3)
      inner arc 179.5 mm, chord 178.5 mm
      outer arc 216.6 mm, chord 215.4 mm
      left joint 100.0 mm
      right joint 100.0 mm

    Stone 3 (page 4)
      left inner arc 89.7 mm, chord 89.6 mm
      right inner arc 89.7 mm, chord 89.6 mm
      left outer arc 180.2 mm, chord 179.5 mm
      right outer arc 180.2 mm, chord 179.5 mm
      left joint 100.0 mm
      right joint 100.0 mm

    Stones 4 to 5, all alike (pages 5 to 6)
      inner arc 179.5 mm, chord 178.5 mm
      outer arc 216.6 mm, chord 215.4 mm
      left joint 100.0 mm
      right joint 100.0 mm

    Wrote 6 pages to arch.pdf. Print on a2 paper at 100%.

    """
  digest = "af6f866a2f5ba6476496fdb4077afd750d574212e5c446343513a9ca0f932dfa"
  expect_drawing(arguments, output, "arch.pdf", digest)
}

test "each stone's sheets carry its position and edge lengths" with scenarios {
  with_tool(() => {
    outcome = run_command("semicircular --span 1200 {ring_options} --paper a2 -o door.pdf")
    expect outcome.stdout.ends_with("Wrote 10 pages to door.pdf. Print on a2 paper at 100%.\n")
    file = read_file("door.pdf") else panic("it was written")
    expect file.count("(Stone 1 of 9: left springer)") == 1
    expect file.count("(Stone 5 of 9: keystone)") == 1
    expect file.count("(inner arc 199.4 mm, chord 198.5 mm)") == 9
    expect read_file("arch.pdf") is none
  })
}

test "a length that's halfway between two labels gets the same one everywhere" with scenarios {
  with_tool(() => {
    outcome = run_command("semicircular --span 36 --depth 8.0625 --stones 9 --mortar 0 --unit inch")
    expect outcome.stdout.contains("  left joint 8.063 in\n  right joint 8.063 in\n")
    file = read_file("arch.pdf") else panic("it was written")
    expect file.contains("joint 8.063 in") and not file.contains("joint 8.062 in")
  })
}

test "a span that isn't a usable length is a mistake in the command line" with scenarios {
  span = each("0", "-5", "nan", "inf", "1000001", "12mm", "0.0000001")
  with_tool(() => {
    outcome = run_command("semicircular --span {span} {ring_options}")
    expect outcome.exit_code == 2 and outcome.stderr.contains("--span")
  })
}

test "the ring's numbers are checked too" with scenarios {
  (option, value) = each(
    ("--depth", "0"),
    ("--stones", "0"),
    ("--stones", "10001"),
    ("--stones", "2.5"),
    ("--mortar", "-1"),
    ("--key-width", "0"),
    ("--key-width", "1000001"),
    ("--key-depth", "0"),
    ("--key-depth", "1000001"),
  )
  with_tool(() => {
    outcome = run_command("semicircular --span 1200 {ring_options} {option} {value}")
    expect outcome.exit_code == 2 and outcome.stderr.contains(option)
  })
}

test "a file that can't be written is reported" with scenarios {
  with_tool(() => {
    outcome = run_command("semicircular --span 1200 {ring_options} -o missing/door.pdf")
    expect outcome == CommandResult {
      exit_code: 3,
      stderr: "archstone: can't write \"missing/door.pdf\": no such file or folder\n",
    }

    expect read_file("missing/door.pdf") is none and read_file("arch.pdf") is none
  })
}
