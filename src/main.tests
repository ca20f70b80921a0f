// These tests run the real main on a simulated machine. They cover plain arches, mistakes in the
// command line and saving. Refusals, keystones and fractions each have a main_*.tests of their own.
import server/scenarios { CommandResult, read_file, run_command }

pub fn with_tool(scene: fn()) { scenarios.run(main, autostart: false, scene) }

// Runs one command on a machine of its own. It has to succeed, and print just this.
pub fn expect_output(arguments: Str, output: Str) {
  with_tool(() => {
    expect run_command(arguments) == CommandResult { stdout: output }
  })
}

pub const ring_options = "--depth 250 --stones 9 --mortar 10"

// By hand, the inner arc is 600 (pi / 9 - 2 asin(5 / 600)).
test "a semicircle's rise may be left out" with scenarios {
  arguments = "semicircular --span 1200 {ring_options}"
  output = """
    A semicircular arch, span 1200 mm, rise 600 mm
    9 stones, depth 250 mm, mortar 10 mm
    Radius: 600.0 mm inner, 850.0 mm outer
    Center: the middle of the span, on the springing line
    Supports: level, 5 mm below the springing line

    Stones 1 to 9, all alike (pages 2 to 37)
      inner arc 199.4 mm, chord 198.5 mm
      outer arc 286.7 mm, chord 285.3 mm
      left joint 250.0 mm
      right joint 250.0 mm

    Wrote 37 pages to arch.pdf. Print on a4 paper at 100%.

    """
  expect_output(arguments, output)
}

test "each stone's sheets carry its position and edge lengths" with scenarios {
  with_tool(() => {
    outcome = run_command("semicircular --span 1200 {ring_options} --paper a2 -o door.pdf")
    expect outcome.stdout.ends_with("Wrote 10 pages to door.pdf. Print on a2 paper at 100%.\n")
    file = read_file("door.pdf") else panic("it was written")
    expect file.count("(Stone 1 of 9: left springer)") == 1
    expect file.count("(Stone 5 of 9: keystone)") == 1
    expect file.count("(inner arc 199.4 mm, chord 198.5 mm)") == 9
    expect read_file("arch.pdf") is none
  })
}

test "a length that's halfway between two labels gets the same one everywhere" with scenarios {
  with_tool(() => {
    outcome = run_command("semicircular --span 36 --depth 8.0625 --stones 9 --mortar 0 --unit inch")
    expect outcome.stdout.contains("  left joint 8.063 in\n  right joint 8.063 in\n")
    file = read_file("arch.pdf") else panic("it was written")
    expect file.contains("joint 8.063 in") and not file.contains("joint 8.062 in")
  })
}

test "a span that isn't a usable length is a mistake in the command line" with scenarios {
  span = each("0", "-5", "nan", "inf", "1000001", "12mm", "0.0000001")
  with_tool(() => {
    outcome = run_command("semicircular --span {span} {ring_options}")
    expect outcome.exit_code == 2 and outcome.stderr.contains("--span")
  })
}

test "the ring's numbers are checked too" with scenarios {
  (option, value) = each(
    ("--depth", "0"),
    ("--stones", "0"),
    ("--stones", "10001"),
    ("--stones", "2.5"),
    ("--mortar", "-1"),
    ("--key-width", "0"),
    ("--key-width", "1000001"),
    ("--key-depth", "0"),
    ("--key-depth", "1000001"),
  )
  with_tool(() => {
    outcome = run_command("semicircular --span 1200 {ring_options} {option} {value}")
    expect outcome.exit_code == 2 and outcome.stderr.contains(option)
  })
}

test "a file that can't be written is reported" with scenarios {
  with_tool(() => {
    outcome = run_command("semicircular --span 1200 {ring_options} -o missing/door.pdf")
    expect outcome == CommandResult {
      exit_code: 3,
      stderr: "archstone: can't write \"missing/door.pdf\": no such file or folder\n",
    }
  })
}
