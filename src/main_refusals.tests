// The command's refusals, in the order that NOTES.md gives them.
import server/scenarios { CommandResult, read_file, run_command, write_file }
import ./main { ring_options, with_tool }

// This goes inside `with_tool`, so that a test can go on to try what the refusal suggests.
fn expect_refusal(arguments: Str, reason: Str) {
  write_file("arch.pdf", "an earlier drawing")
  expect run_command(arguments) == CommandResult { exit_code: 1, stderr: "archstone: {reason}\n" }
  expect read_file("arch.pdf") == "an earlier drawing"
}

const in_fractions = "--unit inch --paper a0 --fractions"
const too_small = "even with no mortar, a stone would have an edge under 0.1 mm. Use fewer stones, or check the lengths and their --unit"

test "a rise that can't make the shape is refused" with scenarios {
  with_tool(() => {
    expect_refusal(
      "semicircular --span 1200 --rise 500 {ring_options}",
      "a semicircular arch's rise is exactly half its span (600 mm). A lower arch is segmental, and a higher one is pointed",
    )
    expect_refusal(
      "segmental --span 1200 --rise 600 {ring_options}",
      "a segmental arch's rise has to be less than half its span (600 mm)",
    )
    expect_refusal(
      "pointed --span 37 --rise 18.5 --unit inch {ring_options}",
      "a pointed arch's rise has to be more than half its span (18.5 in)",
    )
    expect_refusal(
      "pointed --span 1200 --rise 600 {ring_options}",
      "a pointed arch's rise has to be more than half its span (600 mm)",
    )
    expect_refusal("segmental --span 1200 {ring_options}", "a segmental arch needs a --rise")
    expect_refusal("pointed --span 1200 {ring_options}", "a pointed arch needs a --rise")
  })
}

test "a refusal shows half the span as a fraction" with scenarios {
  with_tool(
    () => expect_refusal(
      "semicircular --span 36-1/8 --rise 18 --depth 8 --stones 9 --mortar 1/4 {in_fractions}",
      "a semicircular arch's rise is exactly half its span (18-1/16 in). A lower arch is segmental, and a higher one is pointed",
    )
  )
}

test "the shape is refused before the keystone" with scenarios {
  with_tool(
    () => expect_refusal(
      "pointed --span 1200 --depth 250 --stones 10 --mortar 10 --key-width 260",
      "a pointed arch needs a --rise",
    )
  )
}

test "a keystone needs an odd count, whatever else is wrong with it" with scenarios {
  stones = each(1, 2, 10)
  keystone = each("--key-width 260", "--key-width 5000", "--key-depth 350", "--key-depth 0.01")
  mortar = each(10, 5000)
  with_tool(
    () => expect_refusal(
      "semicircular --span 1200 --depth 250 --stones {stones} --mortar {mortar} {keystone}",
      "a keystone needs an odd number of stones, 3 or more",
    )
  )
}

test "mortar that would swallow a stone is refused, with the thickest that wouldn't"
    with scenarios {
  with_tool(() => {
    small = "semicircular --span 200 --depth 50 --stones 3"
    expect_refusal(
      "{small} --mortar 100",
      "100 mm of mortar would swallow stone 1, leaving no inner edge to cut. With this many stones, the mortar can be at most 99.9 mm",
    )
    expect run_command("{small} --mortar 99.9").exit_code == 0
  })
}

// By hand, the limit is 8 sin(pi / 6 - asin(0.05 / 101.6)), which is 3.9966 in.
test "a refusal gives its thicknesses in the mason's unit" with scenarios {
  with_tool(() => {
    small = "semicircular --span 8 --depth 2 --stones 3 --unit inch"
    expect_refusal(
      "{small} --mortar 3.997",
      "3.997 in of mortar would swallow stone 1, leaving no inner edge to cut. With this many stones, the mortar can be at most 3.996 in",
    )
    expect run_command("{small} --mortar 3.996").exit_code == 0
  })
}

test "stones that are too small aren't blamed on the mortar" with scenarios {
  arguments = each("--depth 50 --stones 10000", "--depth 0.09 --stones 3")
  with_tool(() => expect_refusal("semicircular --span 200 --mortar 1 {arguments}", too_small))
}

test "if no width works, the arch is refused as with neither option" with scenarios {
  width = each("", " --key-width 40", " --key-width 0.01", " --key-width 300")
  keystone = width + each("", " --key-depth 1", " --key-depth 150")
  with_tool(() => {
    expect_refusal(
      "semicircular --span 300 --depth 100 --stones 21 --mortar 30 --paper a0{keystone}",
      "30 mm of mortar would swallow stone 1, leaving no inner edge to cut. With this many stones, the mortar can be at most 22.3 mm",
    )
    expect_refusal(
      "semicircular --span 300 --depth 0.09 --stones 21 --mortar 1{keystone}",
      too_small,
    )
  })
}

test "a keystone that would swallow the others is refused, with the widest that wouldn't"
    with scenarios {
  width = each("1126.2", "1200", "1000000", "1200 --key-depth 0.01")
  with_tool(() => {
    arch = "segmental --span 1200 --rise 200 {ring_options} --paper a0"
    expect_refusal(
      "{arch} --key-width {width}",
      "the keystone would swallow the other stones. It can be at most 1126.1 mm wide",
    )
    expect run_command("{arch} --key-width 1126.1").exit_code == 0
  })
}

// A pointed keystone needs 0.1 mm on each side of its point, and here that takes a width of 0.1765.
test "a keystone that's too narrow isn't blamed on the mortar" with scenarios {
  (opening, too_narrow, enough) = each(
    ("semicircular --span 1200", "0.099", "0.1"),
    ("pointed --span 1200 --rise 1000", "0.176", "0.177"),
  )
  with_tool(() => {
    expect_refusal("{opening} {ring_options} --key-width {too_narrow}", too_small)
    expect run_command("{opening} {ring_options} --key-width {enough}").exit_code == 0
  })
}

test "a keystone that's too shallow is refused, with the least depth that isn't" with scenarios {
  with_tool(
    () => expect_refusal(
      "semicircular --span 60 --depth 15 --stones 3 --mortar 1 --key-width 20 --key-depth 12.3 --unit cm --paper a0",
      "the keystone has to be at least 12.35 cm deep",
    )
  )
}

// These joints lean so far that their outer ends are below the crown.
test "a keystone is at least 0.1 mm deep, however long its joints are" with scenarios {
  (unit, too_shallow, least, symbol) = each(
    ("mm", "0.099999", "0.1", "mm"),
    ("cm", "0.009999", "0.01", "cm"),
    ("inch", "0.003937", "0.004", "in"),
  )
  with_tool(() => {
    arch = "semicircular --span 40 --depth 1 --stones 3 --mortar 0 --unit {unit}"
    expect_refusal(
      "{arch} --key-depth {too_shallow}",
      "the keystone has to be at least {least} {symbol} deep",
    )
    expect run_command("{arch} --key-depth {least}").exit_code == 0
  })
}

// The limits are 3.9966, 7.9999 and 1.1962 in, and the nearest sixteenth to each would be refused.
test "a refusal suggests a sixteenth that works" with scenarios {
  (option, wrong, right, reason) = each(
    (
      "--mortar",
      "4-1/64",
      "3-15/16",
      "4-1/64 in of mortar would swallow stone 1, leaving no inner edge to cut. With this many stones, the mortar can be at most 3-15/16 in",
    ),
    (
      "--mortar 0 --key-width",
      "8",
      "7-15/16",
      "the keystone would swallow the other stones. It can be at most 7-15/16 in wide",
    ),
    ("--mortar 0 --key-depth", "1-3/16", "1-1/4", "the keystone has to be at least 1-1/4 in deep"),
  )
  with_tool(() => {
    arch = "semicircular --span 8 --depth 2 --stones 3 {in_fractions}"
    expect_refusal("{arch} {option} {wrong}", reason)
    expect run_command("{arch} {option} {right}").exit_code == 0
  })
}

test "an arch that would take too much paper is refused" with scenarios {
  (depth, sheets) = each((250, "106,200"), (2500, "1,094,931"))
  with_tool(
    () => expect_refusal(
      "semicircular --span 12000 --depth {depth} --stones 9 --mortar 10 --unit inch",
      "the templates would take {sheets} sheets, and the limit is 50,000. Check the lengths and their --unit, or choose a larger --paper",
    )
  )
}

test "a flat top that's too wide to count its sheets is refused" with scenarios {
  with_tool(
    () => expect_refusal(
      "pointed --span 0.000001 --rise 1000000 --depth 1 --stones 3 --mortar 0 --key-depth 1000000",
      "the templates would take billions of sheets, and the limit is 50,000. Check the lengths and their --unit, or choose a larger --paper",
    )
  )
}
