// These tests run the real main on a simulated machine.
import server/scenarios { CommandResult, run_command }

fn with_tool(scene: fn()) { scenarios.run(main, autostart: false, scene) }

fn expect_refusal(arguments: Str, reason: Str) {
  expect run_command(arguments) == CommandResult { exit_code: 1, stderr: "archstone: {reason}\n" }
}

test "a semicircle's rise may be left out" with scenarios {
  with_tool(() => {
    expect run_command("semicircular --span 1201")
      == CommandResult { stdout: "span 1201 mm, rise 600.5 mm\n" }
  })
}

test "a rise that can't make the shape is refused" with scenarios {
  with_tool(() => {
    expect_refusal(
      "semicircular --span 1200 --rise 500",
      "a semicircular arch's rise is exactly half its span (600 mm). A lower arch is segmental, and a higher one is pointed",
    )
    expect_refusal(
      "segmental --span 1200 --rise 600",
      "a segmental arch's rise has to be less than half its span (600 mm)",
    )
    expect_refusal(
      "pointed --span 37 --rise 18.5 --unit inch",
      "a pointed arch's rise has to be more than half its span (18.5 in)",
    )
    expect_refusal("pointed --span 1200", "a pointed arch needs a --rise")
  })
}

test "a span that isn't a usable length is a mistake in the command line" with scenarios {
  span = each("0", "-5", "nan", "inf", "1000001", "12mm", "0.0000001")
  with_tool(() => {
    outcome = run_command("semicircular --span {span}")
    expect outcome.exit_code == 2 and outcome.stderr.contains("--span")
  })
}
