// The command line, and all of the program's input and output.
import cli
import io
import system
import ./design { Opening, Shape }
import ./refusals
import ./units { Length, Unit }

// Draws full-size cutting templates for the stones of an arch.
data Options {
  shape: Shape,      // semicircular, segmental or pointed
  span: Length,      // the clear width of the opening
  rise: Length?,     // the height of the curve. A semicircular arch needs none
  unit: Unit = :mm,  // the unit of every length, here and on the drawings
}

Options is cli.Cli {
  shape as "SHAPE", span as "--span LENGTH", rise as "--rise LENGTH", unit as "--unit"
}

fn refuse(reason: Str) -> u8 { io.report(1, "archstone: {system.unquoted_line(reason)}") }

fn main() -> u8 {
  options = cli.read<Options>("archstone") catch e { return cli.report(e) }
  unit = options.unit
  opening = Opening.of(options.shape, options.span, options.rise, unit) catch problem {
    return refuse(refusals.wrong_shape(problem, options.shape, options.span, unit))
  }

  Console.print("span {unit.in_full(opening.span)}, rise {unit.in_full(opening.rise)}")
  0
}
