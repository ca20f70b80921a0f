// The command line, and all of the program's input and output.
import cli
import io
import system
import unix { Stderr }
import ./booklet { Booklet }
import ./design { Design, Opening, Shape, StoneCount }
import ./paper { Paper }
import ./refusals
import ./ring
import ./typed { TypedLength, TypedThickness }
import ./units { Notation, Unit }

// Draws full-size cutting templates for the stones of an arch.
// A LENGTH may be a decimal, or a fraction such as 3/8 or 72-1/2.
data Options {
  shape: Shape,             // semicircular, segmental or pointed
  span: TypedLength,        // the clear width of the opening
  rise: TypedLength?,       // the height of the curve. A semicircular arch needs none
  depth: TypedLength,       // the depth of the stone ring, from its inner curve to its outer one
  stones: StoneCount,       // how many stones make the ring
  mortar: TypedThickness,   // the thickness of each joint, which may be 0
  key_width: TypedLength?,  // the keystone's width between its lowest corners, with the mortar off
  // gives the keystone a flat top, this far above the crown of the opening
  key_depth: TypedLength?,
  unit: Unit = :mm,    // the unit of every length, here and on the drawings
  fractions: Bool,     // show lengths in sixteenths and not as decimals. It needs --unit inch
  paper: Paper = :a4,  // the size of the sheets
  out: cli.File?,      // the PDF to write (arch.pdf by default)
} where not fractions or unit == :inch, "--fractions needs --unit inch"

Options is cli.Cli {
  shape as "SHAPE",
  span as "--span LENGTH",
  rise as "--rise LENGTH",
  depth as "--depth LENGTH",
  mortar as "--mortar LENGTH",
  key_width as "--key-width LENGTH",
  key_depth as "--key-depth LENGTH",
  unit as "--unit",
  paper as "--paper",
  out as "-o --out"
}

fn Options.notation(self) -> Notation {
  if @fractions { Notation.fractions } else { Notation.decimals(@unit) }
}

// Fails if the span and rise can't make the shape.
fn Options.design(self) -> Design {
  Design {
    opening: Opening.of(@shape, @span.value, @rise?.value, @unit),
    depth: @unit.to_millimeters(@depth.value),
    stone_count: @stones,
    mortar: @unit.to_millimeters(@mortar.value),
    notation: @notation(),
    key_width: @key_width.map(width => @unit.to_millimeters(width.value)),
    key_depth: @key_depth.map(depth => @unit.to_millimeters(depth.value)),
  }
}

fn Options.path(self) -> Path {
  if @out is some(file) { file.path() } else { "arch.pdf" }
}

// Whether this is the arch on the command line.
spec fn is_asked_for(design: Design, options: Options) -> Bool {
  unit = options.unit
  (Opening.of(options.shape, options.span.value, options.rise?.value, unit) returns opening)
    and identical(design.opening, opening)
    and identical(design.depth, unit.to_millimeters(options.depth.value))
    and identical(design.mortar, unit.to_millimeters(options.mortar.value))
    and design.stone_count == options.stones
    and design.notation.unit == unit
    and (design.notation == :fractions) == options.fractions
    and is_converted(design.key_width, options.key_width, unit)
    and is_converted(design.key_depth, options.key_depth, unit)
}

spec fn is_converted(millimeters: F64?, given: TypedLength?, unit: Unit) -> Bool {
  match given {
    some(length) =>
      millimeters is some(found) and identical(found, unit.to_millimeters(length.value))
    none => millimeters is none
  }
}

fn main() -> u8 {
  // What's saved is the PDF of the stones of the arch that was asked for, on the paper asked for.
  claim before io.save(_, contents, _) {
    any cli.read<Options>(_, _, _, _, _) returned options {
      any Booklet.pdf(booklet) returned file {
        contents == file.bytes
          and is_asked_for(booklet.design, options)
          and booklet.paper == options.paper
          and any ring.cut_stones(design) returned stones {
            identical(design, booklet.design) and identical(stones, booklet.stones)
          }
      }
    }
  }

  // Nothing is written for an arch that's refused, and success means that the PDF was saved.
  claim before io.save(_, _, _) {
    (Opening.of returned _) and (ring.cut_stones returned _) and (Booklet.of returned _)
  }

  claim never uses files except [io.save, io.is_same_file]
  claim if refuse called { result == 1 and io.save never called }
  claim if result == 0 {
    after cli.read(_, _, _, _, _) returned _ { io.save returned _ }
  }

  // Success also means that the cutting list was printed. If what Console.print was given is lost,
  // the runtime changes the exit code. Nothing does that for standard error.
  claim if result == 0 {
    after io.save(_, _, _) returned _ {
      any Booklet.cutting_list(_) returned lines {
        (any Console.print(text) returned _ { text.starts_with(lines.join("\n")) })
          or any Stderr.write(bytes) returned :done { bytes.starts_with(lines.join("\n")) }
      }
    }
  }

  // An arch only goes unsaved for its shape, its keystone, a lost stone or the limit on sheets.
  claim after cli.read(_, _, _, _, _) returned _ {
    (io.save called) or (Opening.of failed _) or (ring.cut_stones failed _) or (Booklet.of failed _)
  }

  // However such a refusal is worded, it exits with 1.
  claim cli.read called
  claim after cli.read(_, _, _, _, _) returned _ { (io.save called) or result == 1 }

  // Nothing is printed into the PDF: a run only does both if they go to different places.
  claim (io.save never called)
    or (Console.print never called)
    or any io.save(path, _, _) returned _ {
      io.is_same_file(path, standard_output()) returned false
    }

  claim never uses Stdout except [cli.read, cli.report, Console.print]

  options = cli.read<Options>("archstone") catch e { return cli.report(e) }
  booklet = booklet_for(options) catch refusal { return refuse(refusal.reason) }

  // The cutting list would spoil a PDF on standard output. If there's no telling, it keeps clear.
  path = options.path()
  may_share_output = io.is_same_file(path, standard_output()) catch _ { true }
  io.save(path, booklet.pdf()) catch e { return io.report(3, "archstone: can't write {e}") }

  print_cutting_list(booklet, options, may_share_output)
}

data Refusal { reason: Text }

fn booklet_for(options: Options) -> Booklet {
  design = options.design() catch problem {
    reason = refusals.wrong_shape(problem, options.shape, options.span.value, options.notation())
    fail Refusal { reason }
  }

  stones = ring.cut_stones(design) catch problem {
    fail Refusal { reason: refusals.cannot_cut(problem, design) }
  }

  Booklet.of(design, stones, options.paper) catch excess {
    fail Refusal { reason: refusals.too_many_sheets(excess) }
  }
}

fn refuse(reason: Str) -> u8 { io.report(1, "archstone: {system.unquoted_line(reason)}") }

fn standard_output() -> Path { "/dev/stdout" }

// Prints the list, and then a line about the PDF that was saved. Returns the exit code.
fn print_cutting_list(booklet: Booklet, options: Options, to_standard_error: Bool) -> u8 {
  cutting_list = booklet.cutting_list().join("\n")
  pages = booklet.page_count().with_noun("page", "pages")
  name = options.out?.text() else "arch.pdf"
  receipt = "Wrote {pages} to {name}. Print on {options.paper.name} paper at 100%."
  if not to_standard_error {
    Console.print("{cutting_list}\n\n{receipt}")
    return 0
  }

  // Like any message on standard error, this escapes odd characters in the file's name. The codes
  // are those that the runtime exits with when standard output is lost.
  match Stderr.write("{cutting_list}\n\n{system.unquoted_line(receipt)}\n") {
    :done => 0
    :failed(:closed) => 141
    :failed(_) => 101
  }
}
