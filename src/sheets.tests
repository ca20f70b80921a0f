import ./design { Opening, Shape }
import ./pdf { Document }
import ./ring
import ./samples { KeyedSample, Sample }
import ./typed { Number }
import ./units { Exact, Length }

// The second piece of text in the heading of a stone's sheets.
fn arch_line(design: Design, template: Template) -> Text {
  var page = Page.new(), document = Document.new(Paper.a4.size())
  draw_heading(edit page, design, 1, template, :a4)
  document.add_page(page)
  file = document.finish()
  file.split_text(" Tm (").list()[2].cut(')').0
}

// The arch that the mason would get by typing in what a heading says.
fn read_back(line: Str, notation: Notation) -> Design? {
  var lengths = Map<Text, Exact>()
  parts = line.split_text(", ").list()
  for part in parts {
    (name, number) = part.trim_suffix(" {notation.unit.symbol}").cut_last(' ')
    if Number.read(try number) is some(length) { lengths[name] = length.value }
  }

  (unit, shape) = (notation.unit, try Shape.from_name(try parts[0].strip_suffix(" arch")))
  rise: Length? = if shape == :semicircular { none } else { try lengths.get("rise") }
  Design {
    opening: Opening.of(shape, try lengths.get("span"), rise, unit) catch _ { return none },
    depth: unit.to_millimeters(try lengths.get("depth")),
    stone_count: try parts[3].cut(' ').0.to_int(),
    mortar: unit.to_millimeters(try lengths.get("mortar")),
    notation,
    key_width: lengths.get("key width").map(length => unit.to_millimeters(length)),
    key_depth: lengths.get("key depth").map(length => unit.to_millimeters(length)),
  }
}

test "a sheet's heading is enough to draw the same arch again" (plain: Sample, keyed: KeyedSample) {
  for design in [plain.design(), keyed.design()] {
    stones = ring.cut_stones(design) catch _ { continue }
    line = arch_line(design, Template.of(stones[0], :a4))
    expect read_back(line, design.notation) == design
  }
}
