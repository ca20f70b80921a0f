import ./design { Opening, Shape }
import ./ring { Ring }
import ./samples { KeyedSample, Sample, arch }
import ./units { Exact, Length, Notation }

test "the cutting list sends the mason to the right pages" {
  design = arch(:pointed, 1200, 1000, 250, 9, 10)
  booklet = Booklet.of(design, ring.cut_stones(design), :a4)
  expect booklet.cutting_list().filter(line => line.starts_with("Stone")) == [
    "Stones 1 to 4, all alike (pages 2 to 17)",
    "Stone 5 (pages 18 to 23)",
    "Stones 6 to 9, all alike (pages 24 to 39)",
  ]

  file = booklet.pdf()
  pages = file.split_text("endstream").list()
  expect file.count("/Type /Page ") == 39 and booklet.page_count() == 39
  for position in 1..=9 { expect pages[0].contains("({position})") }
  for (page, position) in [(2, 1), (17, 4), (18, 5), (23, 5), (24, 6), (39, 9)] {
    expect pages[page - 1].contains("(Stone {position} of 9: ")
  }
}

test "page 1 numbers a wide keystone that's shallow at the crown" {
  design = Design { ..arch(:pointed, 1800, 1800, 215, 9, 10), key_width: 800.0, key_depth: 40.0 }
  file = Booklet.of(design, ring.cut_stones(design), :a4).pdf()
  first_page = file.cut_text("endstream").0
  for position in 1..=9 { expect first_page.count("({position})") == 1 }
}

// Returns none if the arch is refused.
fn booklet_on_a0(design: Design) -> Booklet? {
  stones = ring.cut_stones(design) catch _ { return none }
  Booklet.of(design, stones, :a0) catch _ { return none }
}

// With no mortar, a joint is just as long as the ring is deep. So a depth that's halfway between
// two labels leaves its rounding on a knife edge.
test "every template is labeled as the cutting list says" (sample: Sample, notation: Notation) {
  last_digit = notation.unit.to_millimeters(notation.last_place())
  halfway = ((sample.design().depth / last_digit).floor() + 0.5) * last_digit
  for design in [
    Design { ..sample.design(), notation },
    Design { ..sample.design(), notation, depth: halfway, mortar: 0.0 },
  ] {
    expect_labeled_as_listed(design)
  }
}

test "a custom keystone and its neighbors are labeled as the list says" (
  sample: KeyedSample,
  notation: Notation,
) {
  expect_labeled_as_listed(Design { ..sample.design(), notation })
}

fn expect_labeled_as_listed(design: Design) {
  booklet = booklet_on_a0(design) else return
  for run in wording.runs(design) {
    listed = wording.edge_lines(booklet.stones[run.first - 1].edges, design.notation)
    for template in booklet.templates[run.first - 1..run.last] {
      expect wording.edge_lines(template.edges, design.notation) == listed
    }
  }
}

// Each page without its text, or none if the arch is refused.
fn drawn_lines(design: Design) -> List<Text>? {
  booklet = try booklet_on_a0(design)
  booklet.pdf().split_text("\nendstream").filter_map(page => {
    commands = try page.cut_text("\nstream\n").1
    commands.lines().filter(line => not line.starts_with("BT ")).join("\n")
  })
}

test "fractions change nothing but the text" (plain: Sample, keyed: KeyedSample) {
  for design in [plain.design(), keyed.design()] {
    expect drawn_lines(Design { ..design, notation: :fractions })
      == drawn_lines(Design { ..design, notation: :inch })
  }
}

expect drawn_lines(arch(:pointed, 1200, 1000, 250, 9, 10))?.size == 10

// A number from 0.000001 to 999999, as likely to be tiny as huge.
data AnyNumber { digits: Int, zeros: Int } where 1 <= digits <= 999 and 0 <= zeros <= 9

fn AnyNumber.value(self) -> Exact { Exact.units(@digits * 10.pow(@zeros)) }

// A stone of such a size is slow to draw, so these arches have fewer than a Sample does.
type UpToSix = Int where 1 <= it <= 6
type UpToThree = Int where 1 <= it <= 3

// What an arch of any proportions needs, besides its opening and its count.
data ExtremeRing { depth: AnyNumber, mortar: AnyNumber?, notation: Notation }

// Fails if the span and rise can't make the shape. A semicircle ignores the rise.
fn ExtremeRing.design(self, shape: Shape, span: Length, rise: Length, stone_count: Int) -> Design {
  unit = @notation.unit
  Design {
    opening: Opening.of(shape, span, if shape == :semicircular { none } else { rise }, unit),
    depth: unit.to_millimeters(@depth.value()),
    stone_count,
    mortar: unit.to_millimeters(@mortar?.value() else 0),
    notation: @notation,
  }
}

// Drawing thousands of sheets is slow, and test/largest.sh does it.
fn expect_drawn_or_refused(design: Design, max_pages: Int) {
  booklet = booklet_on_a0(design) else return
  if booklet.page_count() <= max_pages {
    expect booklet.pdf().count("/Type /Page ") == booklet.page_count()
  }
}

test "an arch of any proportions is drawn or refused, without a crash" (
  span: AnyNumber,
  rise: AnyNumber,
  extreme: ExtremeRing,
  stone_count: UpToSix,
) {
  for shape in Shape.all {
    design = extreme.design(shape, span.value(), rise.value(), stone_count) catch _ { continue }
    expect_drawn_or_refused(design, max_pages: 100)
  }
}

// The width is measured from nothing or from the span, since both ends are hard on the arithmetic.
test "a keystone of any proportions is drawn or refused, without a crash" (
  span: AnyNumber,
  rise: AnyNumber,
  extreme: ExtremeRing,
  width: AnyNumber,
  key_depth: AnyNumber,
  per_side: UpToThree,
) {
  unit = extreme.notation.unit
  for shape in Shape.all {
    plain = extreme.design(shape, span.value(), rise.value(), 2 * per_side + 1) catch _ { continue }
    for key_width in [none, Length.of(width.value()), Length.of(span.value() - width.value())] {
      design = Design { ..plain, key_width: key_width.map(length => unit.to_millimeters(length)) }
      _ = ring.cut_stones(design) catch _ { continue }
      least = (Ring.of(design, design.key_width) else panic("it was cut")).least_key_depth()
      for flat_top in [none, least, unit.to_millimeters(key_depth.value())] {
        expect_drawn_or_refused(Design { ..design, key_depth: flat_top }, max_pages: 30)
      }
    }
  }
}

// The survey panics if it finds a fault, so rounding mustn't look like one. It's worst where the
// arch is huge or almost a semicircle, and the mortar is as thick as it can be.
test "an arch on the edge of being refused passes its survey" (
  half_span: AnyNumber,
  difference: AnyNumber,
  extreme: ExtremeRing,
  stone_count: UpToSix,
) {
  half = min(half_span.value(), 500_000)
  for shape in Shape.all {
    height = match shape {
      :semicircular => half
      :segmental => half - difference.value()
      :pointed => half + difference.value()
    }

    rise = Length.of(height) else continue
    var design = Design { ..extreme.design(shape, half * 2, rise, stone_count), mortar: 0.0 }
    var stones = ring.cut_stones(design) catch _ { continue }
    for halvings in 0..50 {
      mortar = design.mortar + design.opening.span / 2.0.powi(halvings)
      stones = ring.cut_stones(Design { ..design, mortar }) catch _ { continue }
      design.mortar = mortar
    }

    booklet = Booklet.of(design, stones, :a0) catch _ { continue }
    expect booklet.stones.size == stone_count
  }
}
