// Puts an overview and all of an arch's templates in one PDF.
import ./design { Design }
import ./overview
import ./paper { Paper }
import ./pdf { Document }
import ./sheets
import ./stone { Stone }
import ./survey
import ./template { Template }
import ./wording

// A hundred reams. More than that is a mistyped length, which could otherwise fill the memory.
pub const max_sheets = 50_000

// `needed` is none if there are too many to count.
pub data TooManySheets { needed: Int? }

pub type Booklet {
  pub readonly design: Design,
  pub readonly paper: Paper,
  pub readonly stones: List<Stone>,
  templates: List<Template>,
}
  // The stones give the span and rise, with even joints that point at their centers.
  claim survey.is_true_to(@design, @stones)

  // Each stone has its own template, laid out for this paper.
  claim @templates.size == @stones.size
  claim every index, stone in @stones { identical(@templates[index], Template.of(stone, @paper)) }

pub fn Booklet.of(design: Design, take stones: List<Stone>, paper: Paper) -> Booklet {
  claim if succeeds {
    identical(result.design, design)
      and identical(result.stones, old stones)
      and result.paper == paper
  }

  // Only an arch that's over the limit is refused.
  claim fails
    == ((old stones).any(stone => is_vast(stone))
      or (old stones).sum(stone => sheets_for(stone, paper)) > 50_000)

  if stones.any(stone => is_vast(stone)) { fail TooManySheets { needed: none } }

  var templates = List<Template>(), needed = 0
  for done, stone in stones {
    invariant templates.size == done
    invariant every index in 0..done {
      identical(templates[index], Template.of(stones[index], paper))
    }

    invariant needed == stones[..done].sum(each => sheets_for(each, paper))

    template = Template.of(stone, paper)
    needed += template.grid.sheet_count()
    templates.push(template)
  }

  if needed > max_sheets { fail TooManySheets { needed } }
  if not survey.is_true_to(design, stones) { panic("the stones were cut to the design") }

  Booklet { design, paper, stones, templates }
}

// Joints that are almost level run a very long way to reach a flat top, which can then be too wide
// for a grid. An edge of this length would already take billions of sheets.
fn is_vast(stone: Stone) -> Bool { stone.edges.any(edge => edge.curve.chord() > 1e14) }

fn sheets_for(stone: Stone, paper: Paper) -> Int { Template.of(stone, paper).grid.sheet_count() }

// The number of a stone's last page. The overview is page 1, and counts as position 0.
fn Booklet.last_page(self, position: Int) -> Int {
  1 + @templates[..position].sum(template => template.grid.sheet_count())
}

pub fn Booklet.page_count(self) -> Int { @last_page(@templates.size) }

// How to set the arch out, and what to cut. It's on page 1, and the command prints it too.
pub fn Booklet.cutting_list(self) -> List<Text> {
  var lines: List<Text> = ["A {wording.arch_name(@design)}", wording.ring_name(@design)]
  lines += wording.setting_out(@design)
  if @design.has_custom_keystone() {
    lines.push(wording.keystone_order(@stones[@design.key_position() - 1], @design.notation))
  }

  for run in wording.runs(@design) {
    (first, last) = (@last_page(run.first - 1) + 1, @last_page(run.last))
    pages = if first == last { "page {first}" } else { "pages {first} to {last}" }
    lines.push("")
    lines.push("{run.name()} ({pages})")
    for line in wording.edge_lines(@stones[run.first - 1].edges, @design.notation) {
      lines.push("  {line}")
    }
  }

  lines
}

pub fn Booklet.pdf(self) -> Text {
  var document = Document.new(@paper.size())
  document.add_page(overview.draw(@design, @stones, @cutting_list(), @paper))
  for index, template in @templates {
    for page in sheets.draw(@design, index + 1, template, @paper) { document.add_page(page) }
  }

  document.finish()
}
