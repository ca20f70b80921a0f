// Puts all of an arch's templates in one PDF.
import ./design { Design }
import ./paper { Paper }
import ./pdf { Document }
import ./sheets
import ./stone { Stone }
import ./template { Template }

// A hundred reams. More than that is a mistyped length, which could otherwise fill the memory.
pub const max_sheets = 50_000

pub data TooManySheets { needed: Int }

pub type Booklet { design: Design, paper: Paper, templates: List<Template> }

pub fn Booklet.of(design: Design, stones: [Stone], paper: Paper) -> Booklet {
  templates = stones.map(stone => Template.of(stone, paper))
  needed = templates.sum(template => template.grid.sheet_count())
  if needed > max_sheets { fail TooManySheets { needed } }

  Booklet { design, paper, templates }
}

pub fn Booklet.page_count(self) -> Int { @templates.sum(template => template.grid.sheet_count()) }

pub fn Booklet.pdf(self) -> Text {
  var document = Document.new(@paper.size())
  for index, template in @templates {
    for page in sheets.draw(@design, index + 1, template, @paper) { document.add_page(page) }
  }

  document.finish()
}
