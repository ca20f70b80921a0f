test "the cross-reference table finds every object" {
  pages = each(1..=3)
  var document = Document.new(point(210.0, 297.0))
  for _ in 0..pages { document.add_page(Page.new()) }
  file = document.finish()

  lines = file.lines()
  table_offset = lines[lines.size - 2].to_int() else panic("the offset is a number")
  table = file[table_offset..].lines()
  objects = 3 + 2 * pages
  expect table[0] == "xref" and table[1] == "0 {objects + 1}"
  for object in 1..=objects {
    offset = table[2 + object][..10].to_int() else panic("an entry begins with its offset")
    expect file[offset..].starts_with("{object} 0 obj\n")
  }

  expect file.count("/MediaBox [0 0 595.27559 841.88976]") == pages
}

test "the Bezier curve for an arc stays on its circle" {
  radius = 1_000_000.0
  sweep = each(max_bezier_sweep, -max_bezier_sweep, 0.001)
  arc = Curve { from: point(radius, 0.0), to: point(sweep.cos(), sweep.sin()) * radius, sweep }
  (first, second) = control_points(arc)
  for t in [0.1, 0.21, 0.5, 0.9] {
    u = 1.0 - t
    place = arc.from * u.powi(3)
      + first * (3.0 * u * u * t)
      + second * (3.0 * u * t * t)
      + arc.to * t.powi(3)
    expect (place.length() - radius).abs() < 0.001
  }
}

test "brackets can't end a piece of text" {
  var page = Page.new()
  page.text(`a (b) \`, point(1.0, 2.5), 3.0)
  expect page.commands.ends_with(`1 2.5 Tm (a \(b\) \\) Tj ET` + "\n")
}
