import ./ring
import ./samples { arch }

test "the notes send the mason to the right pages" {
  design = arch(:pointed, 1200, 1000, 250, 9, 10)
  booklet = Booklet.of(design, ring.cut_stones(design), :a4)
  expect booklet.notes().filter(line => line.starts_with("Stone")) == [
    "Stones 1 to 4, all alike (pages 2 to 17)",
    "Stone 5 (pages 18 to 23)",
    "Stones 6 to 9, all alike (pages 24 to 39)",
  ]

  file = booklet.pdf()
  pages = file.split_text("endstream").list()
  expect file.count("/Type /Page ") == 39 and booklet.page_count() == 39
  for position in 1..=9 { expect pages[0].contains("({position})") }
  for (page, position) in [(2, 1), (17, 4), (18, 5), (23, 5), (24, 6), (39, 9)] {
    expect pages[page - 1].contains("(Stone {position} of 9: ")
  }
}
