// Lemmas for the proof that sheets cover a drawing.
part of paper

// The last sheet, up to `index`, that starts at or before a place.
spec fn Strip.last_from(self, place: F64, index: Int) -> Int {
  require @is_exact(), 0 <= index < @count
  require 0.0 <= place <= F64(@start(index) + @window)
  decreases index

  claim 0 <= result <= index
  claim F64(@start(result)) <= place <= F64(@start(result) + @window)

  if F64(@start(index)) <= place { return index }
  proof keeps_order(@start(index), @start(index - 1) + @window)
  @last_from(place, index - 1)
}

proof fn keeps_order(low: Int, high: Int) {
  require 0 <= low <= high <= 1 << 50
  claim F64(low) <= F64(high)
}

proof fn window_is_whole(paper: Paper) {
  claim F64(whole_mm_covering(paper.window().size().x)) == paper.window().size().x by {
    cases paper
  }

  claim F64(whole_mm_covering(paper.window().size().y)) == paper.window().size().y by {
    cases paper
  }
}
