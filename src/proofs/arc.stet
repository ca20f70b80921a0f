// Lemmas for the proof that an arc runs through the end of the span and the crown.
part of arc

spec fn is_segment(half_chord: F64, height: F64, radius: F64) -> Bool {
  1e-7 <= half_chord <= 1e8
    and 1e-7 <= height <= 1e8
    and 1e-8 <= radius <= 1e24
    and half_chord <= 1.01 * radius
    and height <= 2.01 * radius
    and (half_chord * half_chord + (radius - height) * (radius - height) - radius * radius).abs()
      <= 1e-13 * radius * radius
}

proof fn round_circle(half_span: F64, rise: F64, radius: F64) {
  require is_segment(half_span, rise, radius)

  spec center = point(half_span, 0.0) - (point(half_span, radius - rise) / radius) * radius
  claim passes_through(center, radius, point(half_span, 0.0))
  claim passes_through(center, radius, point(0.0, rise))
}

proof fn pointed_circle(rise: F64, half_span: F64, radius: F64) {
  require is_segment(rise, half_span, radius)

  spec center = point(half_span, 0.0) - point(1.0, 0.0) * radius
  claim passes_through(center, radius, point(half_span, 0.0))
  claim passes_through(center, radius, point(0.0, rise))
}
