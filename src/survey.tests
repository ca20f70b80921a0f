// A check that passed everything would prove nothing, and one that failed a good arch would crash.
import ./plane { turned }
import ./ring
import ./samples { KeyedSample, Sample, arch }
import ./stone { Edge }

test "good stones pass" (sample: Sample) {
  stones = ring.cut_stones(sample.design()) catch _ { return }
  expect is_true_to(sample.design(), stones)
}

test "good stones around a custom keystone pass" (sample: KeyedSample) {
  stones = ring.cut_stones(sample.design()) catch _ { return }
  expect is_true_to(sample.design(), stones)
}

fn plain_arches(counts: [Int]) -> List<Design> {
  counts.flat_map(count => [
    arch(:semicircular, 1200, 600, 250, count, 10),
    arch(:segmental, 1200, 300, 250, count, 10),
    arch(:pointed, 1200, 1000, 250, count, 10),
  ])
}

fn keyed_arches() -> List<Design> {
  plain_arches([5]).flat_map(design => [
    Design { ..design, key_width: 260.0 },
    Design { ..design, key_depth: 350.0 },
    Design { ..design, key_width: 260.0, key_depth: 350.0 },
  ])
}

fn everyday_arches() -> List<Design> { plain_arches([1, 2, 5, 6]) + keyed_arches() }

test "a keystone of another width doesn't pass" {
  key_width: F64? = each(259.99, 260.01, none)
  for design in keyed_arches().filter(keyed => keyed.key_width is not none) {
    expect not is_true_to(design, ring.cut_stones(Design { ..design, key_width }))
  }
}

test "a keystone of another depth doesn't pass" {
  key_depth: F64? = each(349.99, 350.01, none)
  for design in keyed_arches().filter(keyed => keyed.key_depth is not none) {
    other = Design { ..design, key_depth }
    expect not is_true_to(design, ring.cut_stones(other))
    expect not is_true_to(other, ring.cut_stones(design))
  }
}

test "another arch's stones don't pass" {
  for design in plain_arches([1, 2, 5, 6]) {
    (shape, count) = (design.opening.shape, design.stone_count)
    rise = design.opening.rise.to_int() else panic("it's a whole number")
    for other in [
      arch(shape, 1202, if shape == :semicircular { 601 } else { rise }, 250, count, 10),
      arch(if shape == :semicircular { :segmental } else { shape }, 1200, rise - 1, 250, count, 10),
      Design { ..design, depth: 250.01 },
      Design { ..design, mortar: 10.01 },
      Design { ..design, stone_count: count + 1 },
    ] {
      expect not is_true_to(design, ring.cut_stones(other))
    }
  }
}

fn passes_with(design: Design, index: Int, edges: List<Edge>) -> Bool {
  var stones = ring.cut_stones(design)
  stones[index] = Stone.of(edges) else panic("its edges are long enough")
  is_true_to(design, stones)
}

// Moves the corner where this edge starts, and keeps the outline closed.
fn with_corner(stone: Stone, at: Int, place: Point) -> List<Edge> {
  var edges = copy stone.edges
  edges[at].curve.from = place
  edges[(at + edges.size - 1) % edges.size].curve.to = place
  edges
}

test "one corner that's a hundredth of a millimeter out doesn't pass" {
  for design in everyday_arches() {
    for index, stone in ring.cut_stones(design) {
      for at, edge in stone.edges {
        expect passes_with(design, index, with_corner(stone, at, edge.curve.from))
        for fraction in [0.0, 1.0] {
          // Sliding a corner along one of its edges takes it off the other.
          along = stone.edges[
            if fraction == 0.0 { at } else { (at + stone.edges.size - 1) % stone.edges.size }
          ]
          place = edge.curve.from + along.curve.direction_at(fraction) * 0.01
          expect not passes_with(design, index, with_corner(stone, at, place))
        }
      }
    }
  }
}

test "an edge that's bent, loose, misnamed or missing doesn't pass" {
  for design in everyday_arches() {
    for index, stone in ring.cut_stones(design) {
      for at, edge in stone.edges {
        curve = edge.curve
        for wrong in [
          Edge { ..edge, curve: Curve { ..curve, sweep: curve.sweep + 0.001 } },
          Edge {
            ..edge,
            curve: Curve { ..curve, sweep: curve.sweep - 2.0 * pi * 1.0.copysign(curve.sweep) },
          },
          Edge {
            ..edge,
            curve: Curve { ..curve, from: curve.point_at(0.1), sweep: curve.sweep * 0.9 },
          },
          Edge { ..edge, side: stone.edges[(at + 2) % stone.edges.size].side },
        ] {
          var edges = copy stone.edges
          edges[at] = wrong
          expect not passes_with(design, index, edges)
        }

        expect not passes_with(design, index, stone.edges[..at] + stone.edges[at + 1..])
      }
    }
  }
}

// With no mortar, both faces of this joint are one line, so it's even however it leans.
test "an even joint that misses the center doesn't pass" {
  design = arch(:semicircular, 1200, 600, 250, 2, 0)
  (angle, passes) = each((0.0, true), (0.0001, false))
  stones = ring.cut_stones(design).map(stone => {
    var edges = copy stone.edges
    for edit edge in edges {
      if (edge.curve.from - point(0.0, 850.0)).length() < 1e-6 {
        edge.curve.from = turned(edge.curve.from, angle)
        if edge.side == :outer { edge.curve.sweep -= angle }
      }

      if (edge.curve.to - point(0.0, 850.0)).length() < 1e-6 {
        edge.curve.to = turned(edge.curve.to, angle)
        if edge.side == :outer { edge.curve.sweep += angle }
      }
    }

    Stone.of(edges) else panic("its edges are long enough")
  })

  for index, stone in stones { expect follows_the_curve(design, index, stone) }
  expect is_true_to(design, stones) == passes
}
