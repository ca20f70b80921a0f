// Arches for the tests to try.
import ./design { Design, Opening, Shape }
import ./units { Exact }

// An arch in whole millimeters.
pub fn arch(shape: Shape, span: Int, rise: Int, depth: Int, stones: Int, mortar: Int) -> Design {
  opening = Opening.of(shape, Exact(span), Exact(rise), :mm) catch _ {
    panic("the shape is possible")
  }

  Design { opening, depth: F64(depth), stone_count: stones, mortar: F64(mortar), notation: :mm }
}

type Dimension = Int where 1 <= it <= 3000
type FewStones = Int where 1 <= it <= 40
type Mortar = Int where 0 <= it <= 60

// A generated arch, whose mortar may be too thick. Its rise decides its shape.
pub data Sample {
  half_span: Dimension,
  rise: Dimension?,
  depth: Dimension,
  stones: FewStones,
  mortar: Mortar,
}

pub fn Sample.design(self) -> Design {
  rise = @rise else @half_span
  shape: Shape = if rise == @half_span {
    :semicircular
  } else if rise < @half_span {
    :segmental
  } else {
    :pointed
  }

  arch(shape, 2 * @half_span, rise, @depth, @stones, @mortar)
}

type SideStones = Int where 1 <= it <= 12
type Percent = Int where 1 <= it <= 105

// A generated arch with an odd count and a custom keystone, which may not fit.
pub data KeyedSample {
  arch: Sample,
  per_side: SideStones,
  percent_of_span: Percent?,
  key_depth: Dimension?,
} where percent_of_span is not none or key_depth is not none

pub fn KeyedSample.design(self) -> Design {
  plain = @arch.design()
  Design {
    ..plain,
    stone_count: 2 * @per_side + 1,
    key_width: @percent_of_span.map(percent => plain.opening.span * F64(percent) / 100.0),
    key_depth: @key_depth.map(depth => F64(depth)),
  }
}
