// Lays a stone out at full size on as few sheets as it can.
import math { pi }
import ./paper { Grid, Paper }
import ./plane { Curve, Point, Rectangle, point, turned }
import ./stone { Edge, Stone }

// The clear space around the outline, so that it's never drawn along a sheet's frame.
const padding = 3.0

// The edges are in the middle of the grid, whose bottom left corner is the origin.
pub data Template { edges: List<Edge>, middle: Point, grid: Grid }

// The stone stands on its inner edge, unless lying on its side takes fewer sheets.
pub fn Template.of(stone: Stone, paper: Paper) -> Template {
  base = stone.base()
  level = -base.y.atan2(base.x)
  upright = laid_out(stone, level, paper)
  sideways = laid_out(stone, level + pi / 2.0, paper)
  if sideways.grid.sheet_count() < upright.grid.sheet_count() { sideways } else { upright }
}

fn laid_out(stone: Stone, angle: F64, paper: Paper) -> Template {
  bounds =
    Rectangle.around(stone.outline().map(curve => curve.moved(place => turned(place, angle))))
  grid = Grid.covering(bounds.size() + point(padding, padding) * 2.0, paper)
  shift = grid.size() / 2.0 - bounds.middle()
  edges = stone.edges.map(edge => Edge {
    ..edge,
    curve: edge.curve.moved(place => turned(place, angle) + shift),
  })

  Template { edges, middle: turned(stone.middle(), angle) + shift, grid }
}

pub fn Template.outline(self) -> List<Curve> { @edges.map(edge => edge.curve) }
