// The mold as a block that's bounded by triangles. Lengths are in microns. Seen from above, x runs
// to the right and y to the top of the drawing.
import ./grid { side }
import ./mold { Mold, microns_per_cell, microns_per_mm }

const half_width = 67 * microns_per_mm

// This much wood is left under the hollow's floor.
const base_thickness = 10 * microns_per_mm

pub data Point { x: Int, y: Int, z: Int }

// Its corners run counterclockwise, seen from outside.
pub data Triangle { a: Point, b: Point, c: Point }

// This is square to the triangle and points outward. It's zero if the triangle has no area.
pub fn Triangle.normal(self) -> Point {
  (u, v) = (@a.to(@b), @a.to(@c))
  Point { x: u.y * v.z - u.z * v.y, y: u.z * v.x - u.x * v.z, z: u.x * v.y - u.y * v.x }
}

fn Point.to(self, end: Point) -> Point { Point { x: end.x - @x, y: end.y - @y, z: end.z - @z } }

// The top is a net of lines. One runs through each row and each column of cells, and one along each
// edge of the block. They're counted from the left, and from the bottom of the drawing.
const last_line = side + 1
type Line = Int where 0 <= it <= last_line

// Where two lines cross.
data Knot { column: Line, row: Line }

type Corner = top(Knot) | foot(Knot) | middle_of_base

// Each square of the net has two triangles. Each step round its edge has two of wall, and one of
// base.
const top_count = 2 * last_line * last_line
const steps_round = 4 * last_line
pub const triangle_count = top_count + 3 * steps_round

pub type Number = Int where 0 <= it < triangle_count

pub fn triangle(mold: Mold, number: Number) -> Triangle {
  (a, b, c) = corners(number)
  Triangle { a: a.place(mold), b: b.place(mold), c: c.place(mold) }
}

fn corners(number: Number) -> (Corner, Corner, Corner) {
  if number < top_count {
    (column, row) = (number / 2 % last_line, number / 2 / last_line)
    (near, far) = (top_at(column, row), top_at(column + 1, row + 1))
    if number % 2 == 0 { return (near, top_at(column + 1, row), far) }
    return (near, far, top_at(column, row + 1))
  }

  step = (number - top_count) / 3
  (from, to) = (round_the_edge(step), round_the_edge(step + 1))
  match (number - top_count) % 3 {
    0 => (:foot(from), :top(to), :top(from))
    1 => (:foot(from), :foot(to), :top(to))
    else => (:middle_of_base, :foot(to), :foot(from))
  }
}

fn top_at(column: Line, row: Line) -> Corner { :top(Knot { column, row }) }

// This goes counterclockwise from the bottom left, and ends there too.
fn round_the_edge(step: Int) -> Knot {
  require 0 <= step <= steps_round

  if step < last_line { return Knot { column: step, row: 0 } }
  if step < 2 * last_line { return Knot { column: last_line, row: step - last_line } }
  if step < 3 * last_line { return Knot { column: 3 * last_line - step, row: last_line } }
  Knot { column: 0, row: steps_round - step }
}

fn Corner.place(self, mold: Mold) -> Point {
  match self {
    :top(knot) => Point { x: offset(knot.column), y: offset(knot.row), z: knot.height(mold) }
    :foot(knot) => Point { x: offset(knot.column), y: offset(knot.row), z: 0 }
    :middle_of_base => Point { x: 0, y: 0, z: 0 }
  }
}

fn offset(line: Line) -> Int {
  if line == 0 { return -half_width }
  if line == last_line { return half_width }
  (line - 1 - side / 2) * microns_per_cell + microns_per_cell / 2
}

fn Knot.height(self, mold: Mold) -> Int {
  thickness = mold.depth * microns_per_mm + base_thickness
  is_over_a_cell = 0 < @column < last_line and 0 < @row < last_line
  if is_over_a_cell { thickness - mold.depths.at(@column - 1, side - @row) } else { thickness }
}
