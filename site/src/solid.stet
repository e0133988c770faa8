// The mold as a block that's bounded by triangles. Lengths are in microns. Seen from above, x runs
// to the right and y to the top of the drawing.
import ./grid { Coordinate, cells_across }
import ./mold { Mold, microns_per_cell, microns_per_mm }

part lemmas/solid

const half_width = 67 * microns_per_mm

// This much wood is left under the hollow's floor.
const base_thickness = 10 * microns_per_mm

pub data Point { x: Int, y: Int, z: Int }

// Its corners run counterclockwise, seen from outside.
pub data Triangle { a: Point, b: Point, c: Point }

// This is square to the triangle and points outward. It's zero if the triangle has no area.
pub fn Triangle.normal(self) -> Point {
  (u, v) = (@a.to(@b), @a.to(@c))
  Point { x: u.y * v.z - u.z * v.y, y: u.z * v.x - u.x * v.z, z: u.x * v.y - u.y * v.x }
}

fn Point.to(self, end: Point) -> Point { Point { x: end.x - @x, y: end.y - @y, z: end.z - @z } }

// The top is a net of lines. One runs through each row and each column of cells, and one along each
// edge of the block. They're counted from the left, and from the bottom of the drawing.
const last_line = cells_across + 1
type Line = Int where 0 <= it <= last_line

// Where two lines cross.
data Knot { column: Line, row: Line }

type Corner = top(Knot) | foot(Knot) | middle_of_base

// Each square of the net has two triangles. Each step round its edge has two of wall, and one of
// base.
const top_count = 2 * last_line * last_line
const steps_round = 4 * last_line
pub const triangle_count = top_count + 3 * steps_round

pub type Number = Int where 0 <= it < triangle_count

pub fn triangle(mold: Mold, number: Number) -> Triangle {
  (a, b, c) = corners(number)
  Triangle { a: a.place(mold), b: b.place(mold), c: c.place(mold) }
}

fn corners(number: Number) -> (Corner, Corner, Corner) {
  if number < top_count {
    (column, row) = (number / 2 % last_line, number / 2 / last_line)
    (near, far) = (top_at(column, row), top_at(column + 1, row + 1))
    if number % 2 == 0 { return (near, top_at(column + 1, row), far) }
    return (near, far, top_at(column, row + 1))
  }

  step = (number - top_count) / 3
  (from, to) = (round_the_edge(step), round_the_edge(step + 1))
  match (number - top_count) % 3 {
    0 => (:foot(from), :top(to), :top(from))
    1 => (:foot(from), :foot(to), :top(to))
    else => (:middle_of_base, :foot(to), :foot(from))
  }
}

fn top_at(column: Line, row: Line) -> Corner { :top(Knot { column, row }) }

// This goes counterclockwise from the bottom left, and ends there too.
fn round_the_edge(step: Int) -> Knot {
  require 0 <= step <= steps_round

  if step < last_line { return Knot { column: step, row: 0 } }
  if step < 2 * last_line { return Knot { column: last_line, row: step - last_line } }
  if step < 3 * last_line { return Knot { column: 3 * last_line - step, row: last_line } }
  Knot { column: 0, row: steps_round - step }
}

fn Corner.place(self, mold: Mold) -> Point {
  match self {
    :top(knot) => Point { x: offset(knot.column), y: offset(knot.row), z: knot.height(mold) }
    :foot(knot) => Point { x: offset(knot.column), y: offset(knot.row), z: 0 }
    :middle_of_base => Point { x: 0, y: 0, z: 0 }
  }
}

fn offset(line: Line) -> Int {
  if line == 0 { return -half_width }
  if line == last_line { return half_width }
  (line - 1 - cells_across / 2) * microns_per_cell + microns_per_cell / 2
}

fn Knot.height(self, mold: Mold) -> Int {
  thickness = mold.depth * microns_per_mm + base_thickness
  is_over_a_cell = 0 < @column < last_line and 0 < @row < last_line
  if is_over_a_cell {
    thickness - mold.depths.at(@column - 1, cells_across - @row)
  } else {
    thickness
  }
}

spec fn Triangle.has_edge(self, from: Point, to: Point) -> Bool {
  (@a == from and @b == to) or (@b == from and @c == to) or (@c == from and @a == to)
}

// Just one triangle runs along an edge, and just one runs back along it. So the surface has no
// hole, and neighbors agree on which side is out.
pub proof fn is_closed(mold: Mold, number: Number, from: Point, to: Point) {
  require triangle(mold, number).has_edge(from, to)
  claim every other: Number {
    if triangle(mold, other).has_edge(from, to) { other == number }
  }

  claim any other: Number { other != number and triangle(mold, other).has_edge(to, from) }

  neighbors_run_back(number)
  (face, across) = (triangle(mold, number), neighbors(number))
  back = if face.a == from and face.b == to {
    across.0
  } else if face.b == from and face.c == to {
    across.1
  } else {
    across.2
  }

  prove back != number and triangle(mold, back).has_edge(to, from)
}

// Each triangle has an area. It faces up from the top, down from the base, or out from a side.
pub proof fn faces_outward(mold: Mold, number: Number) {
  face = triangle(mold, number)
  claim if face.a.z > 0 and face.b.z > 0 and face.c.z > 0 {
    face.normal().z > 0
  } else if face.a.z == 0 and face.b.z == 0 and face.c.z == 0 {
    face.normal().z < 0
  } else {
    face.normal().z == 0 and face.normal().x * face.a.x + face.normal().y * face.a.y > 0
  }
}

// No corner is outside the block, and a groove leaves at least 6 mm of wood under it.
pub proof fn stays_in_the_block(mold: Mold, number: Number) {
  face = triangle(mold, number)
  claim every corner in [face.a, face.b, face.c] {
    corner.x.abs() <= 67_000
      and corner.y.abs() <= 67_000
      and (corner.z == 0 or 6000 <= corner.z <= (mold.depth + 10) * 1000)
  }
}

// The cake's cell is pressed against a corner, which is on the other side of the block's middle,
// and as far below the block's top as the cake is tall there.
pub proof fn presses_the_cake(mold: Mold, x: Coordinate, y: Coordinate) {
  spec pressed = Point {
    x: 59_900 - 200 * x,
    y: 59_900 - 200 * y,
    z: (mold.depth + 10) * 1000 - mold.turn_out().heights.at(x, y),
  }

  claim any number: Number { triangle(mold, number).a == pressed }

  prove triangle(mold, 2 * ((cells_across - y) * last_line + cells_across - x)).a == pressed
}
