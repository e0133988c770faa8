// A freehand mark, and how it's cut into a plan.
import json { Json }
import math { pi }
import ./blank { Blank, Zone }
import ./border { Repeats }
import ./curve
import ./grid { Coordinate, center_of, coordinate_of }
import ./narrow { Limit }
import ./patches { Cell }
import ./plan { Material, Plan }
import ./remnant { Remnant }
import ./vector { Vector }

pub table Nib | label: Str | leaves: Material {
  line        | "Line"     | :groove
  brush       | "Brush"    | :groove
  eraser      | "Eraser"   | :wood
}

pub Nib is Json

// These are in cells.
pub const thinnest = 3
pub const widest = 39

pub type Width = Int where thinnest <= it <= widest

pub data Tool { nib: Nib, width: Width, is_mirrored: Bool = false }
pub Tool is Json

// A press that changes the weight of a zone's marks, and the cells that it adds to their width.
pub table Nudge | label: Str | cells: Int {
  bolder        | "Bolder"   | 2
  finer         | "Finer"    | -2
}

pub fn Tool.nudged(self, nudge: Nudge) -> Tool {
  claim result.nib == @nib and result.is_mirrored == @is_mirrored

  // That's 0.4 mm at a time, from 0.6 mm to 7.8 mm.
  claim result.width == match nudge {
    _ if @nib == :eraser => @width
    :bolder => min(@width + 2, 39)
    :finer => max(@width - 2, 3)
  }

  if @nib == :eraser { return self }
  Tool { ..self, width: (@width + nudge.cells).clamp(thinnest, widest) }
}

// An emblem's path is kept as it lies on the mold, and a border's as it lies on the strip.
// `rubbed_at` is the number of repeats that a border's eraser was used at, once that has changed.
pub data Mark { tool: Tool, zone: Zone, path: List<Vector>, rubbed_at: Repeats? = none }
pub Mark is Json

// A stroke belongs to the first zone that it entered, or else to the one nearest its start, and
// only cuts there.
pub fn Mark.drawn(tool: Tool, stroke: [Vector], repeats: Repeats, entered: Zone? = none) -> Mark {
  require stroke.size > 0

  match entered else blank.zone_near(stroke[0]) {
    :emblem => Mark { tool, zone: :emblem, path: stroke }
    :border => Mark { tool, zone: :border, path: border.straightened(stroke, repeats) }
  }
}

// A border's mark has one side, or two if it's mirrored. Where a side has a remnant, only that is
// cut.
pub fn Mark.cut_into(self, edit plan: Plan, blank: Blank, remnants: [Remnant?] = [none, none]) {
  claim @stays_in_zone(old plan, plan, blank)

  for number, dabs in @trails(blank.repeats) {
    left = remnants[number / blank.repeats]
    if left is some(rubbed) and rubbed.is_empty() { continue }
    for sweep in @tool.sweeps(dabs) {
      changing = sweep.cells(it => {
        plan.at(it.x, it.y) != @tool.nib.leaves and blank.zones.at(it.x, it.y) == @zone
      })

      for cell in changing {
        if remnant.is_cut(left, cell, dabs, sweep) { plan.set(cell.x, cell.y, @tool.nib.leaves) }
      }
    }
  }
}

// A mark only leaves its tool's material, and only on the floor of its own zone.
pub spec fn Mark.stays_in_zone(self, before: Plan, after: Plan, blank: Blank) -> Bool {
  every x: Coordinate, y: Coordinate {
    after.at(x, y) == before.at(x, y)
      or (blank.zones.at(x, y) == @zone and after.at(x, y) == @tool.nib.leaves)
  }
}

// Returns where the tool goes, for each copy of the mark.
pub fn Mark.trails(self, repeats: Repeats) -> List<List<Dab>> {
  claim result.size == @copy_count(repeats)

  @copies(repeats).map(path => @tool.dabs_along(path))
}

// The same for just the first copy of each side of a border's mark.
pub fn Mark.first_trails(self, repeats: Repeats) -> List<List<Dab>> {
  @sides().map(path => @tool.dabs_along(border.first_copy(path, repeats)))
}

pub spec fn Mark.copy_count(self, repeats: Repeats) -> Int {
  (if @zone == :border { repeats } else { 1 }) * (if @tool.is_mirrored { 2 } else { 1 })
}

fn Mark.copies(self, repeats: Repeats) -> List<List<Vector>> {
  claim result.size == @copy_count(repeats)
  claim if @zone == :border {
    identical(result[..repeats], border.repeated(@path, repeats)[..])
  }

  match @zone {
    :emblem => @sides()
    :border => @sides().flat_map(path => border.repeated(path, repeats))
  }
}

fn Mark.sides(self) -> List<List<Vector>> {
  var paths: List<List<Vector>> = [@path]
  if @tool.is_mirrored {
    paths.push(@path.map(point => Vector { x: -point.x, y: point.y }))
  }

  paths
}

// The round spot that a tool covers at one point of its path. Its place among the mark's own points
// is the same at every number of repeats.
pub data Dab { center: Vector, radius: F64, place: F64 }

// A brush starts and ends with this radius, which is blunt enough for dough at the usual limit.
const brush_tip = 3.6

fn Tool.dabs_along(self, points: [Vector]) -> List<Dab> {
  (path, places) = (curve.through(points), curve.places(points))
  distances = curve.distances_along(path)
  length = distances.last() else return []
  List.filled_by(path.size, index => Dab {
    center: path[index],
    radius: @radius_at(distances[index], length),
    place: places[index],
  })
}

fn Tool.radius_at(self, along: F64, length: F64) -> F64 {
  full = F64(@width) / 2.0
  if @nib != :brush or length < full { return full }
  tip = min(full, brush_tip)
  tip + (full - tip) * (pi * along / length).sin()
}

// A mark that goes this far, in cells, has room for a coin of its own width without help.
const longest_dot = 8.0

// A dot or a short dash that falls between cells has no room for a coin of its own width, and a
// repair at that limit would erase it. So it also gets these dabs, which are on the nearest cells,
// and are just big enough.
fn Tool.room_for_coin(self, dabs: [Dab]) -> List<Dab> {
  is_dot = dabs.all(it => (it.center - dabs[0].center).length() < longest_dot)
  if not is_dot or Limit.of(@width) is none { return [] }
  dabs.map(it => Dab {
    ..it,
    center: center_of(coordinate_of(it.center.x), coordinate_of(it.center.y)),
    radius: it.radius - 0.25,
  })
}

// The tool's straight move to the dab that has this index in its trail.
pub data Sweep { index: Int, from: Dab, to: Dab }

pub fn Sweep.new(dabs: [Dab], index: Int) -> Sweep {
  Sweep { index, from: dabs[max(index - 1, 0)], to: dabs[index] }
}

pub fn Tool.sweeps(self, dabs: [Dab]) -> List<Sweep> {
  var found = List.filled_by(dabs.size, index => Sweep(dabs, index))
  for index, dab in @room_for_coin(dabs) { found.push(Sweep { index, from: dab, to: dab }) }
  found
}

// If a straight edge ran exactly through the cells' centers, rounding would leave it ragged.
const tie_breaker = Vector { x: 0.001, y: 0.002 }

// Returns the wanted cells that it covers.
pub fn Sweep.cells(self, is_wanted: pure fn(Cell) -> Bool) -> List<Cell> {
  claim every cell in result { is_wanted(cell) }

  middle = (@from.center + @to.center) / 2.0
  reach = (@to.center - middle).length() + max(@from.radius, @to.radius)
  var found = List<Cell>()
  for y in coordinate_of(middle.y - reach)..=coordinate_of(middle.y + reach) {
    for x in coordinate_of(middle.x - reach)..=coordinate_of(middle.x + reach) {
      cell = Cell { x, y }
      if is_wanted(cell) and @covers(cell) { found.push(cell) }
    }
  }

  found
}

pub fn Sweep.covers(self, cell: Cell) -> Bool {
  point = cell.center() + tie_breaker
  done = @done_beside(point)
  (point - @from.center - @travel() * done).length() <= @radius_at(done)
}

pub fn Sweep.travel(self) -> Vector { @to.center - @from.center }

// The share of the move that's done when the tool is nearest to a point.
pub fn Sweep.done_beside(self, point: Vector) -> F64 {
  travel = @travel()
  ((point - @from.center).dot(travel) / max(travel.dot(travel), 1e-9)).clamp(0.0, 1.0)
}

pub fn Sweep.radius_at(self, done: F64) -> F64 { @from.radius + (@to.radius - @from.radius) * done }
