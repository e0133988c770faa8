// A freehand mark, and how it's cut into a plan.
import json { Json }
import math { pi }
import ./blank { Blank, Zone }
import ./border { Repeats }
import ./curve
import ./grid { Coordinate, center_of, coordinate_of }
import ./narrow { Limit }
import ./plan { Material, Plan }
import ./vector { Vector }

pub table Nib | label: Str | leaves: Material {
  line        | "Line"     | :groove
  brush       | "Brush"    | :groove
  eraser      | "Eraser"   | :wood
}

pub Nib is Json

// These are in cells.
pub const thinnest = 3
pub const widest = 39

pub type Width = Int where thinnest <= it <= widest

pub data Tool { nib: Nib, width: Width, is_mirrored: Bool = false }
pub Tool is Json

// A press that changes the weight of a zone's marks, and the cells that it adds to their width.
pub table Nudge | label: Str | cells: Int {
  bolder        | "Bolder"   | 2
  finer         | "Finer"    | -2
}

pub fn Tool.nudged(self, nudge: Nudge) -> Tool {
  claim result.nib == @nib and result.is_mirrored == @is_mirrored

  // That's 0.4 mm at a time, from 0.6 mm to 7.8 mm.
  claim result.width == match nudge {
    _ if @nib == :eraser => @width
    :bolder => min(@width + 2, 39)
    :finer => max(@width - 2, 3)
  }

  if @nib == :eraser { return self }
  Tool { ..self, width: (@width + nudge.cells).clamp(thinnest, widest) }
}

// An emblem's path is kept as it lies on the mold, and a border's as it lies on the strip.
pub data Mark { tool: Tool, zone: Zone, path: List<Vector> }
pub Mark is Json

// A stroke belongs to the first zone that it entered, or else to the one nearest its start, and
// only cuts there.
pub fn Mark.drawn(tool: Tool, stroke: [Vector], repeats: Repeats, entered: Zone? = none) -> Mark {
  require stroke.size > 0

  match entered else blank.zone_near(stroke[0]) {
    :emblem => Mark { tool, zone: :emblem, path: stroke }
    :border => Mark { tool, zone: :border, path: border.straightened(stroke, repeats) }
  }
}

pub fn Mark.cut_into(self, edit plan: Plan, blank: Blank) {
  claim @stays_in_zone(old plan, plan, blank)

  for dabs in @trails(blank.repeats) {
    for index, dab in dabs { @cut_between(dabs[max(index - 1, 0)], dab, edit plan, blank) }
    for dab in @tool.room_for_coin(dabs) { @cut_between(dab, dab, edit plan, blank) }
  }
}

// A mark only leaves its tool's material, and only on the floor of its own zone.
pub spec fn Mark.stays_in_zone(self, before: Plan, after: Plan, blank: Blank) -> Bool {
  every x: Coordinate, y: Coordinate {
    after.at(x, y) == before.at(x, y)
      or (blank.zones.at(x, y) == @zone and after.at(x, y) == @tool.nib.leaves)
  }
}

// Returns where the tool goes, for each copy of the mark.
pub fn Mark.trails(self, repeats: Repeats) -> List<List<Dab>> {
  claim result.size == @copy_count(repeats)

  @copies(repeats).map(path => @tool.dabs_along(curve.through(path)))
}

pub spec fn Mark.copy_count(self, repeats: Repeats) -> Int {
  (if @zone == :border { repeats } else { 1 }) * (if @tool.is_mirrored { 2 } else { 1 })
}

fn Mark.copies(self, repeats: Repeats) -> List<List<Vector>> {
  claim result.size == @copy_count(repeats)
  claim if @zone == :border {
    identical(result[..repeats], border.repeated(@path, repeats)[..])
  }

  var paths: List<List<Vector>> = [@path]
  if @tool.is_mirrored {
    paths.push(@path.map(point => Vector { x: -point.x, y: point.y }))
  }

  match @zone {
    :emblem => paths
    :border => paths.flat_map(path => border.repeated(path, repeats))
  }
}

// The round spot that a tool covers at one point of its path.
pub data Dab { center: Vector, radius: F64 }

// A brush starts and ends with this radius, which is blunt enough for dough at the usual limit.
const brush_tip = 3.6

fn Tool.dabs_along(self, path: [Vector]) -> List<Dab> {
  distances = curve.distances_along(path)
  length = distances.last() else return []
  List.filled_by(path.size, index => Dab {
    center: path[index],
    radius: @radius_at(distances[index], length),
  })
}

fn Tool.radius_at(self, along: F64, length: F64) -> F64 {
  full = F64(@width) / 2.0
  if @nib != :brush or length < full { return full }
  tip = min(full, brush_tip)
  tip + (full - tip) * (pi * along / length).sin()
}

// A mark that goes this far, in cells, has room for a coin of its own width without help.
const longest_dot = 8.0

// A dot or a short dash that falls between cells has no room for a coin of its own width, and a
// repair at that limit would erase it. So it also gets these dabs, which are on the nearest cells,
// and are just big enough.
fn Tool.room_for_coin(self, dabs: [Dab]) -> List<Dab> {
  is_dot = dabs.all(it => (it.center - dabs[0].center).length() < longest_dot)
  if not is_dot or Limit.of(@width) is none { return [] }
  dabs.map(it => Dab {
    center: center_of(coordinate_of(it.center.x), coordinate_of(it.center.y)),
    radius: it.radius - 0.25,
  })
}

// If a straight edge ran exactly through the cells' centers, rounding would leave it ragged.
const tie_breaker = Vector { x: 0.001, y: 0.002 }

fn Mark.cut_between(self, from: Dab, to: Dab, edit plan: Plan, blank: Blank) {
  claim @stays_in_zone(old plan, plan, blank)

  middle = (from.center + to.center) / 2.0
  reach = (to.center - middle).length() + max(from.radius, to.radius)
  for y in coordinate_of(middle.y - reach)..=coordinate_of(middle.y + reach) {
    for x in coordinate_of(middle.x - reach)..=coordinate_of(middle.x + reach) {
      if plan.at(x, y) == @tool.nib.leaves or blank.zones.at(x, y) != @zone { continue }
      if is_swept(center_of(x, y) + tie_breaker, from, to) { plan.set(x, y, @tool.nib.leaves) }
    }
  }
}

fn is_swept(point: Vector, from: Dab, to: Dab) -> Bool {
  travel = to.center - from.center
  done = ((point - from.center).dot(travel) / max(travel.dot(travel), 1e-9)).clamp(0.0, 1.0)
  (point - from.center - travel * done).length() <= from.radius + (to.radius - from.radius) * done
}
