// The mold before anything is drawn. It's a scalloped hollow, with one groove that follows the
// scallops and another that rings the emblem.
import json { Json }
import math { tau }
import ./border { Repeats }
import ./grid { Coordinate, Grid, center_of }
import ./mold { Basin, BasinDepth, basin_floor }
import ./plan { Plan }
import ./vector { Vector }

// These are in cells.
pub const outer_radius = 294.0
pub const ring_radius = 140.0
const wall_width = 20.0
const rim_groove_inset = 28.0

// This is wider than the highest limit, so the blank's own grooves never need repair.
const frame_width = 14.0

// The two parts of the floor that can be drawn on.
pub type Zone = emblem | border
pub Zone is Json

pub type Blank {
  pub readonly repeats: Repeats,
  pub readonly basin: Basin,
  pub readonly frame: Plan,
  pub readonly zones: Grid<Zone?>,
}
  // The ring parts the zones, and the frame is in neither.
  claim every x: Coordinate, y: Coordinate {
    if @zones.at(x, y) is some(zone) {
      zone == zone_near(center_of(x, y)) and @frame.at(x, y) == :wood
    }
  }

pub fn Blank.new(repeats: Repeats) -> Blank {
  claim result.repeats == repeats

  insets = scallop_insets(border.scallop_count(repeats))
  parts = Grid.filled_by((x, y) => part_at(center_of(x, y), insets.at(x, y)))
  Blank {
    repeats,
    basin: Grid.filled_by((x, y) => depth_at(insets.at(x, y))),
    frame: Grid.filled_by((x, y) => if parts.at(x, y) is :frame { :groove } else { :wood }),
    zones: Grid.filled_by((x, y) => if parts.at(x, y) is :floor(zone) { some(zone) } else { none }),
  }
}

// The zone on this side of the ring's middle.
pub fn zone_near(point: Vector) -> Zone {
  if point.length() < ring_radius { :emblem } else { :border }
}

// The first zone that a straight move is in, or none if it's all on the ring.
pub fn first_zone(from: Vector, to: Vector) -> Zone? {
  if not is_on_ring(from) { return zone_near(from) }

  // A quick move can pass right over the emblem.
  travel = to - from
  innermost = from + travel * (-from.dot(travel) / max(travel.dot(travel), 1e-9)).clamp(0.0, 1.0)
  [innermost, to].first_where(point => not is_on_ring(point)).map(point => zone_near(point))
}

fn is_on_ring(point: Vector) -> Bool { (point.length() - ring_radius).abs() < frame_width / 2.0 }

type Part = outside | frame | floor(Zone)

fn part_at(point: Vector, inset: F64) -> Part {
  if inset < rim_groove_inset - frame_width / 2.0 { return :outside }
  if inset < rim_groove_inset + frame_width / 2.0 { return :frame }
  if is_on_ring(point) { return :frame }
  :floor(zone_near(point))
}

// The wall leans outward so that the cake can drop free, and curves into the floor.
fn depth_at(inset: F64) -> BasinDepth {
  from_floor = 1.0 - (inset / wall_width).clamp(0.0, 1.0)
  u16((F64(basin_floor) * (1.0 - from_floor.powi(3))).to_int_clamped(0, basin_floor))
}

// How far inside the outline each cell is. Each scallop is the round end of a thick spoke, and the
// first spoke points straight up.
fn scallop_insets(count: Int) -> Grid<F64> {
  spacing = tau / F64(count)

  // This size makes neighbors meet at the same blunt angle, however many there are.
  half_chord = (spacing / 2.0).sin()
  scallop_radius = outer_radius * half_chord / (half_chord + 0.48)

  spokes = List.filled_by(count, index => Vector.polar(F64(index) * spacing, 1.0))
  Grid.filled_by((x, y) => {
    point = center_of(x, y)
    spoke = spokes[(point.angle() / spacing).round().to_int_clamped(-count, count).floor_mod(count)]
    along = point.dot(spoke).clamp(0.0, outer_radius - scallop_radius)
    scallop_radius - (point - spoke * along).length()
  })
}
