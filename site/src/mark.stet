// A freehand mark, and how it's cut into a plan.
import json { Json }
import ./blank { Blank, Zone }
import ./border { Repeats }
import ./grid { Coordinate }
import ./plan { Plan }
import ./remnant { Remnant }
import ./tool { Half, Tool }
import ./trail { Trail }
import ./vector { Vector }

// An emblem's path is kept as it lies on the mold, and a border's as it lies on the strip.
// `rubbed_at` is the number of repeats that a border's eraser was used at, once that has changed.
pub data Mark { tool: Tool, zone: Zone, path: List<Vector>, rubbed_at: Repeats? = none }
pub Mark is Json

// A stroke belongs to the first zone that it entered, or else to the one nearest its start, and
// only cuts there.
pub fn Mark.drawn(tool: Tool, stroke: [Vector], repeats: Repeats, entered: Zone? = none) -> Mark {
  require stroke.size > 0

  match entered else blank.zone_near(stroke[0]) {
    :emblem => Mark { tool, zone: :emblem, path: stroke }
    :border => Mark { tool, zone: :border, path: border.straightened(stroke, repeats) }
  }
}

// Where a half of the mark has a remnant, only that is cut.
pub fn Mark.cut_into(self, edit plan: Plan, blank: Blank, remnants: [Remnant] = []) {
  claim @stays_in_zone(old plan, plan, blank)

  for trail in @trails(blank.repeats) {
    left: read Remnant? = remnants.first_where(it => it.trail.half == trail.half)
    if left is some(rubbed) and rubbed.is_empty() { continue }
    for sweep in trail.sweeps() {
      changing = sweep.cells(it => {
        plan.at(it.x, it.y) != @tool.nib.leaves and blank.zones.at(it.x, it.y) == @zone
      })

      for cell in changing {
        if left is some(rubbed) and not rubbed.keeps(cell, trail, sweep) { continue }
        plan.set(cell.x, cell.y, @tool.nib.leaves)
      }
    }
  }
}

// A mark only leaves its tool's material, and only on the floor of its own zone.
pub spec fn Mark.stays_in_zone(self, before: Plan, after: Plan, blank: Blank) -> Bool {
  every x: Coordinate, y: Coordinate {
    after.at(x, y) == before.at(x, y)
      or (blank.zones.at(x, y) == @zone and after.at(x, y) == @tool.nib.leaves)
  }
}

// Returns where the tool goes, for each copy of the mark.
pub fn Mark.trails(self, repeats: Repeats) -> List<Trail> {
  claim result.size == @copy_count(repeats)

  @tool.halves().flat_map(half => @copies(half, repeats).map(path => Trail(@tool, half, path)))
}

// The same for just the first copy of each half of a border's mark.
pub fn Mark.first_trails(self, repeats: Repeats) -> List<Trail> {
  @tool.halves().map(half => Trail(@tool, half, border.first_copy(@path_of(half), repeats)))
}

pub spec fn Mark.copy_count(self, repeats: Repeats) -> Int {
  (if @zone == :border { repeats } else { 1 }) * (if @tool.is_mirrored { 2 } else { 1 })
}

fn Mark.copies(self, half: Half, repeats: Repeats) -> List<List<Vector>> {
  claim result.size == if @zone == :border { repeats } else { 1 }
  claim if @zone == :border and half == :drawn {
    identical(result, border.repeated(@path, repeats))
  }

  match @zone {
    :emblem => [@path_of(half)]
    :border => border.repeated(@path_of(half), repeats)
  }
}

fn Mark.path_of(self, half: Half) -> List<Vector> {
  match half {
    :drawn => @path
    :reflected => @path.map(point => Vector { x: -point.x, y: point.y })
  }
}
