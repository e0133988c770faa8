// Carving a plan into a mold, and turning a cake out of that. Depths and heights are in microns.
import ./distance { squared_distance }
import ./grid { Coordinate, Grid, cells_per_mm, side }
import ./plan { Plan }

pub const microns_per_cell = 1000 / cells_per_mm

// A groove that's over 8 mm wide gets a flat bottom at this depth.
pub const deepest_groove = 4000

// The depth of the hollow that holds the dough, before any pattern is cut in its floor.
pub type Basin = Grid<u16>

// The mold as its carver sees it, looking into the hollow.
pub type Mold { pub readonly depths: Grid<i32> }

// The cake as it lies on the plate.
pub type Cake { pub readonly heights: Grid<i32> }

// Walls slope at 45 degrees, so each cell is as deep as it's far from the nearest wood.
fn groove_depths(plan: Plan) -> Grid<u16> {
  claim every x: Coordinate, y: Coordinate { (result.at(x, y) > 0) == (plan.at(x, y) == :groove) }
  claim every x: Coordinate, y: Coordinate {
    has_room_for(result.at(x, y), plan, x, y) and not has_room_for(result.at(x, y) + 1, plan, x, y)
  }

  reach = deepest_groove / microns_per_cell
  wood = Grid.filled_by((x, y) => plan.at(x, y) == :wood)
  to_wood = distance.to_nearest(wood, u16(reach * reach))
  Grid.filled_by((x, y) => root_in_microns(to_wood.at(x, y)))
}

// Whether a cell can be this deep, with no wall steeper than 45 degrees.
spec fn has_room_for(depth: Int, plan: Plan, x: Int, y: Int) -> Bool {
  depth <= deepest_groove and every wood_x: Coordinate, wood_y: Coordinate {
    if plan.at(wood_x, wood_y) == :wood {
      depth * depth <= microns_per_cell * microns_per_cell * squared_distance(x, y, wood_x, wood_y)
    }
  }
}

fn root_in_microns(squared_cells: u16) -> u16 {
  if squared_cells == 0 { return 0 }
  u16((microns_per_cell * microns_per_cell * Int(squared_cells)).isqrt())
}

// The plan is carved in mirror image, since turning the cake out mirrors it again.
pub fn carve(plan: Plan, basin: Basin) -> Mold {
  grooves = groove_depths(plan)
  Mold {
    depths: Grid.filled_by((x, y) => i32(basin.at(mirrored(x), y)) + grooves.at(mirrored(x), y)),
  }
}

// The mold is turned over from side to side, and the cake drops out.
pub fn Mold.turn_out(self) -> Cake {
  claim every x: Coordinate, y: Coordinate {
    result.heights.at(x, y) == @depths.at(side - 1 - x, y)
  }

  Cake { heights: Grid.filled_by((x, y) => @depths.at(mirrored(x), y)) }
}

pub fn mirrored(x: Coordinate) -> Coordinate { side - 1 - x }

// The cake is raised just where the plan was marked, and not in the mirror image of that place.
pub proof fn cake_reads_as_drawn(plan: Plan, basin: Basin, x: Coordinate, y: Coordinate) {
  relief = carve(plan, basin).turn_out().heights.at(x, y) - basin.at(x, y)
  claim relief == groove_depths(plan).at(x, y)
  claim if plan.at(x, y) == :groove { 0 < relief <= deepest_groove } else { relief == 0 }
}

// Widening a mark never makes any part of it shallower.
pub proof fn wider_is_never_shallower(plan: Plan, wider: Plan, x: Coordinate, y: Coordinate) {
  require every column: Coordinate, row: Coordinate {
    if plan.at(column, row) == :groove { wider.at(column, row) == :groove }
  }

  claim groove_depths(wider).at(x, y) >= groove_depths(plan).at(x, y)
}
