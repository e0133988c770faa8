// Carving a plan into a mold, and turning a cake out of that. Depths and heights are in microns.
import ./distance { squared_distance }
import ./grid { Coordinate, Grid, cells_across, cells_per_mm }
import ./plan { Plan }

pub const microns_per_mm = 1000
pub const microns_per_cell = microns_per_mm / cells_per_mm

// How far down the hollow's floor is. These are in millimeters.
pub const least_depth = 16
pub const usual_depth = 26
pub const greatest_depth = 36

pub type Depth = Int where least_depth <= it <= greatest_depth

// A groove that's over 8 mm wide gets a flat bottom at this depth.
pub const deepest_groove = 4000

// The hollow that holds the dough, at the usual depth and before any pattern is cut in its floor.
pub type Basin = Grid<BasinDepth>
pub type BasinDepth = u16 where it <= basin_floor
pub const basin_floor = usual_depth * microns_per_mm

// The mold as its carver sees it, looking into the hollow.
pub type Mold { pub readonly depth: Depth, pub readonly depths: Grid<i32> }
  claim every x: Coordinate, y: Coordinate {
    0 <= @depths.at(x, y) <= @depth * microns_per_mm + deepest_groove
  }

// The cake as it lies on the plate. Its pattern stands on a top that's `height` millimeters up.
pub type Cake { pub readonly height: Depth, pub readonly heights: Grid<i32> }

// Walls slope at 45 degrees, so each cell is as deep as it's far from the nearest wood.
fn groove_depths(plan: Plan) -> Grid<u16> {
  claim every x: Coordinate, y: Coordinate { (result.at(x, y) > 0) == (plan.at(x, y) == :groove) }
  claim every x: Coordinate, y: Coordinate {
    has_room_for(result.at(x, y), plan, x, y) and not has_room_for(result.at(x, y) + 1, plan, x, y)
  }

  reach = deepest_groove / microns_per_cell
  wood = Grid.filled_by((x, y) => plan.at(x, y) == :wood)
  to_wood = distance.to_nearest(wood, u16(reach * reach))
  Grid.filled_by((x, y) => root_in_microns(to_wood.at(x, y)))
}

// Whether a cell can be this deep, with no wall steeper than 45 degrees.
spec fn has_room_for(depth: Int, plan: Plan, x: Int, y: Int) -> Bool {
  depth <= deepest_groove and every wood_x: Coordinate, wood_y: Coordinate {
    if plan.at(wood_x, wood_y) == :wood {
      depth * depth <= microns_per_cell * microns_per_cell * squared_distance(x, y, wood_x, wood_y)
    }
  }
}

fn root_in_microns(squared_cells: u16) -> u16 {
  if squared_cells == 0 { return 0 }
  u16((microns_per_cell * microns_per_cell * Int(squared_cells)).isqrt())
}

// A cell of the basin, in a hollow of this depth.
fn scaled(usual: BasinDepth, depth: Depth) -> i32 {
  // It's in proportion, to the nearest micron.
  claim 2 * (result * usual_depth - usual * depth).abs() <= usual_depth

  // The wall keeps its outline, and the floor is just as deep as was asked.
  claim (result > 0) == (usual > 0) and 0 <= result <= depth * microns_per_mm
  claim if usual == basin_floor { result == depth * microns_per_mm }

  (i32(usual) * i32(depth) + usual_depth / 2) / usual_depth
}

// The plan is carved in mirror image, since turning the cake out mirrors it again.
pub fn carve(plan: Plan, basin: Basin, depth: Depth) -> Mold {
  claim result.depth == depth

  grooves = groove_depths(plan)
  Mold {
    depth,
    depths: Grid.filled_by(
      (x, y) => scaled(basin.at(mirrored(x), y), depth) + grooves.at(mirrored(x), y)
    ),
  }
}

// The mold is turned over from side to side, and the cake drops out.
pub fn Mold.turn_out(self) -> Cake {
  claim every x: Coordinate, y: Coordinate {
    result.heights.at(x, y) == @depths.at(cells_across - 1 - x, y)
  }

  Cake { height: @depth, heights: Grid.filled_by((x, y) => @depths.at(mirrored(x), y)) }
}

pub fn mirrored(x: Coordinate) -> Coordinate { cells_across - 1 - x }

// The cake is raised just where the plan was marked, and not in the mirror image of that place.
// It's raised by the same amount whatever the hollow's depth.
pub proof fn cake_reads_as_drawn(
  plan: Plan,
  basin: Basin,
  depth: Depth,
  x: Coordinate,
  y: Coordinate,
) {
  relief = carve(plan, basin, depth).turn_out().heights.at(x, y) - scaled(basin.at(x, y), depth)
  claim relief == groove_depths(plan).at(x, y)
  claim if plan.at(x, y) == :groove { 0 < relief <= deepest_groove } else { relief == 0 }
}

// Widening a mark never makes any part of it shallower.
pub proof fn wider_is_never_shallower(plan: Plan, wider: Plan, x: Coordinate, y: Coordinate) {
  require every column: Coordinate, row: Coordinate {
    if plan.at(column, row) == :groove { wider.at(column, row) == :groove }
  }

  claim groove_depths(wider).at(x, y) >= groove_depths(plan).at(x, y)
}
