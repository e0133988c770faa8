// One lamp lights both the mold and the cake, from the top left.
import shading { Vec3, saturate, smoothstep, vec3 }
import ../grid { Coordinate, Grid, cells_across }
import ../mold { microns_per_cell }
import ./pixels { after, before, softened }

const to_lamp: Vec3 = vec3(-0.45, -0.5, 0.74).normalize_or_zero()

pub fn in_cells(microns: i32) -> F32 { F32(microns) / F32(microns_per_cell) }

// Heights are in cells. A cell is in shadow if it's below its `skyline`.
pub type Surface { pub readonly heights: Grid<F32>, skyline: Grid<F32> }

// A shadow's edge falls this far for each cell that it crosses. It's steeper than the lamp's angle,
// or the mold's wall would put half of the floor in the dark.
const shadow_fall: F32 = 3.2

pub fn Surface.new(rough_heights: Grid<F32>) -> Surface {
  heights = softened(rough_heights)
  var skyline = heights
  for y in 1..cells_across {
    for x in 1..cells_across {
      skyline.set(x, y, max(heights.at(x, y), skyline.at(x - 1, y - 1) - shadow_fall))
    }
  }

  Surface { heights, skyline }
}

pub fn Surface.normal(self, x: Coordinate, y: Coordinate) -> Vec3 {
  across = @heights.at(before(x), y) - @heights.at(after(x), y)
  down = @heights.at(x, before(y)) - @heights.at(x, after(y))
  vec3(across, down, 2).normalize_or_zero()
}

// This goes from 0 in the open to 1 in full shadow.
pub fn Surface.shadow(self, x: Coordinate, y: Coordinate) -> F32 {
  smoothstep(0, 40, @skyline.at(x, y) - @heights.at(x, y))
}

pub fn brightness(normal: Vec3) -> F32 { saturate(normal.dot(to_lamp)) }

// How much of the lamp a shiny surface reflects toward the eye.
pub fn gloss(normal: Vec3, to_eye: Vec3) -> F32 {
  saturate(normal.dot((to_lamp + to_eye).normalize_or_zero())).powi(36)
}
