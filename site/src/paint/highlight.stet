// Marks the flaws in color, with a glow so that even a speck can be found.
import shading { Rgba, sqrt, transparent }
import ../distance
import ../grid { Grid, cells_across }
import ../patches { Patch }
import ../plan { Material }
import ./pixels { hex }

// In cells.
const glow_reach = 7

// The list of flaws has the same colors, in ui/check.css.
const sliver_color = hex(0xff3b30)
const fine_groove_color = hex(0x1e9bff)

pub fn of(flaws: [Patch]) -> Grid<Rgba> {
  var tints = Grid.filled(transparent)
  for material in Material.all {
    color = if material == :wood { sliver_color } else { fine_groove_color }
    to_flaw = distances_to(flaws.filter(flaw => flaw.material == material)) else continue
    for y in 0..cells_across {
      for x in 0..cells_across {
        strength = strength_at(sqrt(F32(to_flaw.at(x, y))))
        if strength > tints.at(x, y).a { tints.set(x, y, color.with_alpha(strength)) }
      }
    }
  }

  tints
}

fn distances_to(flaws: [Patch]) -> Grid<u16>? {
  if flaws.is_empty() { return none }
  distance.to_nearest(patches.cells_in(flaws), u16(glow_reach * glow_reach))
}

fn strength_at(cells_away: F32) -> F32 {
  if cells_away == 0 { 1 } else { 0.55 * (1 - cells_away / F32(glow_reach)) }
}
