// Paints the mold as a block of pearwood.
import shading { Rgb, Rgba, Vec2, fract, noise, rgb, saturate, smoothstep, vec2, vec3 }
import ../grid { Coordinate, Grid, cells_across, cells_per_mm }
import ../mold { Mold, mirrored }
import ./light { Surface, in_cells }
import ./pixels { Picture, hex, tinted }

// The block reaches this far beyond the grid on each side.
const margin = 34
pub const block_width = cells_across + 2 * margin

const corner_radius: F32 = 96
const bevel: F32 = 12
const hanging_hole = vec2(-268, -268)

const early_wood = hex(0xc68a52)
const late_wood = hex(0x8f5528)
const shade_color = rgb(0.46, 0.37, 0.32)
const lamp_color = rgb(0.73, 0.83, 0.88)

// The block before it's carved.
pub fn block() -> Picture {
  Picture.painted(block_width, (x, y) => {
    point = vec2(F32(x), F32(y)) - F32(block_width) / 2
    normal =
      vec3(edge_rise(point, vec2(-1, 0)), edge_rise(point, vec2(0, -1)), 1).normalize_or_zero()
    lit(grain(point), light.brightness(normal)).with_alpha(saturate(inset(point)))
  })
}

// How far inside the block's edge a point is.
fn inset(point: Vec2) -> F32 {
  straight_part = F32(block_width) / 2 - corner_radius - 1
  from_corner = point.map(it => max(it.abs() - straight_part, 0))
  min(corner_radius - from_corner.length(), (point - hanging_hole).length() - 13)
}

fn edge_rise(point: Vec2, step: Vec2) -> F32 { edge_height(point + step) - edge_height(point) }
fn edge_height(point: Vec2) -> F32 { -bevel * saturate(1 - inset(point) / bevel).powi(2) }

fn grain(point: Vec2) -> Rgb {
  wander = noise(point * vec2(0.005, 0.0022) + 7) * 7 + noise(point * vec2(0.03, 0.01)) * 0.6
  year = fract(point.x / 27 + wander)
  ring = smoothstep(0.1, 0.85, year) * smoothstep(1, 0.85, year)
  fiber = noise(point * vec2(0.7, 0.025))
  early_wood.mix(late_wood, ring * 0.26 + fiber * 0.24 + noise(point * 0.004) * 0.3)
}

fn lit(color: Rgb, brightness: F32) -> Rgb { color * (shade_color + lamp_color * brightness) }

// Paints the carving onto a picture of the block. The tints lie the same way as the plan.
pub fn paint(mold: Mold, tints: Grid<Rgba>, take picture: Picture) -> Picture {
  surface = Surface(Grid.filled_by((x, y) => -in_cells(mold.depths.at(x, y))))
  floor = F32(mold.depth * cells_per_mm)
  for y in 0..cells_across {
    for x in 0..cells_across {
      if surface.heights.at(x, y) == 0 { continue }
      bare = picture.at(x + margin, y + margin).rgb()
      color = tinted(carved(bare, surface, floor, x, y), tints.at(mirrored(x), y))
      picture.set(x + margin, y + margin, color)
    }
  }

  picture
}

fn carved(bare: Rgb, surface: Surface, floor: F32, x: Coordinate, y: Coordinate) -> Rgb {
  normal = surface.normal(x, y)
  in_the_open = 1 - 0.7 * surface.shadow(x, y)

  // Less light finds its way down a deeper groove.
  groove_depth = max(-surface.heights.at(x, y) - floor, 0)
  reach = 1 - 0.46 * groove_depth / (groove_depth + 3.5)

  sheen = light.gloss(normal, vec3(0, 0, 1)) * in_the_open * 0.14
  lit(bare, light.brightness(normal) * in_the_open) * reach + sheen
}
