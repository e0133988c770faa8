// Paints the baked cake, as someone at the table would see it.
import shading { Rgb, Vec2, mix, noise, rgb, saturate, smoothstep, vec2, vec3 }
import ../grid { Coordinate, Grid, cells_across, cells_per_mm }
import ../mold { Cake }
import ./light { Surface, in_cells }
import ./pixels { Picture, after, hex, softened }

// The picture is drawn smaller than this, which smooths its outline.
const pixels_per_cell = 2
const picture_width = cells_across * pixels_per_cell

const to_eye = vec3(0, 0.62, 0.78)
const to_plate = vec3(-0.5, 0.85, 0.1)

// The middle of the cake's base is this far down the picture.
pub const base_share = 0.57

const crust_color = hex(0xecb356)
const glaze_color = hex(0xd07a1c)
const scorch_color = hex(0x9c470e)
const shade_color = rgb(0.66, 0.53, 0.42)
const lamp_color = rgb(0.48, 0.64, 0.76)
const gloss_color = rgb(0.5, 0.48, 0.42)

pub fn paint(cake: Cake) -> Picture {
  surface = Surface(Grid.filled_by((x, y) => in_cells(cake.heights.at(x, y))))
  var surroundings = copy surface.heights
  for _ in 0..12 { surroundings = softened(surroundings) }
  top = F32(cake.height * cells_per_mm)
  colors = Grid.filled_by((x, y) => color_at(surface, top, surroundings.at(x, y), x, y))

  var picture = Picture.clear(picture_width)
  for column in 0..picture_width { paint_column(edit picture, column, surface.heights, colors) }
  picture
}

fn color_at(
  surface: Surface,
  top: F32,
  surrounding_height: F32,
  x: Coordinate,
  y: Coordinate,
) -> Rgb {
  (height, normal) = (surface.heights.at(x, y), surface.normal(x, y))
  prominence = height - surrounding_height
  is_on_top = smoothstep(-6, 0, height - top)
  crease = smoothstep(0, -1.6, prominence) * is_on_top
  behind_ridge = smoothstep(0.2, 3.5, surface.heights.at(max(x - 4, 0), max(y - 5, 0)) - height)

  // The plate throws some light back onto the side that faces us.
  from_lamp = light.brightness(normal) * (1 - 0.5 * crease) * (1 - 0.75 * behind_ridge * is_on_top)
  brightness = from_lamp + 0.5 * saturate(normal.dot(to_plate)) * (1 - is_on_top)
  lit = baked(vec2(F32(x), F32(y)), height, height - top, prominence * is_on_top)
    * (shade_color + lamp_color * brightness)
  lit + gloss_color * light.gloss(normal, vec3(0, 0, 1)) * is_on_top
}

// The egg wash catches on whatever stands highest, and the oven browns that most, and the foot too.
fn baked(point: Vec2, height: F32, relief: F32, prominence: F32) -> Rgb {
  mottle = noise(point * 0.018) * 0.7 + noise(point * 0.09) * 0.3
  glaze = smoothstep(0.4, 2.2, relief) * 0.8 + smoothstep(45, 0, height) * 0.6 + mottle * 0.3
  scorch = smoothstep(1, 5, relief) * (smoothstep(0.3, 2.6, prominence) * 0.5 + mottle * 0.4)
  crumb = 0.97 + 0.06 * noise((point + vec2(0, height)) * 0.6)
  crust_color.mix(glaze_color, glaze).mix(scorch_color, scorch) * crumb
}

// Goes from the front of the cake to the back, and paints whatever shows above what's nearer.
fn paint_column(edit picture: Picture, column: Int, heights: Grid<F32>, colors: Grid<Rgb>) {
  var painted_up_to = picture_width
  for step in reverse 0..picture_width {
    // A pixel that falls between two cells takes their average.
    (x, y) = (column / pixels_per_cell, step / pixels_per_cell)
    next_x = if column % pixels_per_cell == 0 { x } else { after(x) }
    next_y = if step % pixels_per_cell == 0 { y } else { after(y) }
    height = mix(heights.at(x, y), heights.at(next_x, next_y), 0.5)
    if height < 2 { continue }

    color = colors.at(x, y).mix(colors.at(next_x, next_y), 0.5).opaque()
    top = row_for(step, height)
    for row in top..min(painted_up_to, row_for(step, 0)) { picture.set(column, row, color) }
    painted_up_to = min(painted_up_to, top)
  }
}

fn row_for(step: Int, height: F32) -> Int {
  from_base = F32(step - picture_width / 2) * to_eye.z - height * F32(pixels_per_cell) * to_eye.y
  (F32(picture_width) * base_share + from_base).to_int_clamped(0, picture_width)
}
