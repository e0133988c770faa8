// The table on Mid-Autumn night, where the cake is served.
import browser
import math { tau }
import shading

pub const width = 1200.0
pub const height = 900.0
pub const plate_x = 600.0
pub const plate_y = 580.0

const table_y = 255.0

pub type Pen = CanvasRenderingContext2D

pub fn draw(pen: Pen) {
  draw_sky(pen)
  draw_moon(pen, 1060.0, 125.0)
  draw_hills(pen)
  draw_table(pen)
  draw_lantern(pen, 190.0, 74.0, 30.0)
  draw_lantern(pen, 92.0, 128.0, 50.0)
  draw_plate(pen)
  scatter_osmanthus(pen)
}

fn draw_sky(pen: Pen) {
  fill_band(pen, 0.0, table_y, "#0d1330", "#33427a")
  pen.fill_style = "rgb(255 244 214 / 0.55)"
  for star in 0..60 {
    fill_circle(pen, chance(star, 0) * width, chance(star, 1) * table_y, 0.5 + chance(star, 2))
  }
}

fn draw_moon(pen: Pen, x: F64, y: F64) {
  fill_glow(pen, x, y, 260.0, "255 232 170")
  pen.fill_style = "#fdf0c8"
  fill_circle(pen, x, y, 82.0)
  pen.fill_style = "rgb(205 175 115 / 0.16)"
  for (right, down, radius) in [
    (-26.0, -28.0, 25.0), (-42.0, 4.0, 17.0), (22.0, -12.0, 19.0), (10.0, 42.0, 11.0),
  ] {
    fill_circle(pen, x + right, y + down, radius)
  }
}

fn draw_hills(pen: Pen) {
  for range, color in ["#222d5a", "#171f44"] {
    pen.fill_style = color
    pen.begin_path()
    pen.move_to(0, table_y)
    for x in 0..=1200 by 8 {
      rise = F64(shading.noise(shading.vec2(F32(x) / 130, F32(range) * 9)))
      pen.line_to(x, table_y - 8.0 - rise * (80.0 - 36.0 * F64(range)))
    }

    pen.line_to(width, table_y)
    pen.fill()
  }
}

fn draw_table(pen: Pen) {
  fill_band(pen, table_y, height, "#3c0f14", "#781d1c")
  pen.fill_style = "rgb(240 190 100 / 0.45)"
  pen.fill_rect(0, table_y, width, 2)
}

fn draw_lantern(pen: Pen, x: F64, y: F64, radius: F64) {
  fill_glow(pen, x, y, radius * 2.6, "255 110 60")
  pen.fill_style = "#d9a441"
  pen.fill_rect(x - 1.0, 0, 2, y + radius * 1.3)
  pen.fill_rect(x - radius * 0.36, y - radius * 0.95, radius * 0.72, radius * 1.9)
  pen.fill_rect(x - radius * 0.07, y + radius * 1.2, radius * 0.14, radius * 0.6)
  for (share, color) in [
    (1.0, "#c8322a"), (0.76, "#e04b30"), (0.48, "#f26c3a"), (0.17, "#fc9450"),
  ] {
    pen.fill_style = color
    fill_ellipse(pen, x, y, radius * share, radius * 0.82)
  }
}

fn draw_plate(pen: Pen) {
  fill_shadow(pen, plate_x + 14.0, plate_y + 26.0, 420.0)
  rings = [
    (10.0, 382.0, "#5f8577"), (0.0, 384.0, "#d9bd7c"), (0.0, 379.0, "#c3dccd"),
    (4.0, 338.0, "#9dbfae"), (8.0, 333.0, "#b3d1c0"),
  ]
  for (down, radius, color) in rings {
    pen.fill_style = color
    fill_ellipse(pen, plate_x, plate_y + down, radius, radius * flattening)
  }
}

fn scatter_osmanthus(pen: Pen) {
  for flower in 0..22 {
    from_edge = 25.0 + chance(flower, 3) * 165.0
    x = if flower % 2 == 0 { from_edge } else { width - from_edge }
    y = table_y + 60.0 + F64(flower) * 25.0 + chance(flower, 4) * 40.0
    size = 4.0 + chance(flower, 5) * 3.5
    pen.fill_style = "#f2bd4e"
    for petal in 0..4 {
      angle = (F64(petal) / 4.0 + chance(flower, 6)) * tau
      fill_ellipse(
        pen,
        x + angle.cos() * size * 1.3,
        y + angle.sin() * size,
        size * 0.9,
        size * 0.7,
      )
    }

    pen.fill_style = "#c97a1e"
    fill_circle(pen, x, y, size * 0.5)
  }
}

// A circle on the table looks this much flatter than it's wide.
pub const flattening = 0.78

// A soft shadow on the table.
pub fn fill_shadow(pen: Pen, x: F64, y: F64, radius: F64) {
  shade = pen.create_radial_gradient(0, 0, radius * 0.78, 0, 0, radius)
  shade.add_color_stop(0, "rgb(20 14 8 / 0.6)")
  shade.add_color_stop(1, "rgb(20 14 8 / 0)")
  pen.save()
  pen.translate(x, y)
  pen.scale(1, flattening)
  pen.fill_style = shade
  fill_circle(pen, 0.0, 0.0, radius)
  pen.restore()
}

fn fill_glow(pen: Pen, x: F64, y: F64, radius: F64, channels: Str) {
  glow = pen.create_radial_gradient(x, y, 0, x, y, radius)
  glow.add_color_stop(0, "rgb({channels} / 0.6)")
  glow.add_color_stop(0.5, "rgb({channels} / 0.14)")
  glow.add_color_stop(1, "rgb({channels} / 0)")
  pen.fill_style = glow
  fill_circle(pen, x, y, radius)
}

fn fill_band(pen: Pen, top: F64, bottom: F64, top_color: Str, bottom_color: Str) {
  band = pen.create_linear_gradient(0, top, 0, bottom)
  band.add_color_stop(0, top_color)
  band.add_color_stop(1, bottom_color)
  pen.fill_style = band
  pen.fill_rect(0, top, width, bottom - top)
}

fn fill_circle(pen: Pen, x: F64, y: F64, radius: F64) { fill_ellipse(pen, x, y, radius, radius) }

fn fill_ellipse(pen: Pen, x: F64, y: F64, across: F64, down: F64) {
  pen.begin_path()
  pen.ellipse(x, y, across, down, 0, 0, tau)
  pen.fill()
}

// A number from 0 to 1 that looks random, and is the same in every frame.
fn chance(item: Int, purpose: Int) -> F64 { F64(shading.random(item * 8 + purpose)) }
