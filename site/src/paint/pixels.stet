// What the painters share. Colors are mixed as the screen shows them, with no gamma correction.
import shading { Rgb, Rgba, rgb }
import ../grid { Coordinate, Grid, cells_across }

// A square picture, with bytes for the red, green, blue and opacity of each pixel.
pub data Picture { width: Int, bytes: List<u8> }

pub fn Picture.clear(width: Int) -> Picture {
  Picture { width, bytes: List.filled(width * width * 4, u8(0)) }
}

pub fn Picture.painted(width: Int, color_at: fn(Int, Int) -> Rgba) -> Picture {
  var picture = Picture.clear(width)
  for y in 0..width {
    for x in 0..width { picture.set(x, y, color_at(x, y)) }
  }

  picture
}

pub fn Picture.turned_over(self) -> Picture {
  Picture.painted(@width, (x, y) => @at(@width - 1 - x, y))
}

pub fn Picture.at(self, x: Int, y: Int) -> Rgba {
  Rgba.from_bytes(@bytes.le32((y * @width + x) * 4) else panic("the pixel is in the picture"))
}

pub fn Picture.set(edit self, x: Int, y: Int, color: Rgba) {
  packed = color.to_bytes()
  for channel in 0..4 {
    @bytes[(y * @width + x) * 4 + channel] = u8.wrap(packed >> (8 * channel))
  }
}

// A color as CSS writes it, 0xrrggbb.
pub fn hex(code: u32) -> Rgb {
  rgb(F32(code >> 16), F32((code >> 8) & 255), F32(code & 255)) / 255
}

pub fn tinted(color: Rgb, tint: Rgba) -> Rgba { color.mix(tint.rgb(), tint.a).opaque() }

// Blurs the values a little, so that the cells' square edges don't show.
pub fn softened(values: Grid<F32>) -> Grid<F32> {
  across = Grid.filled_by(
    (x, y) => (values.at(before(x), y) + values.at(x, y) + values.at(after(x), y)) / 3
  )
  Grid.filled_by((x, y) => (across.at(x, before(y)) + across.at(x, y) + across.at(x, after(y))) / 3)
}

pub fn before(coordinate: Coordinate) -> Coordinate { max(coordinate - 1, 0) }
pub fn after(coordinate: Coordinate) -> Coordinate { min(coordinate + 1, cells_across - 1) }
