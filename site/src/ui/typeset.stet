// Typed lettering takes its shapes from the browser's fonts, so it can be in any script.
import browser
import widgets/toasts
import ../grid { cells_across }
import ../lettering
import ../narrow { Limit }
import ../runs { Run }
import ../vector { Vector }
import ./easel { direction_of }
import ./studio

pub view LetteringForm() {
  var text = ""

  <form on.submit={carve_or_refuse(@text)}>
    <input
      aria-label="Lettering"
      dir="auto"
      placeholder="Type a name or a wish"
      value={edit @text}
    />
    <button disabled={@text.is_blank()}>"Carve it"</button>
  </form>
}

fn carve_or_refuse(text: Str) {
  match typeset(text, studio.limit) {
    some(letters) => studio.letter_emblem(letters)
    none =>
      toasts.show("The letters would be too small. Use fewer, or lower the limit.", kind: :warning)
  }
}

const font = "100px sans-serif"

// These are in the font's pixels. The gap is between one line's ink and the next's.
const line_gap = 20.0
const least_reach = 25.0

// An outline makes thin strokes wide enough for dough. A bold font would close the letters' holes.
// Its width is in cells, and half of that is outside the letter.
const outline = 3.5

// Returns none if the letters would be too small for the limit.
fn typeset(text: Str, limit: Limit) -> List<Run>? {
  lines = lettering.lines_of(text)
  pen = OffscreenCanvas(cells_across, cells_across).get_context("2d")
    else panic("a new canvas has a 2D context")
  pen.font = font

  // Letters that nearly touch would leave slivers between them.
  pen.letter_spacing = "7px"

  // A line is placed by its left end, whichever way it runs.
  pen.text_align = :left
  sizes = lines.map(line => {
    pen.direction = direction_of(line)
    pen.measure_text(line)
  })

  origins = stacked(sizes)
  fit_to_emblem(pen, sizes, origins)
  scale = pen.get_transform().a
  capital_height = pen.measure_text("H").actual_bounding_box_ascent * scale + outline
  if not lettering.is_legible(capital_height, limit) { return none }

  pen.line_width = outline / scale
  pen.line_join = :round
  for index, line in lines {
    pen.direction = direction_of(line)
    pen.fill_text(line, origins[index].x, origins[index].y)
    pen.stroke_text(line, origins[index].x, origins[index].y)
  }

  bytes = pen.get_image_data(0, 0, cells_across, cells_across).data.list()
  lettering.traced((x, y) => bytes[(y * cells_across + x) * 4 + 3] >= 128)
}

// Returns where each line's left end goes, so that their ink is centered. A font's own spacing
// won't do, since it leaves room after the last letter, and none for an accent on a capital.
fn stacked(sizes: [TextMetrics]) -> List<Vector> {
  var origins = List<Vector>(), top = 0.0
  for size in sizes {
    origins.push(Vector {
      x: (size.actual_bounding_box_left - size.actual_bounding_box_right) / 2.0,
      y: top + size.actual_bounding_box_ascent,
    })

    top += size.actual_bounding_box_ascent + size.actual_bounding_box_descent + line_gap
  }

  origins.map(origin => origin - Vector { y: (top - line_gap) / 2.0 })
}

// Scales the lines until the farthest corner of any of them is on the circle.
fn fit_to_emblem(pen: OffscreenCanvasRenderingContext2D, sizes: [TextMetrics], origins: [Vector]) {
  var reach = least_reach
  for index, size in sizes {
    baseline = origins[index].y
    across = origins[index].x + size.actual_bounding_box_right
    down =
      max(size.actual_bounding_box_ascent - baseline, size.actual_bounding_box_descent + baseline)
    reach = max(reach, across.hypot(down))
  }

  pen.translate(cells_across / 2, cells_across / 2)
  pen.scale(lettering.radius / reach, lettering.radius / reach)
}
