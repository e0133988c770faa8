// Typed lettering takes its shapes from the browser's fonts, so it can be in any script.
import browser
import ../grid { side }
import ../lettering
import ../runs { Run }
import ./studio

pub view LetteringForm() {
  var text = ""

  <form on.submit={studio.letter_emblem(typeset(@text))}>
    <input
      aria-label="Lettering"
      placeholder="Type a name or a wish"
      maxlength="24"
      value={edit @text}
    />
    <button disabled={@text.is_blank()}>"Carve it"</button>
  </form>
}

const font = "100px sans-serif"
const line_height = 100.0

fn typeset(text: Str) -> List<Run> {
  lines = lettering.lines_of(text)
  pen = OffscreenCanvas(side, side).get_context("2d") else panic("a new canvas has a 2D context")
  pen.font = font
  pen.text_align = :center

  // Letters that nearly touch would leave slivers between them.
  pen.letter_spacing = "7px"

  fit_to_emblem(pen, lines.map(line => pen.measure_text(line)))

  // An outline makes thin strokes wide enough for dough. A bold font would close the letters'
  // holes.
  pen.line_width = 3.5 / pen.get_transform().a
  pen.line_join = :round
  for index, line in lines {
    pen.fill_text(line, 0, F64(index) * line_height)
    pen.stroke_text(line, 0, F64(index) * line_height)
  }

  bytes = pen.get_image_data(0, 0, side, side).data.list()
  lettering.traced((x, y) => bytes[(y * side + x) * 4 + 3] >= 128)
}

// Centers the lines, and scales them until the farthest corner of any of them is on the circle.
fn fit_to_emblem(pen: OffscreenCanvasRenderingContext2D, sizes: [TextMetrics]) {
  (some(first), some(last)) = (sizes.first(), sizes.last()) else return
  bottom = F64(sizes.size - 1) * line_height + last.actual_bounding_box_descent
  middle = (bottom - first.actual_bounding_box_ascent) / 2.0
  var reach = line_height / 4.0
  for index, size in sizes {
    baseline = F64(index) * line_height - middle
    across = max(size.actual_bounding_box_left, size.actual_bounding_box_right)
    down =
      max(size.actual_bounding_box_ascent - baseline, size.actual_bounding_box_descent + baseline)
    reach = max(reach, across.hypot(down))
  }

  pen.translate(side / 2, side / 2)
  pen.scale(lettering.radius / reach, lettering.radius / reach)
  pen.translate(0, -middle)
}
