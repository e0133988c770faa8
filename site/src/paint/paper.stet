// Paints the plan as ink on paper.
import shading { Rgb, Rgba, smoothstep }
import ../blank { Blank }
import ../grid { Coordinate, Grid, cells_across }
import ../plan { Plan }
import ./pixels { Picture, hex, softened, tinted }

const margin_color = hex(0xe9dbbd)
const paper_color = hex(0xfcf6e6)
const frame_color = hex(0xcdb48a)
const ink_color = hex(0x2e2622)

// The sheet as it comes, printed with the blank's outline and grooves.
pub fn sheet(blank: Blank) -> Grid<Rgb> {
  hollow = coverage((x, y) => blank.basin.at(x, y) > 0)
  frame = coverage((x, y) => blank.frame.at(x, y) == :groove)
  Grid.filled_by(
    (x, y) => margin_color.mix(paper_color, hollow.at(x, y)).mix(frame_color, frame.at(x, y))
  )
}

pub fn paint(plan: Plan, blank: Blank, sheet: Grid<Rgb>, tints: Grid<Rgba>) -> Picture {
  ink = coverage((x, y) => plan.at(x, y) != blank.frame.at(x, y))
  Picture.painted(cells_across, (x, y) => {
    inked = sheet.at(x, y).mix(ink_color, smoothstep(0.1, 0.9, ink.at(x, y)))
    tinted(inked, tints.at(x, y))
  })
}

fn coverage(is_covered: pure fn(Coordinate, Coordinate) -> Bool) -> Grid<F32> {
  softened(Grid.filled_by((x, y) => if is_covered(x, y) { F32(1) } else { F32(0) }))
}
