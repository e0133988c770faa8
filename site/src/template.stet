// The mold on paper, as its carver sees it. It's an SVG whose unit is a cell, at true size.
import markup
import ./grid { Coordinate, Grid, cells_across, cells_per_mm, in_mm }
import ./measures { Measures, width_mm }
import ./mold { Basin, mirrored }
import ./narrow { Limit }
import ./plan { Material, Plan }
import ./runs { Run }

// These are in millimeters. The sheet leaves a printer wide margins, on A4 or on Letter.
const sheet_width = 150
const sheet_height = 180
const bar_length = 50

// These are in cells, from the top left of the mold's grid.
const margin = (sheet_width * cells_per_mm - cells_across) / 2
const bar_top = cells_across + 25
const caption_top = bar_top + 70
const line_height = 28

pub fn of(plan: Plan, basin: Basin, caption: [Text]) -> Text {
  (width, height, bar) =
    (sheet_width * cells_per_mm, sheet_height * cells_per_mm, bar_length * cells_per_mm)
  var lines = List<Html>()
  for index, line in caption {
    lines.push("<text x='{cells_across / 2}' y='{caption_top + index * line_height}'>{line}</text>")
  }

  sheet: Html = """
    <svg xmlns="http://www.w3.org/2000/svg" width="{sheet_width}mm" height="{sheet_height}mm" viewBox="{-margin} {-margin / 3} {width} {height}">
    <rect x="{-margin}" y="{-margin / 3}" width="{width}" height="{height}" fill="white"/>
    <path id="outline" fill="#999" d="{path_of(outline(basin))}"/>
    <path id="grooves" fill="black" d="{path_of(grooves(plan))}"/>
    <rect id="bar" x="{(cells_across - bar) / 2}" y="{bar_top}" width="{bar}" height="8" fill="black"/>
    <g font-family="sans-serif" font-size="18" text-anchor="middle">
    <text x="{cells_across / 2}" y="{bar_top + 30}">{bar_length} mm</text>
    {lines}
    </g>
    </svg>
    """
  sheet.xml()
}

pub fn caption(found: Measures, weak_spots: Int, limit: Limit) -> List<Text> {
  var lines: List<Text> = [
    "The pattern is already mirrored. Carve it just as you see it.",
    "The mold is {width_mm} mm wide, and its hollow is {found.depth} mm deep.",
    "A cake weighs about {found.cake_grams} g: {found.dough_grams} g of dough and {found.filling_grams} g of filling.",
    "Print at 100%, and check the bar with a ruler.",
  ]
  if weak_spots > 0 {
    lines.push(
      "Unrepaired: it has {weak_spots.with_noun("weak spot")} at a limit of {in_mm(limit)}."
    )
  }

  lines
}

fn grooves(plan: Plan) -> List<Run> {
  claim every x: Coordinate, y: Coordinate {
    (any run in result { run.covers(x, y) }) == (plan.at(cells_across - 1 - x, y) == :groove)
  }

  mirrored_runs((x, y) => plan.at(x, y) == :groove)
}

// The hollow's outermost cells.
fn outline(basin: Basin) -> List<Run> {
  mirrored_runs((x, y) => {
    neighbors = [(x - 1, y), (x + 1, y), (x, y - 1), (x, y + 1)]
    is_hollow(basin, x, y) and not neighbors.all(it => is_hollow(basin, it.0, it.1))
  })
}

fn is_hollow(basin: Basin, x: Int, y: Int) -> Bool {
  0 <= x < cells_across and 0 <= y < cells_across and basin.at(x, y) > 0
}

fn mirrored_runs(is_inked: pure fn(Coordinate, Coordinate) -> Bool) -> List<Run> {
  inked: Plan = Grid.filled_by((x, y) => if is_inked(mirrored(x), y) { :groove } else { :wood })
  runs.between(Grid.filled(Material.wood), inked)
}

// The runs share one path, so that no seam shows between their rows.
fn path_of(inked: [Run]) -> Text {
  inked.map(run => "M{run.first} {run.y}H{run.last + 1}v1H{run.first}z").join("")
}
