// What the page tests do at the bench. Points are in cells from the center, as on the mold.
import test_tabs { BrowserTab, TestColor, becomes_true, css, open_blank_tab, wait }
import ./carver { cells_of }
import ./grid { Grid, side }

pub type Point = (F64, F64)

// Opens the page with nothing drawn.
pub fn open_empty() -> BrowserTab {
  tab = open_blank_tab()
  tab.store(:local, "design", `{}`)
  tab.visit("/")
  tab
}

// Gives the worker time to catch up.
pub fn settle() { wait(50ms) }

pub fn on_paper(tab: BrowserTab, point: Point) -> Point {
  scale = tab.bounding_box(css("#paper")).width / 600.0
  ((point.0 + 300.0) * scale, (point.1 + 300.0) * scale)
}

pub fn point_at(tab: BrowserTab, point: Point) {
  (x, y) = on_paper(tab, point)
  tab.point_at(css("#paper"), x, y)
}

pub fn start_stroke(tab: BrowserTab, points: [Point]) {
  point_at(tab, points[0])
  tab.pointer_down()
  for point in points[1..] { point_at(tab, point) }
}

pub fn draw(tab: BrowserTab, points: [Point]) {
  start_stroke(tab, points)
  tab.pointer_up()
}

pub fn paper_color(tab: BrowserTab, point: Point) -> TestColor {
  settle()
  (x, y) = on_paper(tab, point)
  tab.color_at(css("#paper"), x, y)
}

pub fn is_inked(tab: BrowserTab, point: Point) -> Bool {
  color = paper_color(tab, point)
  color.r < 80 and color.b < 80
}

// The block is 668 cells wide.
pub fn mold_color(tab: BrowserTab, point: Point) -> TestColor {
  settle()
  scale = tab.bounding_box(css("#mold")).width / 668.0
  tab.color_at(css("#mold"), (point.0 + 334.0) * scale, (point.1 + 334.0) * scale)
}

pub fn save(tab: BrowserTab, button: Str) -> List<u8> {
  count = tab.downloads().size
  tab.click(button)
  if not becomes_true(10s, () => tab.downloads().size > count) { panic("no file was saved") }
  tab.downloads()[count].body
}

pub fn template(tab: BrowserTab) -> Text { save(tab, "Save the template").utf8_lossy() }

// The template's grooves, turned back to the way that they were drawn.
pub fn grooves(tab: BrowserTab) -> Grid<Bool> {
  black = cells_of(template(tab), "grooves")
  Grid.filled_by((x, y) => black.at(side - 1 - x, y))
}
