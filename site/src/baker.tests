// What the page tests do at the bench. Points are in cells from the center, as on the mold.
import json
import test_tabs { BrowserTab, TestColor, TestFile, css, open_blank_tab, wait }
import ./carver { cells_of }
import ./design { Design }
import ./grid { Grid, cells_across, cells_per_mm }

pub type Point = (F64, F64)

// This is how a design with nothing drawn is saved.
pub const blank_design = `{}`

pub fn open_empty() -> BrowserTab { open_with_saved(blank_design) }

pub fn open_with_saved(design: Str) -> BrowserTab {
  tab = open_blank_tab()
  tab.store(:local, "design", design)
  tab.visit("/")
  tab
}

// With no saved design, the page shows its sample. With no size, the screen is a desktop's.
pub fn open_touch_screen(design: Str? = none, size: (Int, Int)? = none) -> BrowserTab {
  tab = open_blank_tab()
  tab.add_touch_screen()
  if size is some((width, height)) { tab.resize(width, height) }
  if design is some(text) { tab.store(:local, "design", text) }
  tab.visit("/")
  settle()
  tab
}

pub fn saved_text(tab: BrowserTab) -> Text {
  settle()
  tab.stored(:local, "design") else panic("a design is saved")
}

pub fn saved_design(tab: BrowserTab) -> Design { json.decode<Design>(saved_text(tab)) }

// Gives the worker time to catch up.
pub fn settle() { wait(50ms) }

pub fn on_paper(tab: BrowserTab, point: Point) -> Point {
  scale = tab.bounding_box(css("#paper")).width / 600.0
  ((point.0 + 300.0) * scale, (point.1 + 300.0) * scale)
}

pub fn point_at(tab: BrowserTab, point: Point) {
  (x, y) = on_paper(tab, point)
  tab.point_at(css("#paper"), x, y)
}

pub fn start_stroke(tab: BrowserTab, points: [Point]) {
  point_at(tab, points[0])
  tab.pointer_down()
  for point in points[1..] { point_at(tab, point) }
}

pub fn draw(tab: BrowserTab, points: [Point]) {
  start_stroke(tab, points)
  tab.pointer_up()
}

pub fn paper_color(tab: BrowserTab, point: Point) -> TestColor {
  settle()
  (x, y) = on_paper(tab, point)
  tab.color_at(css("#paper"), x, y)
}

pub fn is_inked(tab: BrowserTab, point: Point) -> Bool {
  color = paper_color(tab, point)
  color.r < 80 and color.b < 80
}

// The block is 668 cells wide.
pub fn mold_color(tab: BrowserTab, point: Point) -> TestColor {
  settle()
  scale = tab.bounding_box(css("#mold")).width / 668.0
  tab.color_at(css("#mold"), (point.0 + 334.0) * scale, (point.1 + 334.0) * scale)
}

pub fn figures(tab: BrowserTab) -> Text {
  settle()
  tab.texts(css(".make dt, .make dd")).join(" ")
}

pub fn choose_limit(tab: BrowserTab, mm: F64) {
  tab.type("Narrowest part allowed", "{(mm * F64(cells_per_mm)).round()}")
}

pub fn carve_lettering(tab: BrowserTab, text: Str) {
  tab.type("Lettering", text)
  tab.click("Carve it")
}

pub const sound = "The mold is sound"

// What Check says: either `sound`, or a sentence for each kind of flaw that it lists.
pub fn verdict(tab: BrowserTab) -> Text {
  settle()
  tab.texts(css(".check strong, .check li small")).join(" ")
}

// Gives the page 10 seconds to finish its files, and fails unless it has saved just this many.
// Chromium encodes a picture in real time, which the page's clock doesn't wait for. Each look at
// the screen lets a little of that pass.
pub fn saved_files(tab: BrowserTab, count: Int) -> List<TestFile> {
  looks = 3000
  for _ in 0..looks {
    if not tab.screen().contains("Making the") and tab.downloads().size >= count { break }
    wait(10s / looks)
  }

  files = tab.downloads()
  if files.size != count { panic("{files.size} files were saved, and not {count}") }
  files
}

// Presses a button, and returns its file. A key can press it while a finger is busy elsewhere.
pub fn save_file(tab: BrowserTab, button: Str, by_key: Bool = false) -> TestFile {
  count = tab.downloads().size
  if by_key { tab.press_in(button, "enter") } else { tab.click(button) }
  saved_files(tab, count + 1)[count]
}

pub fn template(tab: BrowserTab) -> Text { save_file(tab, "Save the template").text() }

// The template's grooves, turned back to the way that they were drawn.
pub fn grooves(tab: BrowserTab) -> Grid<Bool> {
  black = cells_of(template(tab), "grooves")
  Grid.filled_by((x, y) => black.at(cells_across - 1 - x, y))
}
