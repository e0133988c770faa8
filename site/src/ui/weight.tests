// Bolder and Finer. A millimeter is 5 cells.
import test_tabs { BrowserTab, becomes_true, css, open_blank_tab }
import ../baker { Point, draw, is_inked, open_empty, settle }
import ../carver { cells_of }
import ../grid { Grid, side }

with test_tabs

const bolder = "Make the emblem bolder"
const finer = "Make the emblem finer"
const border_bolder = "Make the border bolder"
const border_finer = "Make the border finer"

fn enabled(tab: BrowserTab) -> List<Text> {
  [bolder, finer, border_bolder, border_finer]
    .filter(it => not tab.is_disabled(it))
    .map(it => Text(it))
}

fn draw_at(tab: BrowserTab, width: Int, points: [Point]) {
  tab.type("Width", "{width}")
  draw(tab, points)
}

fn verdict(tab: BrowserTab) -> Text {
  settle()
  tab.texts(css(".check strong")).join(", ")
}

const sound = "The mold is sound"

fn save(tab: BrowserTab, button: Str) -> List<u8> {
  count = tab.downloads().size
  tab.click(button)
  if not becomes_true(10s, () => tab.downloads().size > count) { panic("no file was saved") }
  tab.downloads()[count].body
}

fn template(tab: BrowserTab) -> Text { save(tab, "Save the template").utf8_lossy() }

// The template's grooves, turned back to the way that they were drawn.
fn grooves(tab: BrowserTab) -> Grid<Bool> {
  black = cells_of(template(tab), "grooves")
  Grid.filled_by((x, y) => black.at(side - 1 - x, y))
}

// How many cells are cut in this column, within 12 mm of the center's row.
fn thickness(cut: Grid<Bool>, x: Int) -> Int {
  List.filled_by(120, step => cut.at(300 + x, 240 + step)).count(it => it)
}

const level: List<Point> = [(-40.0, 0.0), (40.0, 0.0)]

test "two presses of Bolder make a hairline just what it would be if it were drawn at 1.4 mm" {
  set_time_limit(3m)
  tab = open_empty()
  expect enabled(tab) == []
  draw_at(tab, 3, level)
  expect verdict(tab) == "1 fine groove" and enabled(tab) == [bolder]
  tab.click(bolder)
  expect verdict(tab) == "1 fine groove" and thickness(grooves(tab), 0) == 5
  tab.click(bolder)
  expect verdict(tab) == sound and enabled(tab) == [bolder, finer]
  expect tab.texts(css("#width")) == ["0.6 mm"] and tab.value("Width") == "3"
  emboldened = template(tab)

  draw(tab, [(60.0, 0.0), (100.0, 0.0)])
  expect [0, 80].map(x => thickness(grooves(tab), x)) == [7, 3]

  tab.click("Blank mold")
  draw_at(tab, 7, level)
  is_same = template(tab) == emboldened
  expect is_same
}

test "each press is one step of Undo and of Redo" {
  set_time_limit(3m)
  tab = open_empty()
  for y in [-10.0, 10.0] { draw(tab, [(-40.0, y), (40.0, y)]) }
  expect verdict(tab) == sound
  drawn = template(tab)
  tab.double_click(bolder)
  expect verdict(tab) == "1 sliver" and thickness(grooves(tab), 0) == 2 * 15
  tab.click("Undo")
  expect thickness(grooves(tab), 0) == 2 * 13
  tab.click("Undo")
  is_back = template(tab) == drawn
  expect is_back and verdict(tab) == sound
  for _ in 0..2 { tab.click("Redo") }
  expect verdict(tab) == "1 sliver"
}

test "a dot that has reached an end stays there, while another goes on changing" {
  set_time_limit(3m)
  tab = open_empty()
  draw_at(tab, 37, [(-49.5, 0.5)])
  draw_at(tab, 11, [(50.5, 0.5)])
  for (button, widths) in [(bolder, (39, 13)), (bolder, (39, 15)), (finer, (37, 13))] {
    tab.click(button)
    cut = grooves(tab)
    expect (thickness(cut, -50), thickness(cut, 50)) == widths
  }

  tab.click("Blank mold")
  draw_at(tab, 39, [(0.0, 0.0)])
  expect enabled(tab) == [finer]
}

test "a press drops its own zone's repairs and says so, and Undo brings them back" {
  set_time_limit(3m)
  notice = "The emblem’s marks were carved afresh, without their repairs."
  tab = open_empty()
  draw_at(tab, 3, [(0.0, -180.0), (0.0, -220.0)])
  draw(tab, level)
  tab.click(bolder)
  expect verdict(tab) == "1 fine groove, 12 fine grooves"
  tab.click("Repair all")
  repaired = template(tab)
  expect not is_inked(tab, (0.0, 0.0)) and not tab.is_visible(notice)
  tab.click(bolder)
  expect tab.is_visible(notice) and verdict(tab) == sound and thickness(grooves(tab), 0) == 7
  tab.click("Undo")
  is_back = template(tab) == repaired
  expect is_back
}

test "the keys go on working when a press disables its own button" {
  set_time_limit(2m)
  tab = open_empty()
  tab.resize(1280, 800)
  draw_at(tab, 37, [(0.0, 0.0)])
  tab.press_in(bolder, "enter")
  expect enabled(tab) == [finer]
  settle()
  tab.press("ctrl+z")
  expect enabled(tab) == [bolder, finer]
  tab.press_in(bolder, "space")
  settle()
  tab.press("tab")
  expect enabled(tab) == [finer] and tab.is_focused(finer)
}

test "on a phone, each button is big enough for a finger, and fits" {
  set_time_limit(2m)
  tab = open_blank_tab()
  tab.add_touch_screen()
  tab.resize(320, 640)
  tab.visit("/")
  for button in [bolder, finer, border_bolder, border_finer] {
    box = tab.bounding_box(button)
    expect min(box.width, box.height) >= 44.0 and box.x >= 0.0 and box.x + box.width <= 320.0
  }

  tab.tap("Clouds")
  for _ in 0..4 { tab.tap(border_finer) }
  expect enabled(tab) == [bolder, finer, border_bolder]
}
