// Bolder and Finer, which nudge a zone's marks. A millimeter is 5 cells.
import test_tabs { BrowserTab, css, open_tab }
import ../baker {
  Point, carve_lettering, choose_limit, draw, grooves, is_inked, mold_color, open_empty,
  open_touch_screen, save_file, settle, sound, start_stroke, template, verdict,
}
import ../grid { Grid, cells_across, center_of }
import ../miller { height_at, read_stl }

with test_tabs

const bolder = "Make the emblem bolder"
const finer = "Make the emblem finer"
const border_bolder = "Make the border bolder"
const border_finer = "Make the border finer"

fn enabled(tab: BrowserTab) -> List<Text> {
  [bolder, finer, border_bolder, border_finer]
    .filter(it => not tab.is_disabled(it))
    .map(it => Text(it))
}

fn draw_at(tab: BrowserTab, width: Int, points: [Point]) {
  tab.type("Width", "{width}")
  draw(tab, points)
}

// How many cells are cut in this column, within 12 mm of the center's row.
fn thickness(cut: Grid<Bool>, x: Int) -> Int {
  List.filled_by(120, step => cut.at(300 + x, 240 + step)).count(it => it)
}

// How many cells differ, of those that are this near to the center.
fn changed_within(radius: F64, before: Grid<Bool>, after: Grid<Bool>) -> Int {
  var count = 0
  for y in 0..cells_across {
    for x in 0..cells_across {
      if center_of(x, y).length() < radius and before.at(x, y) != after.at(x, y) { count += 1 }
    }
  }

  count
}

const level: List<Point> = [(-40.0, 0.0), (40.0, 0.0)]

test "two nudges by Bolder make a hairline just what it would be if it were drawn at 1.4 mm" {
  set_time_limit(3m)
  tab = open_empty()
  expect enabled(tab) == []
  draw_at(tab, 3, level)
  expect verdict(tab) == "1 fine groove in the emblem would clog" and enabled(tab) == [bolder]
  tab.click(bolder)
  expect verdict(tab) == "1 fine groove in the emblem would clog"
    and thickness(grooves(tab), 0) == 5
  tab.click(bolder)
  expect verdict(tab) == sound and enabled(tab) == [bolder, finer]
  expect tab.texts(css("#width")) == ["0.6 mm"] and tab.value("Width") == "3"
  emboldened = template(tab)

  draw(tab, [(60.0, 0.0), (100.0, 0.0)])
  expect [0, 80].map(x => thickness(grooves(tab), x)) == [7, 3]

  tab.click("Blank mold")
  draw_at(tab, 7, level)
  is_same = template(tab) == emboldened
  expect is_same
}

test "each nudge is one step of Undo and of Redo" {
  set_time_limit(3m)
  tab = open_empty()
  for y in [-10.0, 10.0] { draw(tab, [(-40.0, y), (40.0, y)]) }
  expect verdict(tab) == sound
  drawn = template(tab)
  tab.double_click(bolder)
  expect verdict(tab) == "1 sliver in the emblem would chip"
    and thickness(grooves(tab), 0) == 2 * 15
  tab.click("Undo")
  expect thickness(grooves(tab), 0) == 2 * 13
  tab.click("Undo")
  is_back = template(tab) == drawn
  expect is_back and verdict(tab) == sound
  for _ in 0..2 { tab.click("Redo") }
  expect verdict(tab) == "1 sliver in the emblem would chip"
}

test "a dot that has reached an end stays there, while another goes on changing" {
  set_time_limit(3m)
  tab = open_empty()
  draw_at(tab, 37, [(-49.5, 0.5)])
  draw_at(tab, 11, [(50.5, 0.5)])
  for (button, widths) in [(bolder, (39, 13)), (bolder, (39, 15)), (finer, (37, 13))] {
    tab.click(button)
    cut = grooves(tab)
    expect (thickness(cut, -50), thickness(cut, 50)) == widths
  }

  tab.click("Blank mold")
  draw_at(tab, 39, [(0.0, 0.0)])
  expect enabled(tab) == [finer]
}

test "the border's Finer thins every copy, spares the rabbit, and is saved and shared" {
  set_time_limit(3m)
  upright: List<Point> = [(20.0, -175.0), (20.0, -215.0)]
  tab = open_empty()
  second = open_tab("/")
  tab.click("Jade rabbit")
  tab.click("Symmetry")
  draw(tab, upright)
  before = grooves(tab)
  for _ in 0..3 { tab.click(border_finer) }
  expect verdict(tab) == "24 fine grooves in the border would clog"
    and changed_within(147.0, before, grooves(tab)) == 0
  thinned = template(tab)
  tab.reload()
  for other in [tab, second] {
    is_same = template(other) == thinned
    expect is_same and verdict(other) == "24 fine grooves in the border would clog"
  }

  second.click("Clear the border")
  second.click("Symmetry")
  draw_at(second, 5, upright)
  is_as_if_drawn = template(second) == thinned
  expect is_as_if_drawn
}

test "an eraser's gap is as wide after Bolder" {
  set_time_limit(2m)
  tab = open_empty()
  draw_at(tab, 25, [(-60.0, 0.0), (60.0, 0.0)])
  tab.click("Eraser")
  draw_at(tab, 15, [(0.0, -40.0), (0.0, 40.0)])
  tab.click(bolder)
  cut = grooves(tab)
  columns = List.filled_by(100, step => thickness(cut, step - 50))
  expect (columns.count(it => it == 0), columns.count(it => it == 27)) == (15, 85)
}

test "lettering keeps its width and its repair, while a dot beside it grows" {
  set_time_limit(3m)
  is_repaired = each(false, true)
  tab = open_empty()
  carve_lettering(tab, "Mei")
  if is_repaired {
    choose_limit(tab, 2.2)
    settle()
    tab.click("Repair all")
  }

  expect enabled(tab) == []
  letters = grooves(tab)
  draw(tab, [(0.5, 110.5)])
  tab.click(bolder)
  cut = grooves(tab)

  // A round dot that's 13 cells across covers 137 of them.
  expect List.filled_by(21, step => cut.at(290 + step, 410)).count(it => it) == 13
  expect changed_within(300.0, letters, cut) == 137
}

// Saves the model, and returns its lowest point across x = -10, from y = 7 to y = 13.
fn lowest_point(tab: BrowserTab) -> F64 {
  facets = read_stl(save_file(tab, "Save the model").body).filter(it => it.a.x.is_near(-10.0, 0.5))
  across = List.filled_by(61, step => height_at(facets, -10.0, 7.0 + F64(step) / 10.0))
  across.min() else panic("there are 61")
}

test "a model that's saved straight after Bolder has the deeper groove" {
  set_time_limit(3m)
  tab = open_empty()
  draw_at(tab, 19, [(20.0, -50.0), (80.0, -50.0)])
  expect lowest_point(tab).is_near(8.0, 0.01)
  tab.click(bolder)
  expect lowest_point(tab).is_near(7.8, 0.01)
}

test "Bolder reverses Finer on Clouds, and Clouds has its usual widths when it's chosen again" {
  set_time_limit(3m)
  tab = open_empty()
  tab.click("Clouds")
  choose_limit(tab, 2.2)
  expect verdict(tab) == sound
  first = template(tab)
  for way_back in [border_bolder, "Clouds"] {
    tab.click(border_finer)
    expect verdict(tab) == "12 fine grooves in the border would clog"
    tab.click(way_back)
    is_back = template(tab) == first
    expect is_back and verdict(tab) == sound
  }
}

test "the pictures and the measures follow a nudge" {
  set_time_limit(3m)
  tab = open_empty()
  draw_at(tab, 31, [(0.0, -170.0), (0.0, -230.0)])
  beside = (-17.5, -200.0)
  flat = mold_color(tab, beside)
  expect not is_inked(tab, beside) and tab.texts(css(".make dd"))[2] == "264 ml"
  for _ in 0..4 { tab.click(border_bolder) }
  expect is_inked(tab, beside) and mold_color(tab, beside).r < flat.r - 30
  expect tab.texts(css(".make dd"))[2] == "265 ml"
}

test "a nudge in one tab is a step in the other, and spares a stroke that's being drawn there" {
  set_time_limit(3m)
  first = open_empty()
  draw(first, level)
  second = open_tab("/")
  start_stroke(first, [(60.0, 0.0), (100.0, 0.0)])
  second.click(bolder)
  settle()
  first.pointer_up()
  settle()
  cut = grooves(second)
  expect (thickness(cut, 0), thickness(cut, 80)) == (13, 11)
  for _ in 0..2 { first.click("Undo") }
  settle()
  expect thickness(grooves(second), 0) == 11
}

test "a nudge drops its own zone's repairs and says so, and Undo brings them back" {
  set_time_limit(3m)
  notice = "The emblem was carved afresh, without its latest repairs."
  tab = open_empty()
  draw_at(tab, 3, [(0.0, -180.0), (0.0, -220.0)])
  draw(tab, level)
  tab.click(bolder)
  expect verdict(tab)
    == "1 fine groove in the emblem would clog 12 fine grooves in the border would clog"
  tab.click("Repair all")
  repaired = template(tab)
  expect not is_inked(tab, (0.0, 0.0)) and not tab.is_visible(notice)
  tab.click(bolder)
  expect tab.is_visible(notice) and verdict(tab) == sound and thickness(grooves(tab), 0) == 7
  tab.click("Undo")
  is_back = template(tab) == repaired
  expect is_back
}

test "the keys go on working when a nudge disables its own button" {
  set_time_limit(2m)
  tab = open_empty()
  tab.resize(1280, 800)
  draw_at(tab, 37, [(0.0, 0.0)])
  tab.press_in(bolder, "enter")
  expect enabled(tab) == [finer]
  settle()
  tab.press("ctrl+z")
  expect enabled(tab) == [bolder, finer]
  tab.press_in(bolder, "space")
  settle()
  tab.press("tab")
  expect enabled(tab) == [finer] and tab.is_focused(finer)
}

test "on a phone, each button is big enough for a finger, and fits" {
  set_time_limit(2m)
  tab = open_touch_screen(size: (320, 640))
  for button in [bolder, finer, border_bolder, border_finer] {
    box = tab.bounding_box(button)
    expect min(box.width, box.height) >= 44.0 and box.x >= 0.0 and box.x + box.width <= 320.0
  }

  tab.tap("Clouds")
  for _ in 0..4 { tab.tap(border_finer) }
  expect enabled(tab) == [bolder, finer, border_bolder]
}
