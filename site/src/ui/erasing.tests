// Erasing in the border, and then changing its repeats. A millimeter is 5 cells.
import test_tabs { BrowserTab }
import ../baker { draw, grooves, open_empty, sound, template, verdict }
import ../blank { Blank }
import ../grid { Grid }
import ../patches { Patch }
import ../plan { Material }

with test_tabs

// Draws a level line, and rubs it with an upright stroke at each of these places.
fn open_rubbed(places: [F64]) -> BrowserTab {
  tab = open_empty()
  draw(tab, [(-30.0, -200.0), (30.0, -200.0)])
  tab.click("Eraser")
  for x in places { draw(tab, [(x, -180.0), (x, -220.0)]) }
  tab
}

// Each piece in which the template differs from the blank mold's.
fn pieces(tab: BrowserTab, repeats: Int) -> List<Patch> {
  (cut, frame) = (grooves(tab), Blank(repeats).frame)
  differs = Grid.filled_by((x, y) => cut.at(x, y) != (frame.at(x, y) == :groove))
  patches.among(differs, Grid.filled(Material.groove))
}

test "a line that's rubbed out stays out at every number of repeats, and after a reload" {
  set_time_limit(5m)
  tab = open_rubbed([-30.0, -10.0, 10.0, 30.0])
  for _ in 0..4 { tab.click("More repeats") }
  for repeats in reverse 4..=16 {
    if repeats == 7 { tab.reload() }
    expect pieces(tab, repeats).size == 0
    if repeats > 4 { tab.click("Fewer repeats") }
  }
}

test "a line that's half rubbed out is its left part at every number of repeats" {
  set_time_limit(5m)
  tab = open_rubbed([10.0, 30.0])
  first = template(tab)
  for _ in 0..4 { tab.click("More repeats") }
  for repeats in reverse 4..=16 {
    found = pieces(tab, repeats)
    expect found.size == repeats

    // At 12 repeats the part runs from 0.149 to 0.014 radians left of the top, and has a round cap.
    // At more, the erasers close in on it by a few cells.
    (end, cut) = (-0.149 * 12.0 / F64(repeats), -0.014 * 12.0 / F64(repeats))
    angles = found.map(piece => piece.cells.map(it => it.center().angle()))
    top = angles.first_where(piece => piece.all(it => end - 0.04 < it < cut))
    expect top is some(piece) and piece.any(it => it < end) and piece.any(it => it > cut - 0.02)
    if repeats > 4 { tab.click("Fewer repeats") }
  }

  for _ in 0..8 { tab.click("More repeats") }
  is_back = template(tab) == first
  expect is_back
}

// How many cells of the top section's piece are in the column that's 5 mm left of the center.
fn thickness(found: [Patch]) -> Int {
  found.sum(piece => piece.cells.count(it => it.x == 275 and it.y < 150))
}

test "Bolder widens just what's left of a rubbed line, and Finer takes that back" {
  set_time_limit(3m)
  tab = open_rubbed([10.0, 30.0])
  for _ in 0..5 { tab.click("Fewer repeats") }
  first = template(tab)
  expect thickness(pieces(tab, 7)) == 11
  tab.click("Make the border bolder")
  bolder = pieces(tab, 7)
  expect bolder.size == 7 and thickness(bolder) == 13 and verdict(tab) == sound
  tab.click("Make the border finer")
  is_back = template(tab) == first
  expect is_back
}
