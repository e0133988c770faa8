import json
import test_tabs { BrowserTab }
import ../baker { open_empty }
import ../design { Design }
import ../grid { side }
import ../runs { Run }

with test_tabs

// Returns the cells that are cut, from the top down.
fn carve(tab: BrowserTab, text: Str) -> List<Run> {
  tab.type("Lettering", text)
  tab.click("Carve it")
  saved = json.decode<Design>(tab.stored(:local, "design") else panic("a design is saved"))
  [:lettering(cut)] = saved.emblem else panic("the emblem is just the lettering")
  cut
}

// How many cells the middle of this ink is from the middle of the mold, from side to side.
fn off_center(ink: [Run]) -> Int {
  left = ink.map(it => it.first).min() else panic("there's ink")
  right = ink.map(it => it.last).max() else panic("there's ink")
  (left + right + 1 - side).abs() / 2
}

// The number of bare rows above this run.
fn gap_above(ink: [Run], index: Int) -> Int { ink[index].y - ink[index - 1].y - 1 }

test "an initial stands in the middle of the ring" {
  expect off_center(carve(open_empty(), "H")) <= 2
}

test "the tails of one line don't run into the accents of the next" {
  ink = carve(open_empty(), "Happy Émile")
  expect List.filled_by(ink.size - 1, index => gap_above(ink, index + 1)).any(it => it >= 7)
}
