import json
import random
import test_tabs { BrowserTab }
import ../baker { open_empty }
import ../design { Design }
import ../grid { center_of, side }
import ../lettering
import ../runs { Run }

with test_tabs

// Returns the cells that are cut, from the top down.
fn carve(tab: BrowserTab, text: Str) -> List<Run> {
  tab.type("Lettering", text)
  tab.click("Carve it")
  saved = json.decode<Design>(tab.stored(:local, "design") else panic("a design is saved"))
  [:lettering(cut)] = saved.emblem else panic("the emblem is just the lettering")
  cut
}

// How many cells the middle of this ink is from the middle of the mold, from side to side.
fn off_center(ink: [Run]) -> Int {
  left = ink.map(it => it.first).min() else panic("there's ink")
  right = ink.map(it => it.last).max() else panic("there's ink")
  (left + right + 1 - side).abs() / 2
}

// The number of bare rows above this run.
fn gap_above(ink: [Run], index: Int) -> Int { ink[index].y - ink[index - 1].y - 1 }

test "an initial stands in the middle of the ring" {
  expect off_center(carve(open_empty(), "H")) <= 2
}

test "the tails of one line don't run into the accents of the next" {
  ink = carve(open_empty(), "Happy Émile")
  expect List.filled_by(ink.size - 1, index => gap_above(ink, index + 1)).any(it => it >= 7)
}

// Some of these have tails or accents, and some have their ink off to one side.
const words = ["Mei", "Jing", "Émile", "Ånh", "joy", "f.", "1", "you", "Lý!", "QW"]

test "each line of any lettering is centered, clear of the others, and inside the ring" {
  set_time_limit(2m)
  (tab, line_count) = (open_empty(), each(1, 2, 3))
  var rng = random.new(line_count)
  for _ in 0..10 {
    ink = carve(tab, List.filled_by(line_count, _ => words[rng.below(words.size)]).join(" "))
    lines = parted(ink, line_count)
    expect lines.all(line => off_center(line) <= 2)
    expect (ink[0].y + ink[ink.size - 1].y + 1 - side).abs() / 2 <= 2

    // This much wood is sound at the usual limit.
    expect (line_count - 1).all_below(index => {
      lines[index + 1][0].y - lines[index][lines[index].size - 1].y - 1 >= 7
    })

    // The outline adds two cells, and the fonts' measures are rounded.
    reach = ink.flat_map(it => [it.first, it.last].map(x => center_of(x, it.y).length()))
    expect reach.all(it => it <= lettering.radius + 4.0) and reach.any(it => it >= 90.0)
  }
}

// Parts the ink into this many lines, at its widest gaps.
fn parted(ink: [Run], count: Int) -> List<List<Run>> {
  by_gap = List.filled_by(ink.size - 1, index => index + 1).sorted_by(it => -gap_above(ink, it))
  starts = [0] + by_gap[..count - 1].sorted() + [ink.size]
  List.filled_by(count, line => ink[starts[line]..starts[line + 1]])
}
