import random
import test_tabs { BrowserTab, wait }
import ../baker { carve_lettering, choose_limit, is_inked, open_empty, saved_design }
import ../design { Design }
import ../grid { cells_across, cells_per_mm, center_of }
import ../lettering
import ../runs { Run }

with test_tabs

// Carves this lettering, and returns the cells that are cut, from the top down.
fn ink_of(tab: BrowserTab, text: Str) -> List<Run> {
  carve_lettering(tab, text)
  [:lettering(cut)] = saved_design(tab).emblem else panic("the emblem is just the lettering")
  cut
}

// How many cells the middle of this ink is from the middle of the mold, from side to side.
fn off_center(ink: [Run]) -> Int {
  left = ink.map(it => it.first).min() else panic("there's ink")
  right = ink.map(it => it.last).max() else panic("there's ink")
  (left + right + 1 - cells_across).abs() / 2
}

// The number of bare rows above this run.
fn gap_above(ink: [Run], index: Int) -> Int { ink[index].y - ink[index - 1].y - 1 }

test "an initial stands in the middle of the ring" {
  expect off_center(ink_of(open_empty(), "H")) <= 2
}

test "the tails of one line don't run into the accents of the next" {
  ink = ink_of(open_empty(), "Happy Émile")
  expect List.filled_by(ink.size - 1, index => gap_above(ink, index + 1)).any(it => it >= 7)
}

// Some of these have tails or accents, and some have their ink off to one side.
const words = ["Mei", "Jing", "Émile", "Ånh", "joy", "f.", "1", "you", "Lý!", "QW"]

test "each line of any lettering is centered, clear of the others, and inside the ring" {
  set_time_limit(2m)
  (tab, line_count) = (open_empty(), each(1, 2, 3))
  var rng = random.new(line_count)
  for _ in 0..10 {
    ink = ink_of(tab, List.filled_by(line_count, _ => words[rng.below(words.size)]).join(" "))
    lines = parted(ink, line_count)
    expect lines.all(line => off_center(line) <= 2)
    expect (ink[0].y + ink[ink.size - 1].y + 1 - cells_across).abs() / 2 <= 2

    // This much wood is sound at the usual limit.
    expect (line_count - 1).all_below(index => {
      lines[index + 1][0].y - lines[index][lines[index].size - 1].y - 1 >= 7
    })

    // The outline adds two cells, and the fonts' measures are rounded.
    reach = ink.flat_map(it => [it.first, it.last].map(x => center_of(x, it.y).length()))
    expect reach.all(it => it <= lettering.radius + 4.0) and reach.any(it => it >= 90.0)
  }
}

// Parts the ink into this many lines, at its widest gaps.
fn parted(ink: [Run], count: Int) -> List<List<Run>> {
  by_gap = List.filled_by(ink.size - 1, index => index + 1).sorted_by(it => -gap_above(ink, it))
  starts = [0] + by_gap[..count - 1].sorted() + [ink.size]
  List.filled_by(count, line => ink[starts[line]..starts[line + 1]])
}

const too_small = "The letters would be too small. Use fewer, or lower the limit."

// The height in cells of the H that a line starts with.
fn height_of_h(line: [Run]) -> Int {
  left = line.map(it => it.first).min() else panic("there's ink")
  line.count(it => it.first <= left + 1)
}

test "a hyphen ends a line, so a wish gets capitals about 8 mm tall" {
  set_time_limit(2m)
  tab = open_empty()
  ink = ink_of(tab, "Happy Mid-Autumn")
  expect 37 <= height_of_h(parted(ink, 3)[0]) <= 43
  is_in_three_lines = ink == ink_of(tab, "Happy Mid- Autumn")
  expect is_in_three_lines
}

test "a word that's too long is refused, and leaves the design, Undo and its text alone" {
  set_time_limit(2m)
  tab = open_empty()
  tab.click("Jade rabbit")
  carve_lettering(tab, "Congratulations")
  expect tab.is_visible(too_small) and tab.value("Lettering") == "Congratulations"
  expect is_inked(tab, (-88.0, 50.0))
  tab.click("Undo")
  expect saved_design(tab) == Design {} and tab.is_disabled("Undo")
}

test "a name that's refused at 2.2 mm is carved at 1.4 mm, and stays when the limit goes up" {
  set_time_limit(2m)
  tab = open_empty()
  choose_limit(tab, 2.2)
  carve_lettering(tab, "Grandma")
  expect tab.is_visible(too_small) and tab.is_disabled("Undo")
  choose_limit(tab, 1.4)
  ink = ink_of(tab, "Grandma")
  choose_limit(tab, 2.2)
  is_kept = saved_design(tab).emblem == [:lettering(ink)]
  expect is_kept
}

test "a word is carved just when its H is five times the limit tall, to within a cell" {
  set_time_limit(3m)
  length = each(4, 5, 6, 7, 8)
  var rng = random.new(length)
  word = "H" + List.filled_by(length, _ => ["a", "e", "n", "o", "r", "u"][rng.below(6)]).join("")
  tab = open_empty()
  choose_limit(tab, 1.0)
  height = F64(height_of_h(ink_of(tab, word)))
  for limit in [1.0, 1.4, 1.8, 2.2] {
    tab.click("Clear the emblem")
    choose_limit(tab, limit)
    carve_lettering(tab, word)
    least = (5.0 * limit * F64(cells_per_mm)).round()
    expect if saved_design(tab).emblem.is_empty() { height <= least } else { height >= least - 1.0 }
  }
}

const wish = "Happy Mid-Autumn Festival"

test "a long wish stays in its box, and is refused or carved to its last letter" {
  set_time_limit(3m)
  tab = open_empty()
  carve_lettering(tab, wish)
  expect tab.is_visible(too_small) and tab.value("Lettering") == wish
  expect saved_design(tab).emblem.is_empty() and tab.is_disabled("Undo")

  choose_limit(tab, 1.0)
  tab.click("Carve it")
  carved = saved_design(tab)
  [:lettering(ink)] = carved.emblem else panic("the emblem is just the lettering")

  // The last of four lines ends in an l, which is as tall as its F, and an a isn't.
  last = parted(ink, 4)[3]
  right = last.map(it => it.last).max() else panic("there's ink")
  expect last.count(it => it.last >= right - 1) >= height_of_h(last)

  wait(1m)
  expect not tab.is_visible(too_small)
  pasted = List.filled(200, wish).join(" ")
  tab.type("Lettering", "")
  tab.paste("Lettering", pasted)
  tab.click("Carve it")
  is_all_kept = tab.value("Lettering") == pasted and saved_design(tab) == carved
  expect tab.is_visible(too_small) and is_all_kept
}

test "words of any length stay in their box, and are refused unless their last letter is carved" {
  set_time_limit(3m)
  count = each(1, 6, 9, 12, 40, 300)
  var rng = random.new(count)
  start =
    List.filled_by(count, _ => words[rng.below(words.size)] + ["", " "][rng.below(2)]).join("")
  tab = open_empty()
  choose_limit(tab, 1.0)
  emblems = ["o", "x"].map(last => {
    tab.type("Lettering", "")
    tab.paste("Lettering", start)
    tab.press(last)
    tab.click("Carve it")
    expect tab.value("Lettering") == start + last
    saved_design(tab).emblem
  })

  is_last_letter_carved = emblems[0] != emblems[1]
  expect is_last_letter_carved or (tab.is_visible(too_small) and tab.is_disabled("Undo"))
}

// How many cells are cut in each group of columns that bare wood parts from the rest, from the
// left.
fn ink_by_glyph(line: [Run]) -> List<Int> {
  var counts = List<Int>(), right = -2
  for run in line.sorted_by(it => it.first) {
    if run.first > right + 1 { counts.push(0) }
    counts[counts.size - 1] += run.last - run.first + 1
    right = max(right, run.last)
  }

  counts
}

type End = left | right

// In these tests, a closing mark has less ink than the letter or digit that starts its line.
fn end_with_mark(line: [Run]) -> End {
  counts = ink_by_glyph(line)
  if counts[0] < counts[counts.size - 1] { :left } else { :right }
}

test "in Hebrew and Arabic, a closing mark or hyphen is at the left of its line" {
  set_time_limit(2m)
  tab = open_empty()
  for (text, line) in [("חג שמח!", 1), ("عيد سعيد!", 1), ("בת-שבע", 0)] {
    expect end_with_mark(parted(ink_of(tab, text), 2)[line]) == :left
  }

  expect end_with_mark(ink_of(tab, "Mei!")) == :right
  expect end_with_mark(parted(ink_of(tab, "Happy Mid-Autumn"), 3)[1]) == :right
}

// Each is a word, and the end where a reader finishes it. Some mix scripts, and some have no
// letter.
const endings: List<(Str, End)> = [
  ("שם", :left), ("سعيد", :left), ("پدر", :left), ("88שם", :left), ("שםW", :left),
  ("Wשם", :right), ("Émile", :right), ("Жан", :right), ("88", :right), ("٨٨", :right),
]

test "each line runs in the direction of its own first letter, and is centered" {
  set_time_limit(3m)
  (tab, shift) = (open_empty(), each(3, 5))
  for index, first in endings {
    pair = [first, endings[(index + shift) % endings.size]]
    lines = parted(ink_of(tab, pair.map(it => "{it.0}.").join(" ")), 2)
    expect lines.map(line => end_with_mark(line)) == pair.map(it => it.1)
    expect lines.all(line => off_center(line) <= 2)
  }
}
