import random
import test_tabs { css, open_tab, wait }
import ../baker {
  blank_design, choose_limit, draw, figures, is_inked, open_empty, open_with_saved, saved_text,
  settle, start_stroke,
}

with test_tabs

const left = (-50.0, 0.0)
const right = (50.0, 0.0)

test "Undo and Redo go a stroke at a time, and bring back a mold that was cleared" {
  tab = open_empty()
  expect tab.is_disabled("Undo") and tab.is_disabled("Redo")
  draw(tab, [left])
  draw(tab, [right])
  tab.click("Blank mold")
  tab.click("Blank mold")
  expect not is_inked(tab, left)
  tab.click("Undo")
  tab.press("ctrl+z")
  expect is_inked(tab, left) and not is_inked(tab, right)
  tab.click("Redo")
  expect is_inked(tab, right)
}

test "Escape or Undo in the middle of a stroke drops just that stroke" {
  tab = open_empty()
  draw(tab, [left])
  start_stroke(tab, [right, (50.0, 50.0)])
  tab.press(each("escape", "ctrl+z"))
  tab.pointer_up()
  expect is_inked(tab, left) and not is_inked(tab, right)
}

test "a reload keeps the design as it was after Undo" {
  tab = open_empty()
  draw(tab, [left])
  draw(tab, [right])
  tab.click("Undo")
  tab.reload()
  expect is_inked(tab, left) and not is_inked(tab, right)
}

test "a reload keeps what Redo brought back" {
  tab = open_empty()
  draw(tab, [left])
  tab.click("Undo")
  tab.click("Redo")
  tab.reload()
  expect is_inked(tab, left)
}

test "drawing still works when storage is full" {
  tab = open_empty()
  tab.set_storage_full(true)
  draw(tab, [left])
  expect is_inked(tab, left)
}

test "two tabs that draw at once keep each other's marks" {
  set_time_limit(2m)
  first = open_empty()
  second = open_tab("/")
  start_stroke(first, [left])
  draw(second, [right])
  settle()
  first.pointer_up()
  expect is_inked(first, left) and is_inked(first, right)
  expect is_inked(second, left) and is_inked(second, right)

  // One tab's Undo takes back just the latest mark, and the tab that made it can get it back.
  second.click("Undo")
  expect not is_inked(first, left) and is_inked(first, right)
  first.click("Undo")
  expect is_inked(second, left) and is_inked(second, right)
}

test "Undo brings back a drawing that another tab has cleared" {
  set_time_limit(2m)
  first = open_empty()
  draw(first, [left])
  second = open_tab("/")
  second.click("Blank mold")
  second.close()
  expect not is_inked(first, left) and not first.is_disabled("Undo")
  first.click("Undo")
  first.reload()
  expect is_inked(first, left)
}

test "tabs share the limit, which is no step of Undo, and Blank mold keeps it and the repeats" {
  set_time_limit(2m)
  first = open_empty()
  second = open_tab("/")
  choose_limit(first, 1.8)
  settle()
  expect second.texts(css("#limit-shown")) == ["1.8 mm"]
  expect first.is_disabled("Undo") and second.is_disabled("Undo")
  for _ in 0..5 { first.click("Fewer repeats") }
  first.click("Lotus")
  first.click("Blank mold")
  expect first.texts(css("#repeats, #limit-shown")) == ["7 repeats", "1.8 mm"]
  expect figures(first).contains("Room 264 ml Cake 316 g")
}

const changes = [
  "Blank mold", "Jade rabbit", "Blossom", "Clear the emblem", "Waves", "Clear the border",
  "More repeats",
]

test "Undo goes back through every design that a tab has shown, whichever tab made it" {
  set_time_limit(3m)
  var rng = random.new(each(0..3))
  first = open_empty()
  first.click("Lotus")
  second = open_tab("/")
  var seen: List<Text> = [saved_text(first)]
  for _ in 0..8 {
    change = changes[rng.below(changes.size)]
    if rng.below(2) == 0 { first.click(change) } else { second.click(change) }
    if saved_text(first) != seen.last() { seen.push(saved_text(first)) }
  }

  second.close()
  for design in reverse seen {
    is_back = saved_text(first) == design
    expect is_back
    first.press("ctrl+z")
  }
}

test "the border is laid out afresh for each number of repeats, from 4 to 16" {
  set_time_limit(2m)
  tab = open_empty()
  draw(tab, [(0.0, -200.0)])
  for _ in 0..4 { tab.click("More repeats") }
  expect tab.texts(css("#repeats")) == ["16 repeats"] and tab.is_disabled("More repeats")
  expect is_inked(tab, (141.0, -141.0)) and not is_inked(tab, (100.0, -173.0))
  for _ in 0..12 { tab.click("Fewer repeats") }
  expect tab.texts(css("#repeats")) == ["4 repeats"] and tab.is_disabled("Fewer repeats")
  expect is_inked(tab, (200.0, 0.0)) and not is_inked(tab, (141.0, -141.0))
}

const unreadable = "Your saved design couldn’t be read, so this is the sample."
const lotus_petal = (0.0, -205.0)

test "the page says that a saved design couldn't be read, and says nothing on a first visit" {
  set_time_limit(2m)
  tab = open_with_saved(`{"repeats": 99}`)
  expect is_inked(tab, lotus_petal) and tab.is_visible(unreadable)
  newcomer = open_tab("/", browser: "another")
  expect is_inked(newcomer, lotus_petal) and not newcomer.is_visible(unreadable)
}

test "whatever can't be read is reported and kept, even if another tab saved it" {
  set_time_limit(3m)
  text = each("", "null", `{"repeats":12,"emb`, `{"repeats":7.5}`, `{"emblem":[{"stamp":[]}]}`)
  is_from_another_tab = each(false, true)
  tab = open_with_saved(if is_from_another_tab { blank_design } else { text })
  if is_from_another_tab {
    expect not tab.is_visible(unreadable)
    tab.store(:local, "design", text)
  }

  // The baker may not be looking when the page opens.
  wait(1m)
  expect tab.is_visible(unreadable) and tab.stored(:local, "design") == text
  tab.click("Jade rabbit")
  tab.reload()
  expect not tab.is_visible(unreadable) and tab.stored(:local, "design.unread") == text
}

// This is how a design was saved before it had a depth. Its lettering is one bar, and a repair has
// filled in the middle of that.
fn older_design(more_fields: Str) -> Text {
  (bar, gap) = (rows_of_runs(240, 360, "groove"), rows_of_runs(290, 310, "wood"))
  `{"repeats":7,"emblem":[{"lettering":[`
    + bar
    + `]},{"repair":[`
    + gap
    + `]}],"border":[]`
    + more_fields
    + "}"
}

fn rows_of_runs(first: Int, last: Int, material: Str) -> Text {
  List
    .filled_by(
      11,
      row => "\{\"y\":{295 + row},\"first\":{first},\"last\":{last},\"material\":\"{material}\"}",
    )
    .join(",")
}

test "an older design opens whole at 26 mm, and one that's 37 mm deep can't be read" {
  set_time_limit(2m)
  tab = open_with_saved(older_design(""))
  expect is_inked(tab, left) and is_inked(tab, right) and not is_inked(tab, (0.0, 0.0))
  expect tab.texts(css("#repeats, #hollow-shown")) == ["7 repeats", "26 mm"]
  expect not tab.is_visible(unreadable)
  tab.store(:local, "design", older_design(`,"depth":37`))
  tab.reload()
  expect is_inked(tab, lotus_petal) and tab.is_visible(unreadable)
}
