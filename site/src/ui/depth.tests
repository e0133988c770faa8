// The Depth slider, and the measures and files that follow it.
import random
import test_tabs { BrowserTab, css, open_tab }
import ../baker {
  Point, blank_design, draw, figures, is_inked, mold_color, open_empty, open_touch_screen,
  save_file, settle,
}
import ../carver { words_of }
import ../miller { bounds, read_stl }

with test_tabs

fn depth_in(tab: BrowserTab) -> Text {
  settle()
  tab.texts(css("#hollow-shown")).join("")
}

// Where the slider's thumb is at this depth in mm. A depth over 36 is past the end of its travel.
fn thumb_at(tab: BrowserTab, depth: Int) -> Point {
  box = tab.bounding_box("Depth")
  (8.0 + (box.width - 16.0) * F64(depth - 16) / 20.0, box.height / 2.0)
}

fn thumb(tab: BrowserTab) -> Point {
  thumb_at(tab, tab.value("Depth").to_int() else panic("it's a number"))
}

fn move_mouse_to(tab: BrowserTab, depth: Int) {
  (x, y) = thumb_at(tab, depth)
  tab.point_at("Depth", x, y)
}

// Drags the thumb through these depths, and leaves the button down.
fn drag_by_mouse(tab: BrowserTab, depths: [Int]) {
  (x, y) = thumb(tab)
  tab.point_at("Depth", x, y)
  tab.pointer_down()
  for depth in depths { move_mouse_to(tab, depth) }
}

// A finger can only reach the slider once it's been scrolled into view, which the focus does.
fn scroll_to_depth(tab: BrowserTab) { tab.focus("Save the template") }

// Leaves the finger on the slider.
fn drag_by_finger(tab: BrowserTab, depth: Int) {
  (from, to) = (thumb(tab), thumb_at(tab, depth))
  tab.finger_down("Depth", from.0, from.1)
  tab.finger_move("Depth", to.0, to.1)
}

test "one drag is one step of Undo, and a reload and Blank mold keep the depth" {
  set_time_limit(2m)
  tab = open_empty()
  expect depth_in(tab) == "26 mm"
  drag_by_mouse(tab, [28, 31])
  expect depth_in(tab) == "31 mm"
  move_mouse_to(tab, 37)
  tab.pointer_up()
  expect depth_in(tab) == "36 mm"
  tab.click("Undo")
  expect depth_in(tab) == "26 mm" and tab.value("Depth") == "26" and tab.is_disabled("Undo")
  tab.click("Redo")
  tab.reload()
  expect depth_in(tab) == "36 mm"
  tab.click("Lotus")
  tab.click("Blank mold")
  expect depth_in(tab) == "36 mm"
}

test "a key press is one step of Undo, however long it's held" {
  set_time_limit(2m)
  tab = open_empty()
  tab.resize(390, 800)
  tab.press_in("Depth", "left")
  tab.key_down("left")
  for _ in 0..3 { tab.key_repeat("left") }
  tab.key_up("left")
  tab.press("home")
  for shown in ["16 mm", "21 mm", "25 mm", "26 mm"] {
    expect depth_in(tab) == shown
    tab.press("ctrl+z")
  }
}

test "a drag that ends where it began is no step, and leaves the slider following the design" {
  set_time_limit(2m)
  tab = open_empty()
  drag_by_mouse(tab, [32, 26])
  tab.pointer_up()
  expect tab.is_disabled("Undo")
  tab.store(:local, "design", `{"depth":20}`)
  expect depth_in(tab) == "20 mm"
}

test "Undo in the middle of a drag takes back just that drag" {
  set_time_limit(2m)
  tab = open_empty()
  draw(tab, [(50.0, 0.0)])
  drag_by_mouse(tab, [32])
  tab.press("ctrl+z")
  tab.pointer_up()
  expect depth_in(tab) == "26 mm" and is_inked(tab, (50.0, 0.0))
}

test "another tab hears of a drag as one step, and keeps what it drew meanwhile" {
  set_time_limit(2m)
  first = open_empty()
  second = open_tab("/")
  drag_by_mouse(first, [22, 20])
  draw(second, [(50.0, 0.0)])
  settle()
  move_mouse_to(first, 16)
  first.pointer_up()
  expect depth_in(second) == "16 mm" and is_inked(second, (50.0, 0.0))
  second.click("Undo")
  expect depth_in(first) == "26 mm" and is_inked(first, (50.0, 0.0))
}

test "the mold is carved deeper as the slider moves, so its wall casts a longer shadow" {
  set_time_limit(2m)
  tab = open_empty()
  (floor, by_the_wall) = (mold_color(tab, (0.0, 0.0)), mold_color(tab, (-152.0, -152.0)))
  drag_by_mouse(tab, [36])
  expect mold_color(tab, (-152.0, -152.0)).r < by_the_wall.r - 30
  expect mold_color(tab, (0.0, 0.0)) == floor
}

test "the measures follow every change" {
  set_time_limit(2m)
  tab = open_tab("/")
  expect figures(tab) == "Width 118 mm Depth 26 mm Room 264 ml Cake 317 g Dough 95 g Filling 222 g"
  tab.click("Blank mold")
  expect figures(tab) == "Width 118 mm Depth 26 mm Room 262 ml Cake 314 g Dough 94 g Filling 220 g"
  drag_by_mouse(tab, [16])
  expect figures(tab) == "Width 118 mm Depth 16 mm Room 162 ml Cake 194 g Dough 58 g Filling 136 g"
  move_mouse_to(tab, 36)
  tab.pointer_up()
  expect figures(tab) == "Width 118 mm Depth 36 mm Room 362 ml Cake 435 g Dough 131 g Filling 304 g"
  tab.click("Undo")
  for _ in 0..4 { tab.click("More repeats") }
  expect figures(tab) == "Width 118 mm Depth 26 mm Room 265 ml Cake 318 g Dough 95 g Filling 223 g"
}

test "on a phone, a finger's drag is one step" {
  set_time_limit(2m)
  tab = open_touch_screen(size: (360, 740))
  scroll_to_depth(tab)
  drag_by_finger(tab, 37)
  tab.finger_up()
  expect depth_in(tab) == "36 mm"
  tab.tap("Undo")
  expect depth_in(tab) == "26 mm" and tab.is_disabled("Undo")
}

// The depth and the cake's weight.
fn shown(tab: BrowserTab) -> (Text, Text) {
  settle()
  amounts = tab.texts(css(".make dd"))
  (amounts[1], amounts[3])
}

fn template_gives(tab: BrowserTab, figures: (Text, Text)) -> Bool {
  caption = words_of(save_file(tab, "Save the template", by_key: true).text()).join(" ")
  caption.contains("hollow is {figures.0} deep") and caption.contains("about {figures.1}:")
}

fn block_thickness(tab: BrowserTab) -> F64 {
  bounds(read_stl(save_file(tab, "Save the model", by_key: true).body)).1.z
}

test "a cancelled drag of Depth is dropped, and the next one is one step" {
  set_time_limit(3m)
  tab = open_touch_screen(design: blank_design)
  scroll_to_depth(tab)
  drag_by_finger(tab, 34)
  expect shown(tab) == ("34 mm", "411 g")
  tab.cancel_touch()
  expect shown(tab) == ("26 mm", "314 g") and tab.value("Depth") == "26"
  expect template_gives(tab, ("26 mm", "314 g")) and block_thickness(tab) == 36.0
  expect tab.is_disabled("Undo")

  drag_by_finger(tab, 34)
  tab.finger_up()
  expect shown(tab) == ("34 mm", "411 g")
  expect template_gives(tab, ("34 mm", "411 g")) and block_thickness(tab) == 44.0
  tab.tap("Undo")
  expect shown(tab) == ("26 mm", "314 g") and tab.is_disabled("Undo")
}

type Ending = lifted | cancelled | undone | still_held

test "a file has the depth that the page shows, whatever has become of a drag" {
  set_time_limit(3m)
  var rng = random.new(each(0, 1))
  var endings = copy Ending.all
  rng.shuffle(edit endings)
  tab = open_touch_screen(design: blank_design)
  scroll_to_depth(tab)
  for ending in endings {
    drag_by_finger(tab, 16 + rng.below(21))
    match ending {
      :lifted => tab.finger_up()
      :cancelled => tab.cancel_touch()
      :undone => tab.press("ctrl+z")
      :still_held => {}
    }

    expect template_gives(tab, shown(tab))
    if ending is :undone | :still_held { tab.finger_up() }
  }
}
