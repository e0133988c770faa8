import test_tabs { BrowserTab, css, open_blank_tab, open_tab }
import ../baker { draw, is_inked, mold_color, open_empty, open_touch_screen, settle }

with test_tabs

fn depth_in(tab: BrowserTab) -> Text {
  settle()
  tab.texts(css("#hollow-shown")).join("")
}

// Moves the pointer to a share of the way along the slider.
fn point_along(tab: BrowserTab, share: F64) {
  box = tab.bounding_box("Depth")
  tab.point_at("Depth", 8.0 + (box.width - 16.0) * share, box.height / 2.0)
}

fn start_drag(tab: BrowserTab, shares: [F64]) {
  point_along(tab, shares[0])
  tab.pointer_down()
  for share in shares[1..] { point_along(tab, share) }
}

test "one drag is one step of Undo, and a reload and Blank mold keep the depth" {
  set_time_limit(2m)
  tab = open_empty()
  expect depth_in(tab) == "26 mm"
  start_drag(tab, [0.5, 0.6, 0.75])
  expect depth_in(tab) == "31 mm"
  point_along(tab, 1.02)
  tab.pointer_up()
  expect depth_in(tab) == "36 mm"
  tab.click("Undo")
  expect depth_in(tab) == "26 mm" and tab.value("Depth") == "26" and tab.is_disabled("Undo")
  tab.click("Redo")
  tab.reload()
  expect depth_in(tab) == "36 mm"
  tab.click("Lotus")
  tab.click("Blank mold")
  expect depth_in(tab) == "36 mm"
}

test "a key press is one step of Undo, however long it's held" {
  set_time_limit(2m)
  tab = open_empty()
  tab.resize(390, 800)
  tab.press_in("Depth", "left")
  tab.key_down("left")
  for _ in 0..3 { tab.key_repeat("left") }
  tab.key_up("left")
  tab.press("home")
  for shown in ["16 mm", "21 mm", "25 mm", "26 mm"] {
    expect depth_in(tab) == shown
    tab.press("ctrl+z")
  }
}

test "a drag that ends where it began is no step, and leaves the slider following the design" {
  set_time_limit(2m)
  tab = open_empty()
  start_drag(tab, [0.5, 0.8, 0.5])
  tab.pointer_up()
  expect tab.is_disabled("Undo")
  tab.store(:local, "design", `{"depth":20}`)
  expect depth_in(tab) == "20 mm"
}

test "Undo in the middle of a drag takes back just that drag" {
  set_time_limit(2m)
  tab = open_empty()
  draw(tab, [(50.0, 0.0)])
  start_drag(tab, [0.5, 0.8])
  tab.press("ctrl+z")
  tab.pointer_up()
  expect depth_in(tab) == "26 mm" and is_inked(tab, (50.0, 0.0))
}

test "another tab hears of a drag as one step, and keeps what it drew meanwhile" {
  set_time_limit(2m)
  first = open_empty()
  second = open_tab("/")
  start_drag(first, [0.5, 0.3, 0.2])
  draw(second, [(50.0, 0.0)])
  settle()
  point_along(first, 0.0)
  first.pointer_up()
  expect depth_in(second) == "16 mm" and is_inked(second, (50.0, 0.0))
  second.click("Undo")
  expect depth_in(first) == "26 mm" and is_inked(first, (50.0, 0.0))
}

test "the mold is carved deeper as the slider moves, so its wall casts a longer shadow" {
  set_time_limit(2m)
  tab = open_empty()
  (floor, by_the_wall) = (mold_color(tab, (0.0, 0.0)), mold_color(tab, (-152.0, -152.0)))
  start_drag(tab, [0.5, 1.0])
  expect mold_color(tab, (-152.0, -152.0)).r < by_the_wall.r - 30
  expect mold_color(tab, (0.0, 0.0)) == floor
}

fn figures(tab: BrowserTab) -> Text {
  settle()
  tab.texts(css(".make dt, .make dd")).join(" ")
}

test "the measures follow every change" {
  set_time_limit(2m)
  tab = open_tab("/")
  expect figures(tab) == "Width 118 mm Depth 26 mm Room 264 ml Cake 317 g Dough 95 g Filling 222 g"
  tab.click("Blank mold")
  expect figures(tab) == "Width 118 mm Depth 26 mm Room 262 ml Cake 314 g Dough 94 g Filling 220 g"
  start_drag(tab, [0.5, 0.0])
  expect figures(tab) == "Width 118 mm Depth 16 mm Room 162 ml Cake 194 g Dough 58 g Filling 136 g"
  point_along(tab, 1.0)
  tab.pointer_up()
  expect figures(tab) == "Width 118 mm Depth 36 mm Room 362 ml Cake 435 g Dough 131 g Filling 304 g"
  tab.click("Undo")
  for _ in 0..4 { tab.click("More repeats") }
  expect figures(tab) == "Width 118 mm Depth 26 mm Room 265 ml Cake 318 g Dough 95 g Filling 223 g"
}

test "on a phone, a finger's drag is one step, and a flawed file's warning fits" {
  set_time_limit(2m)
  tab = open_touch_screen(size: (360, 740))
  tab.press_in("Save the template", "enter")
  settle()
  warning = tab.bounding_box(css(".saving .warning"))
  expect warning.y + warning.height <= 740.0 and not tab.overflows_horizontally(css("html"))

  slider = tab.bounding_box("Depth")
  tab.finger_down("Depth", slider.width / 2.0, slider.height / 2.0)
  tab.finger_move("Depth", slider.width, slider.height / 2.0)
  tab.finger_up()
  expect depth_in(tab) == "36 mm"
  tab.tap("Undo")
  expect depth_in(tab) == "26 mm" and tab.is_disabled("Undo")
}
