import test_tabs { BrowserTab, TestColor, css, open_tab, wait }
import ../baker { Point, choose_limit, draw, open_empty, save_file, settle }

with test_tabs

fn knock_out(tab: BrowserTab) {
  settle()
  tab.set_frame_rate(4)
  tab.click("Knock on the mold")
  wait(4s)
}

// The color at a point of the picture, which is 1200 wide.
fn scene_color(tab: BrowserTab, x: F64, y: F64) -> TestColor {
  scale = tab.bounding_box(css("#table")).width / 1200.0
  tab.color_at(css("#table"), x * scale, y * scale)
}

// The cake is seen at a slant, and the middle of its top is at 600, 490.
fn top_color(tab: BrowserTab, point: Point) -> TestColor {
  scene_color(tab, 600.0 + point.0 * 1.033, 490.0 + point.1 * 0.806)
}

fn is_golden(color: TestColor) -> Bool { color.r > 215 and 145 < color.g < 190 and color.b < 90 }
fn is_browned(color: TestColor) -> Bool { color.g < 120 and color.b < 40 }

test "an L reads as an L on the cake, raised and browned" {
  tab = open_empty()
  tab.type("Width", "21")
  draw(tab, [(-50.0, -70.0), (-50.0, 70.0)])
  draw(tab, [(-50.0, 70.0), (50.0, 70.0)])
  knock_out(tab)
  expect is_browned(top_color(tab, (-48.0, 0.0))) and is_browned(top_color(tab, (20.0, 72.0)))
  expect is_golden(top_color(tab, (50.0, 0.0))) and is_golden(top_color(tab, (20.0, -70.0)))

  // The next cake comes from the mold as it is then.
  tab.click("Back to the bench")
  tab.click("Undo")
  knock_out(tab)
  expect is_browned(top_color(tab, (-48.0, 0.0))) and is_golden(top_color(tab, (20.0, 72.0)))
}

test "the cake on the plate is as tall as the hollow is deep" {
  set_time_limit(2m)

  // Ten millimeters lift the top by as much as 40 cells along it would.
  (key, shift) = each(("end", -40.0), ("home", 40.0))
  tab = open_empty()
  tab.type("Width", "21")
  draw(tab, [(-50.0, 0.0), (50.0, 0.0)])
  tab.press_in("Depth", key)
  knock_out(tab)
  expect is_browned(top_color(tab, (20.0, shift + 2.0))) and is_golden(top_color(tab, (20.0, 2.0)))
}

test "a cake from a flawed mold comes with a warning" {
  tab = open_empty()
  tab.type("Width", "3")
  draw(tab, [(0.0, -180.0), (0.0, -220.0)])
  knock_out(tab)
  expect tab.has_text(css("p.warning"), "still has 12 weak spots,")
  tab.press("escape")
  tab.click("Repair all")
  knock_out(tab)
  expect tab.count(css("p.warning")) == 0
}

test "a flawed cake keeps its warning when another tab repairs the mold" {
  set_time_limit(2m)
  tab = open_empty()
  tab.type("Width", "3")
  draw(tab, [(-40.0, 0.0), (40.0, 0.0)])
  knock_out(tab)
  other = open_tab("/")
  settle()
  other.click("Repair all")
  settle()
  expect tab.has_text(css("dialog"), "still has 1 weak spot,")
}

test "the warning is about the cake on the plate, whatever happens at the bench" {
  set_time_limit(3m)
  (width, count) = each(("5", 1), ("9", 0))
  tab = open_empty()
  tab.type("Width", width)
  draw(tab, [(-40.0, 0.0), (40.0, 0.0)])
  knock_out(tab)
  other = open_tab("/")
  for limit in [1.0, 2.2] {
    choose_limit(other, limit)
    expect is_warned_of(tab, count)
  }

  for change in ["Mid-Autumn", "Lotus", "More repeats", "Blank mold"] {
    other.click(change)
    expect is_warned_of(tab, count)
  }
}

fn is_warned_of(tab: BrowserTab, count: Int) -> Bool {
  settle()
  if count == 0 { return tab.count(css("p.warning")) == 0 }
  tab.has_text(css("dialog"), "still has {count} weak spot")
}

// The bottom left corner of the mold covers the red tablecloth here.
fn is_mold_on_table(tab: BrowserTab) -> Bool { scene_color(tab, 290.0, 800.0).g > 40 }

test "a knock that's interrupted starts again from the beginning" {
  tab = open_empty()
  tab.set_frame_rate(10)
  for _ in 0..2 {
    tab.press("escape")
    tab.click("Knock out a cake")
    wait(2s)
    expect is_mold_on_table(tab)
  }

  wait(2s)
  expect not is_mold_on_table(tab) and is_golden(top_color(tab, (0.0, 0.0)))
}

test "with reduced motion, the cake is there at once" {
  tab = open_empty()
  tab.set_reduced_motion(true)
  tab.click("Knock out a cake")
  settle()
  expect is_golden(top_color(tab, (0.0, 0.0)))
}

test "the saved picture has the greeting, and can't be saved before the cake is out" {
  set_time_limit(2m)
  tab = open_empty()
  tab.set_frame_rate(4)
  tab.double_click("Knock out a cake")
  expect tab.is_disabled("Save the picture")
  wait(4s)
  pictures = ["For Grandma", "", "For Grandma"].map(words => {
    tab.type("Greeting", words)
    save_file(tab, "Save the picture")
  })

  [first, plain, again] = pictures else panic("three pictures were saved")
  expect first.name == "mooncake.png" and first.body[1..].starts_with("PNG")
  expect first.body != plain.body and first.body == again.body
}
