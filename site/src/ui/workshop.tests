import random
import test_tabs { BrowserTab, TestFile, becomes_true, css, open_blank_tab, open_tab }
import ../baker {
  blank_design, choose_limit, draw, open_empty, open_touch_screen, save_file, saved_files, settle,
}
import ../carver { cells_of, words_of }
import ../miller { bounds, height_at, is_closed, read_stl, volume_in_ml }

with test_tabs

fn warnings(tab: BrowserTab) -> List<Text> { tab.texts(css(".saving .warning")) }

test "the page says that it's making the model, and saving changes neither the design nor Undo" {
  set_time_limit(3m)
  tab = open_empty()
  expect not tab.is_visible("Making the model…")
  tab.press_in("Save the model", "enter")
  expect tab.is_visible("Making the model…")
  file = saved_files(tab, 1)[0]
  expect file.name == "mooncake-mold.stl" and file.body.size <= 40_000_000
  facets = read_stl(file.body)
  expect is_closed(facets) and volume_in_ml(facets).is_near(384.5, 0.5)
  expect not tab.is_visible("Making the model…") and warnings(tab) == []
  expect tab.is_disabled("Undo") and tab.stored(:local, "design") == blank_design
}

test "a flawed mold's files say so, until it's repaired" {
  set_time_limit(3m)
  tab = open_tab("/")
  tab.click("Save the model")
  tab.click("Save the template")
  flawed = saved_files(tab, 2)
  expect flawed.map(it => it.name)
    == ["mooncake-mold-unrepaired.stl", "mooncake-template-unrepaired.svg"]
  expect warnings(tab)
    == ["The mold in mooncake-template-unrepaired.svg has 13 weak spots at 1.4 mm."]
  expect words_of(flawed[1].text()).has("Unrepaired: it has 13 weak spots at a limit of 1.4 mm.")

  tab.click("Repair all")
  tab.click("Save the model")
  tab.click("Save the template")
  tab.press_in("Depth", "home")
  tab.click("Save the template")
  sound = saved_files(tab, 5)[2..]
  expect sound.map(it => it.name)
    == ["mooncake-mold.stl", "mooncake-template.svg", "mooncake-template.svg"]
  expect warnings(tab) == [] and tab.is_visible("The mold is sound")
  (usual, shallow) = (sound[1].text(), sound[2].text())
  expect words_of(usual).has("The mold is 118 mm wide, and its hollow is 26 mm deep.")
  expect words_of(shallow).has("The mold is 118 mm wide, and its hollow is 16 mm deep.")
  is_same_pattern = ["grooves", "outline"].all(id => cells_of(usual, id) == cells_of(shallow, id))
  expect is_same_pattern
}

test "a file has the design as it was at the press, however soon that was after a change" {
  set_time_limit(3m)
  tab = open_empty()
  tab.type("Width", "3")
  settle()
  draw(tab, [(-40.0, 0.5), (40.0, 0.5)])
  tab.click("Save the model")
  tab.press("ctrl+z")
  tab.click("Save the model")
  expect tab.is_visible("Making the model…")
  tab.press_in("Depth", "end")
  [flawed, sound] = saved_files(tab, 2) else panic("there are two")
  expect flawed.name == "mooncake-mold-unrepaired.stl" and sound.name == "mooncake-mold.stl"
  expect height_at(read_stl(flawed.body), 0.1, -0.1).is_near(9.6, 0.01)
  facets = read_stl(sound.body)
  expect height_at(facets, 0.1, -0.1) == 10.0 and bounds(facets).1.z == 36.0
}

test "a file's name goes by the limit that was chosen at the press" {
  set_time_limit(2m)
  tab = open_empty()
  tab.type("Width", "7")
  draw(tab, [(-40.0, 0.5), (40.0, 0.5)])
  for limit in [1.4, 2.2] {
    choose_limit(tab, limit)
    tab.click("Save the template")
  }

  choose_limit(tab, 1.0)
  expect saved_files(tab, 2).map(it => it.name)
    == ["mooncake-template.svg", "mooncake-template-unrepaired.svg"]
  expect warnings(tab)
    == ["The mold in mooncake-template-unrepaired.svg has 1 weak spot at 2.2 mm."]
}

test "a double click saves one file, and a later press saves it again" {
  set_time_limit(2m)
  tab = open_empty()
  tab.double_click("Save the template")
  expect saved_files(tab, 1)[0].name == "mooncake-template.svg"
  tab.click("Save the template")
  [first, again] = saved_files(tab, 2) else panic("there are two")
  is_same = first == again
  expect is_same
}

// Leaves the finger on the slider.
fn drag_depth_to(tab: BrowserTab, depth: Int) {
  box = tab.bounding_box("Depth")
  [from, to] = [tab.value("Depth").to_int() else panic("it's a number"), depth].map(
    it => 8.0 + (box.width - 16.0) * F64(it - 16) / 20.0
  ) else panic("there are two")
  tab.finger_down("Depth", from, box.height / 2.0)
  tab.finger_move("Depth", to, box.height / 2.0)
}

// The depth and the cake's weight.
fn shown(tab: BrowserTab) -> (Text, Text) {
  settle()
  figures = tab.texts(css(".make dd"))
  (figures[1], figures[3])
}

fn template_gives(tab: BrowserTab, figures: (Text, Text)) -> Bool {
  caption = words_of(save_file(tab, "Save the template", by_key: true).text()).join(" ")
  caption.contains("hollow is {figures.0} deep") and caption.contains("about {figures.1}:")
}

fn block_thickness(tab: BrowserTab) -> F64 {
  bounds(read_stl(save_file(tab, "Save the model", by_key: true).body)).1.z
}

test "a cancelled drag of Depth is dropped, and the next one is one step" {
  set_time_limit(3m)
  tab = open_touch_screen(design: blank_design)
  tab.focus("Save the template")
  drag_depth_to(tab, 34)
  expect shown(tab) == ("34 mm", "411 g")
  tab.cancel_touch()
  expect shown(tab) == ("26 mm", "314 g") and tab.value("Depth") == "26"
  expect template_gives(tab, ("26 mm", "314 g")) and block_thickness(tab) == 36.0
  expect tab.is_disabled("Undo")

  drag_depth_to(tab, 34)
  tab.finger_up()
  expect shown(tab) == ("34 mm", "411 g")
  expect template_gives(tab, ("34 mm", "411 g")) and block_thickness(tab) == 44.0
  tab.tap("Undo")
  expect shown(tab) == ("26 mm", "314 g") and tab.is_disabled("Undo")
}

type Ending = lifted | cancelled | undone | still_held

test "a file has the depth that the page shows, whatever has become of a drag" {
  set_time_limit(3m)
  var rng = random.new(each(0, 1))
  var endings = copy Ending.all
  rng.shuffle(edit endings)
  tab = open_touch_screen(design: blank_design)
  tab.focus("Save the template")
  for ending in endings {
    drag_depth_to(tab, 16 + rng.below(21))
    match ending {
      :lifted => tab.finger_up()
      :cancelled => tab.cancel_touch()
      :undone => tab.press("ctrl+z")
      :still_held => {}
    }

    expect template_gives(tab, shown(tab))
    if ending is :undone | :still_held { tab.finger_up() }
  }
}
