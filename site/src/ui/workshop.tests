import test_tabs { BrowserTab, css, open_tab }
import ../baker {
  blank_design, choose_limit, draw, open_empty, open_touch_screen, saved_files, settle,
}
import ../carver { cells_of, words_of }
import ../miller { bounds, height_at, is_closed, read_stl, volume_in_ml }

with test_tabs

fn warnings(tab: BrowserTab) -> List<Text> { tab.texts(css(".saving .warning")) }

test "the page says that it's making the model, and saving changes neither the design nor Undo" {
  set_time_limit(3m)
  tab = open_empty()
  expect not tab.is_visible("Making the model…")
  tab.press_in("Save the model", "enter")
  expect tab.is_visible("Making the model…")
  file = saved_files(tab, 1)[0]
  expect file.name == "mooncake-mold.stl" and file.body.size <= 40_000_000
  facets = read_stl(file.body)
  expect is_closed(facets) and volume_in_ml(facets).is_near(384.5, 0.5)
  expect not tab.is_visible("Making the model…") and warnings(tab) == []
  expect tab.is_disabled("Undo") and tab.stored(:local, "design") == blank_design
}

test "a flawed mold's files say so, until it's repaired" {
  set_time_limit(3m)
  tab = open_tab("/")
  tab.click("Save the model")
  tab.click("Save the template")
  flawed = saved_files(tab, 2)
  expect flawed.map(it => it.name)
    == ["mooncake-mold-unrepaired.stl", "mooncake-template-unrepaired.svg"]
  expect warnings(tab)
    == ["The mold in mooncake-template-unrepaired.svg has 13 weak spots at 1.4 mm."]
  expect words_of(flawed[1].text()).has("Unrepaired: it has 13 weak spots at a limit of 1.4 mm.")

  tab.click("Repair all")
  tab.click("Save the model")
  tab.click("Save the template")
  tab.press_in("Depth", "home")
  tab.click("Save the template")
  sound = saved_files(tab, 5)[2..]
  expect sound.map(it => it.name)
    == ["mooncake-mold.stl", "mooncake-template.svg", "mooncake-template.svg"]
  expect warnings(tab) == [] and tab.is_visible("The mold is sound")
  (usual, shallow) = (sound[1].text(), sound[2].text())
  expect words_of(usual).has("The mold is 118 mm wide, and its hollow is 26 mm deep.")
  expect words_of(shallow).has("The mold is 118 mm wide, and its hollow is 16 mm deep.")
  is_same_pattern = ["grooves", "outline"].all(id => cells_of(usual, id) == cells_of(shallow, id))
  expect is_same_pattern
}

test "a file has the design as it was at the press, however soon that was after a change" {
  set_time_limit(3m)
  tab = open_empty()
  tab.type("Width", "3")
  settle()
  draw(tab, [(-40.0, 0.5), (40.0, 0.5)])
  tab.click("Save the model")
  tab.press("ctrl+z")
  tab.click("Save the model")
  expect tab.is_visible("Making the model…")
  tab.press_in("Depth", "end")
  [flawed, sound] = saved_files(tab, 2) else panic("there are two")
  expect flawed.name == "mooncake-mold-unrepaired.stl" and sound.name == "mooncake-mold.stl"
  expect height_at(read_stl(flawed.body), 0.1, -0.1).is_near(9.6, 0.01)
  facets = read_stl(sound.body)
  expect height_at(facets, 0.1, -0.1) == 10.0 and bounds(facets).1.z == 36.0
}

test "a file's name goes by the limit that was chosen at the press" {
  set_time_limit(2m)
  tab = open_empty()
  tab.type("Width", "7")
  draw(tab, [(-40.0, 0.5), (40.0, 0.5)])
  for limit in [1.4, 2.2] {
    choose_limit(tab, limit)
    tab.click("Save the template")
  }

  choose_limit(tab, 1.0)
  expect saved_files(tab, 2).map(it => it.name)
    == ["mooncake-template.svg", "mooncake-template-unrepaired.svg"]
  expect warnings(tab)
    == ["The mold in mooncake-template-unrepaired.svg has 1 weak spot at 2.2 mm."]
}

test "a double click saves one file, and a later press saves it again" {
  set_time_limit(2m)
  tab = open_empty()
  tab.double_click("Save the template")
  expect saved_files(tab, 1)[0].name == "mooncake-template.svg"
  tab.click("Save the template")
  [first, again] = saved_files(tab, 2) else panic("there are two")
  is_same = first == again
  expect is_same
}

test "on a phone, a flawed file's warning fits" {
  set_time_limit(2m)
  tab = open_touch_screen(size: (360, 740))
  tab.press_in("Save the template", "enter")
  settle()
  warning = tab.bounding_box(css(".saving .warning"))
  expect warning.y + warning.height <= 740.0 and not tab.overflows_horizontally(css("html"))
}
