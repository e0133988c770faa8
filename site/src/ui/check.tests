import json
import test_tabs { BrowserTab, TestColor, css }
import ../baker { draw, is_inked, mold_color, open_empty, paper_color, settle }
import ../shapes { scribble }

with test_tabs

const red = TestColor { r: 255, g: 59, b: 48, a: 255 }
const blue = TestColor { r: 30, g: 155, b: 255, a: 255 }

// The emblem has a wall 0.6 mm thick at x = 40, and a line 0.6 mm wide at x = -80. Each section of
// the border has such a line too.
fn open_flawed() -> BrowserTab {
  tab = open_empty()
  tab.type("Width", "21")
  draw(tab, [(28.0, -40.0), (28.0, 40.0)])
  draw(tab, [(52.0, -40.0), (52.0, 40.0)])
  tab.type("Width", "3")
  draw(tab, [(-80.0, -40.0), (-80.0, 40.0)])
  draw(tab, [(0.0, -180.0), (0.0, -220.0)])
  tab
}

fn findings(tab: BrowserTab) -> Text {
  settle()
  tab.texts(css(".check li strong, .check li small")).join(" ")
}

test "flaws are counted, and marked on the paper and on the mold" {
  tab = open_flawed()
  expect findings(tab)
    == "1 sliver in the emblem would chip 1 fine groove in the emblem would clog "
      + "12 fine grooves in the border would clog"
  expect paper_color(tab, (40.0, 0.0)) == red and mold_color(tab, (-40.0, 0.0)) == red
  expect paper_color(tab, (-80.0, 0.0)) == blue and mold_color(tab, (80.0, 0.0)) == blue
  expect not tab.is_visible("The mold is sound")
}

test "each repair mends just what it names" {
  tab = open_flawed()
  settle()
  tab.click("Fill in the border’s fine grooves")
  tab.click("Cut away the emblem’s slivers")
  expect findings(tab) == "1 fine groove in the emblem would clog"
  expect is_inked(tab, (40.0, 0.0))
  expect paper_color(tab, (0.0, -200.0)) == paper_color(tab, (0.0, 100.0))
}

test "Repair all is one step to undo, even if it's pressed twice" {
  tab = open_flawed()
  before = findings(tab)
  tab.double_click("Repair all")
  expect findings(tab) == "" and tab.is_visible("The mold is sound")
  expect is_inked(tab, (28.0, 0.0))
  tab.click("Undo")
  expect findings(tab) == before
}

test "a repair spares a line that's as wide as the chosen limit" {
  tab = open_flawed()
  tab.type("Width", "5")
  draw(tab, [(-40.0, -40.0), (-40.0, 40.0)])
  expect paper_color(tab, (-40.0, 0.0)) == blue
  tab.type("Narrowest part allowed", "5")
  expect is_inked(tab, (-40.0, 0.0))
  expect tab.is_visible("Repairs touch only parts narrower than 1.0 mm.")
  tab.click("Repair all")
  tab.reload()
  expect findings(tab) == "" and is_inked(tab, (-40.0, 0.0))
  expect tab.texts(css("#limit-shown")) == ["1.0 mm"]
}

test "a repaired border is checked again when its repeats change" {
  tab = open_flawed()
  settle()
  tab.click("Repair all")
  tab.click("Fewer repeats")
  expect findings(tab) == "11 fine grooves in the border would clog"
  expect tab.is_visible("The border was carved afresh, without its repairs.")
}

test "a tangle that can't all be repaired isn't called sound" {
  tab = open_empty()
  tab.store(:local, "design", json.encode(scribble(552)))
  tab.type("Narrowest part allowed", "5")
  settle()
  tab.click("Repair all")
  expect findings(tab) != ""
  expect tab.is_visible("A few spots couldn’t be repaired. Draw over them, or erase them.")
}
