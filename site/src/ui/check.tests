import json
import math { tau }
import test_tabs { BrowserTab, TestColor, css, open_tab, wait }
import ../baker {
  Point, carve_lettering, choose_limit, draw, is_inked, mold_color, open_empty, paper_color, settle,
  sound, start_stroke, template, verdict,
}
import ../design { Design }
import ../mark { Mark }
import ../runs { Run }
import ../shapes { scribble }
import ../tool { Nib, Tool, Width }
import ../vector { Vector }

with test_tabs

const red = TestColor { r: 255, g: 59, b: 48, a: 255 }
const blue = TestColor { r: 30, g: 155, b: 255, a: 255 }

// The emblem has a wall 0.6 mm thick at x = 40, and a line 0.6 mm wide at x = -80. Each section of
// the border has such a line too.
fn open_flawed() -> BrowserTab {
  tab = open_empty()
  tab.type("Width", "21")
  draw(tab, [(28.0, -40.0), (28.0, 40.0)])
  draw(tab, [(52.0, -40.0), (52.0, 40.0)])
  tab.type("Width", "3")
  draw(tab, [(-80.0, -40.0), (-80.0, 40.0)])
  draw(tab, [(0.0, -180.0), (0.0, -220.0)])
  tab
}

test "flaws are counted, and marked on the paper and on the mold" {
  tab = open_flawed()
  expect verdict(tab)
    == "1 sliver in the emblem would chip 1 fine groove in the emblem would clog "
      + "12 fine grooves in the border would clog"
  expect paper_color(tab, (40.0, 0.0)) == red and mold_color(tab, (-40.0, 0.0)) == red
  expect paper_color(tab, (-80.0, 0.0)) == blue and mold_color(tab, (80.0, 0.0)) == blue
}

test "each repair mends just what it names" {
  tab = open_flawed()
  settle()
  tab.click("Fill in the border’s fine grooves")
  tab.click("Cut away the emblem’s slivers")
  expect verdict(tab) == "1 fine groove in the emblem would clog"
  expect is_inked(tab, (40.0, 0.0))
  expect paper_color(tab, (0.0, -200.0)) == paper_color(tab, (0.0, 100.0))
}

test "Repair all is one step to undo, even if it's pressed twice" {
  tab = open_flawed()
  before = verdict(tab)
  tab.double_click("Repair all")
  expect verdict(tab) == sound
  expect is_inked(tab, (28.0, 0.0))
  tab.click("Undo")
  expect verdict(tab) == before
}

test "a repair spares a line that's as wide as the chosen limit" {
  tab = open_flawed()
  tab.type("Width", "5")
  draw(tab, [(-40.0, -40.0), (-40.0, 40.0)])
  expect paper_color(tab, (-40.0, 0.0)) == blue
  choose_limit(tab, 1.0)
  expect is_inked(tab, (-40.0, 0.0))
  expect tab.is_visible("Repairs touch only parts narrower than 1.0 mm.")
  tab.click("Repair all")
  tab.reload()
  expect verdict(tab) == sound and is_inked(tab, (-40.0, 0.0))
  expect tab.texts(css("#limit-shown")) == ["1.0 mm"]
}

test "a repair spares the lotus's dots, which are as wide as the chosen limit" {
  set_time_limit(2m)
  tab = open_empty()
  tab.click("Lotus")
  for _ in 0..5 { tab.click("Fewer repeats") }
  choose_limit(tab, 2.2)
  settle()
  tab.click("Repair all")
  dots = List.filled_by(7, section => Vector.polar(tau * (F64(section) + 0.5) / 7.0, 162.0))
  expect verdict(tab) == sound and dots.all(it => is_inked(tab, (it.x, it.y)))
}

test "a repaired border is checked again when its repeats change" {
  tab = open_flawed()
  settle()
  tab.click("Repair all")
  tab.click("Fewer repeats")
  expect verdict(tab) == "11 fine grooves in the border would clog"
  expect tab.is_visible("The border was carved afresh, without its repairs.")
}

test "Undo brings back the repairs that a change of repeats dropped, and going back doesn't" {
  set_time_limit(2m)
  tab = open_tab("/")
  settle()
  tab.click("Repair all")
  repaired = template(tab)
  tab.click("Fewer repeats")
  expect verdict(tab) == "11 fine grooves in the border would clog"
  tab.click("Undo")
  is_back = template(tab) == repaired
  expect is_back and verdict(tab) == sound
  tab.click("Fewer repeats")
  tab.click("More repeats")
  expect verdict(tab) == "12 fine grooves in the border would clog"
}

test "a tangle that can't all be repaired isn't called sound" {
  set_time_limit(2m)
  tab = open_empty()
  tab.store(:local, "design", json.encode(scribble(114)))
  choose_limit(tab, 1.8)
  settle()
  tab.click("Repair all")
  expect verdict(tab).contains(" would ")
  expect tab.is_visible("A few spots couldn’t be repaired. Draw over them, or erase them.")
}

// Opens a blank mold, and draws these strokes with the line.
fn open_drawn(width: Int, strokes: [List<Point>]) -> BrowserTab {
  tab = open_empty()
  tab.type("Width", "{width}")
  for stroke in strokes { draw(tab, stroke) }
  tab
}

// Two level lines, which stop at these places on each side of the center.
fn end_to_end(left: F64, right: F64) -> List<List<Point>> {
  [[(-60.0, 0.5), (left, 0.5)], [(right, 0.5), (60.0, 0.5)]]
}

const limits = [1.0, 1.4, 1.8, 2.2]

test "the wall between two lines that don't quite meet is a sliver, and is cut away" {
  set_time_limit(2m)
  tab = open_drawn(11, end_to_end(-5.5, 6.5))
  for limit in limits {
    choose_limit(tab, limit)
    expect verdict(tab) == "1 sliver in the emblem would chip"
    expect paper_color(tab, (0.5, 0.5)) == red
    tab.click("Repair all")
    expect verdict(tab) == sound
    expect [-63.5, -5.5, 0.5, 6.5, 63.5].all(x => is_inked(tab, (x, 0.5)))
    expect not is_inked(tab, (-67.5, 0.5)) and not is_inked(tab, (67.5, 0.5))
    tab.click("Undo")
  }
}

test "a stricter limit doesn't hide a wall" {
  tab = open_drawn(15, end_to_end(-7.5, 8.5))
  for limit in limits {
    choose_limit(tab, limit)
    expect verdict(tab) == "1 sliver in the emblem would chip"
  }
}

test "a row of beads has a sliver between each two" {
  beads = List.filled_by(9, index => (-47.5 + 12.0 * F64(index), 50.5))
  tab = open_drawn(11, beads.map(it => List.filled(1, it)))
  expect verdict(tab) == "8 slivers in the emblem would chip"
  tab.click("Knock on the mold")
  settle()
  expect tab.has_text(css("p.warning"), "still has 8 weak spots,")
  tab.press("escape")
  tab.click("Repair all")
  expect verdict(tab) == sound and beads.all(it => is_inked(tab, it))
}

test "a dashed border has a sliver in every section, and its dashes are joined in each" {
  set_time_limit(2m)
  tab = open_drawn(11, [[(0.5, -170.5), (0.5, -200.5)], [(0.5, -213.5), (0.5, -235.5)]])
  gaps = List.filled_by(12, section => Vector.polar(tau * F64(section) / 12.0, 207.0))
  for limit in limits {
    choose_limit(tab, limit)
    expect verdict(tab) == "12 slivers in the border would chip"
    tab.click("Repair all")
    expect verdict(tab) == sound and gaps.all(it => is_inked(tab, (it.x, it.y)))
    tab.click("Undo")
  }
}

test "a square that doesn't close has a sliver in its gap, and none at its corners" {
  stops = [(6.5, -49.5), (50.5, -49.5), (50.5, 50.5), (-49.5, 50.5), (-49.5, -49.5), (-6.5, -49.5)]
  tab = open_empty()
  for index in 0..5 { draw(tab, stops[index..index + 2]) }
  expect verdict(tab) == "1 sliver in the emblem would chip"
  expect paper_color(tab, (0.5, -49.5)) == red
}

const cross: List<List<Point>> = [[(-60.0, 0.5), (60.0, 0.5)], [(0.5, -60.0), (0.5, 60.0)]]

test "a thick wall, a short waist and a cross are sound" {
  (width, strokes) = each((11, end_to_end(-11.5, 11.5)), (11, end_to_end(-4.5, 5.5)), (15, cross))
  tab = open_drawn(width, strokes)
  for limit in limits {
    choose_limit(tab, limit)
    expect verdict(tab) == sound
  }
}

// What Check says at each limit, from the lowest up.
fn verdicts_by_limit(tab: BrowserTab) -> List<Text> {
  limits.map(limit => {
    choose_limit(tab, limit)
    verdict(tab)
  })
}

const one_fine_groove = "1 fine groove in the emblem would clog"

test "a stricter limit doesn't hide a spur, and its repair keeps the wide line" {
  set_time_limit(2m)
  tab = open_drawn(19, [[(-40.0, 0.5), (40.0, 0.5)]])
  tab.type("Width", "3")
  draw(tab, [(0.5, 0.5), (0.5, -17.5)])
  expect verdicts_by_limit(tab) == List<Text>.filled(4, one_fine_groove)
  expect paper_color(tab, (0.5, -14.5)) == blue
  tab.click("Repair all")
  expect paper_color(tab, (0.5, -14.5)) == paper_color(tab, (0.5, 100.0))
  expect [(-40.0, 0.5), (0.5, -7.5), (0.5, 8.5), (40.0, 0.5)].all(it => is_inked(tab, it))
  expect verdicts_by_limit(tab) == List<Text>.filled(4, sound)
}

test "a fine link between two wide lines is a flaw at every limit" {
  set_time_limit(2m)
  tab = open_drawn(19, [[(-40.0, -13.5), (40.0, -13.5)], [(-40.0, 13.5), (40.0, 13.5)]])
  tab.type("Width", "3")
  draw(tab, [(0.5, -13.5), (0.5, 13.5)])
  with_slivers = "2 slivers in the emblem would chip {one_fine_groove}"
  expect verdicts_by_limit(tab) == [one_fine_groove, one_fine_groove, with_slivers, with_slivers]
}

test "an emblem that's repaired at the highest limit is sound at every limit" {
  set_time_limit(2m)
  tab = open_empty()
  tab.click("Mid-Autumn")
  choose_limit(tab, 2.2)
  settle()
  tab.click("Repair all")
  expect verdict(tab) == sound
  expect verdicts_by_limit(tab) == List<Text>.filled(4, sound)
}

test "the flaws that are shown end up as the latest design's, however quickly it changes" {
  set_time_limit(2m)
  pause = each(0ms, 5ms, 15ms)
  tab = open_drawn(3, [[(-80.0, -40.0), (-80.0, 40.0)]])
  for x in [-40.0, 0.0] {
    wait(pause)
    draw(tab, [(x, -40.0), (x, 40.0)])
  }

  wait(pause)
  tab.press("ctrl+z")
  wait(pause)
  start_stroke(tab, [(40.0, -40.0), (40.0, 40.0)])
  expect verdict(tab) == "2 fine grooves in the emblem would clog"
  expect paper_color(tab, (-40.0, 0.0)) == blue
  expect paper_color(tab, (0.0, 0.0)) == paper_color(tab, (0.0, 100.0))
  expect paper_color(tab, (40.0, 0.0)).r < 100 and paper_color(tab, (40.0, 0.0)) != blue
}

fn advice(tab: BrowserTab) -> Text {
  settle()
  tab.texts(css(".check > small, .check > p")).join(" ")
}

const about_letters =
  "A repair may take pieces out of the letters. Use fewer letters, or lower the limit."

test "Check warns about a name's fine grooves, and names Bolder only for a line's" {
  set_time_limit(3m)
  tab = open_empty()
  choose_limit(tab, 2.2)
  carve_lettering(tab, "Emma")
  in_emma = "1 sliver in the emblem would chip 17 fine grooves in the emblem would clog"
  expect verdict(tab) == in_emma
  expect not advice(tab).contains("Bolder") and advice(tab).contains(about_letters)

  tab.type("Width", "3")
  draw(tab, [(-20.0, -200.0), (20.0, -200.0)])
  expect verdict(tab) == "{in_emma} 12 fine grooves in the border would clog"
  expect advice(tab).contains("Bolder") and advice(tab).contains(about_letters)

  choose_limit(tab, 1.4)
  expect advice(tab).contains("Bolder") and not advice(tab).contains("letter")
}

// A shaved line is a fine groove that can't be made any bolder.
type Drawing = nothing | broad_line | hairline | shaved_line

fn Drawing.add_to(self, edit design: Design, y: F64) {
  strokes: List<(Nib, Width, F64)> = match self {
    :nothing => []
    :broad_line => [(:line, 15, y)]
    :hairline => [(:line, 3, y)]
    :shaved_line => [(:line, 39, y), (:eraser, 39, y + 3.0)]
  }

  for (nib, width, level) in strokes {
    stroke = [Vector { x: -15.0, y: level }, Vector { x: 15.0, y: level }]
    design.add_mark(Mark.drawn(Tool { nib, width }, stroke, design.repeats))
  }
}

test "Check names Bolder just when it could help, and warns just when letters could be harmed" {
  set_time_limit(3m)
  letter_height = each(0, 3, 15)
  tab = open_empty()
  for in_emblem in Drawing.all {
    for in_border in Drawing.all {
      bar = List.filled_by(letter_height, row => Run {
        y: 360 + row,
        first: 260,
        last: 340,
        material: :groove,
      })

      var design = Design { emblem: if bar.is_empty() { [] } else { [:lettering(bar)] } }
      in_emblem.add_to(edit design, 0.0)
      in_border.add_to(edit design, -200.0)
      tab.store(:local, "design", json.encode(design))

      clogged = ["emblem", "border"].filter(it => verdict(tab).contains("{it} would clog"))
      expect clogged.has("border") == (in_border is :hairline | :shaved_line)
      said = advice(tab)
      expect said.contains("Bolder") == clogged.any(it => tab.is_enabled("Make the {it} bolder"))
      expect said.contains(about_letters) == (letter_height > 0 and clogged.has("emblem"))
    }
  }
}
