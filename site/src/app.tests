import test_tabs { css, open_tab, wait }
import ./baker {
  draw, figures, is_inked, mold_color, on_paper, open_empty, point_at, save_file, sound,
  start_stroke, verdict,
}
import ./carver { words_of }

with test_tabs

test "the example in README.md goes from a first visit to a template" {
  set_time_limit(2m)
  tab = open_tab("/")
  in_border = "12 fine grooves in the border would clog"
  expect verdict(tab) == "1 sliver in the emblem would chip {in_border}"
  tab.click("Jade rabbit")
  expect verdict(tab) == in_border
  tab.click("Repair all")
  expect verdict(tab) == sound
  tab.type("Depth", "30")
  expect figures(tab) == "Width 118 mm Depth 30 mm Room 304 ml Cake 365 g Dough 110 g Filling 255 g"
  file = save_file(tab, "Save the template")
  caption = words_of(file.text())
  expect file.name == "mooncake-template.svg"
  expect caption.has("The mold is 118 mm wide, and its hollow is 30 mm deep.")
  expect caption.has("A cake weighs about 365 g: 110 g of dough and 255 g of filling.")
}

test "a stroke shows as it's drawn, and ends when the pointer lifts" {
  tab = open_empty()
  start_stroke(tab, [(20.0, 30.0), (80.0, 30.0)])
  expect is_inked(tab, (50.0, 30.0)) and not is_inked(tab, (-50.0, 30.0))
  tab.pointer_up()
  point_at(tab, (80.0, 90.0))
  expect is_inked(tab, (50.0, 30.0)) and not is_inked(tab, (80.0, 90.0))
}

test "a dot in one section shows in the others" {
  tab = open_empty()
  draw(tab, [(0.0, -200.0)])
  expect is_inked(tab, (100.0, -173.0)) and is_inked(tab, (-200.0, 0.0))
  expect not is_inked(tab, (141.0, -141.0))
}

test "a second finger doesn't disturb the first one's stroke" {
  set_time_limit(2m)
  tab = open_empty()
  (start, end) = (on_paper(tab, (-50.0, 0.0)), on_paper(tab, (50.0, 0.0)))
  palm = on_paper(tab, (0.0, 80.0))
  tab.finger_down(css("#paper"), start.0, start.1)
  tab.finger_down(css("#paper"), palm.0, palm.1, finger: 2)
  tab.finger_move(css("#paper"), palm.0 + 20.0, palm.1, finger: 2)
  tab.finger_up(finger: 2)
  tab.finger_move(css("#paper"), end.0, end.1)
  tab.finger_up()
  expect is_inked(tab, (30.0, 0.0)) and not is_inked(tab, (10.0, 80.0))
}

test "the mold is carved in mirror image, with one wall in shade" {
  tab = open_empty()
  (left, right) = (mold_color(tab, (-66.0, 40.0)), mold_color(tab, (60.0, 40.0)))
  draw(tab, [(63.0, 10.0), (63.0, 70.0)])
  expect mold_color(tab, (-66.0, 40.0)).r < left.r - 50
  expect mold_color(tab, (-60.0, 40.0)).r > mold_color(tab, (-66.0, 40.0)).r + 40
  expect mold_color(tab, (60.0, 40.0)) == right
}

test "the width, the symmetry and the eraser do what they say" {
  set_time_limit(2m)
  tab = open_empty()
  tab.type("Width", "35")
  expect tab.texts(css("#width")) == ["7.0 mm"]
  tab.click("Symmetry")
  draw(tab, [(60.0, 0.0)])
  expect is_inked(tab, (-60.0, 14.0)) and not is_inked(tab, (-60.0, 21.0))
  tab.click("Symmetry")
  tab.click("Eraser")
  draw(tab, [(60.0, 0.0)])
  expect is_inked(tab, (-60.0, 0.0)) and not is_inked(tab, (60.0, 0.0))
}

test "the bench and the cake fit a phone" {
  tab = open_tab("/")
  tab.resize(360, 740)
  wait(1s)
  expect not tab.overflows_horizontally(css("html"))
  tab.click("Knock out a cake")
  picture = tab.bounding_box(css("#table"))
  expect picture.x >= 0.0 and picture.x + picture.width <= 360.0
}

test "clicking and typing at random breaks nothing" {
  set_time_limit(3m)
  tab = open_tab("/")
  tab.set_frame_rate(4)
  tab.run_random_steps(40)
}

test "each tool keeps its own width" {
  tab = open_empty()
  tab.type("Width", "7")
  tab.click("Brush")
  expect tab.texts(css("#width")) == ["5.0 mm"] and tab.value("Width") == "25"
  tab.click("Line")
  expect tab.texts(css("#width")) == ["1.4 mm"]
}

test "a slow stroke keeps its corner" {
  set_time_limit(2m)
  tab = open_empty()
  across = List.filled_by(15, step => (F64(step) * 4.0, 0.0))
  draw(tab, across + List.filled_by(15, step => (60.0, F64(step) * 4.0)))
  expect is_inked(tab, (58.0, 1.0)) and not is_inked(tab, (30.0, 28.0))
}

test "the guide spans one section, and each hint goes when its zone is drawn on" {
  tab = open_empty()
  for _ in 0..6 { tab.click("Fewer repeats") }

  // A sixth of a circle is one radius across.
  share = tab.bounding_box(css("path.section")).width / tab.bounding_box(css("#paper")).width
  expect share.is_near(294.0 / 600.0, 0.02)
  expect tab.count(css(".sheet text")) == 3
  draw(tab, [(0.0, -200.0)])
  expect tab.texts(css(".sheet text")) == ["Draw an emblem here"]
}
