import test_tabs { css }
import ../baker { draw, is_inked, open_empty }

with test_tabs

test "Ctrl+Z undoes, and both Ctrl+Y and Ctrl+Shift+Z redo" {
  set_time_limit(2m)
  tab = open_empty()
  draw(tab, [(0.0, 0.0)])
  for redo in ["ctrl+y", "ctrl+shift+z"] {
    tab.press("ctrl+z")
    expect not is_inked(tab, (0.0, 0.0))
    tab.press(redo)
    expect is_inked(tab, (0.0, 0.0))
  }
}

test "E picks the eraser and L the line, each at its own width" {
  tab = open_empty()
  for (key, nib, width) in [("e", "Eraser", "5.0 mm"), ("l", "Line", "2.2 mm")] {
    tab.press(key)
    expect tab.attribute(nib, "aria-pressed") == "true" and tab.texts(css("#width")) == [width]
  }
}
