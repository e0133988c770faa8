import json
import math { tau }
import test_tabs { BrowserTab }
import ../baker { draw, is_inked, open_empty }
import ../design { Design }

with test_tabs

fn saved(tab: BrowserTab) -> Design {
  json.decode<Design>(tab.stored(:local, "design") else panic("a design is saved"))
}

// Whether each of the 12 sections is inked in its middle, at this distance from the center.
fn inked_around(tab: BrowserTab, radius: F64) -> List<Bool> {
  List.filled_by(12, section => {
    point = Vector.polar(tau * F64(section) / 12.0, radius)
    is_inked(tab, (point.x, point.y))
  })
}

test "a ray that's drawn outward from the ring's inner half is cut in the border" {
  set_time_limit(2m)
  tab = open_empty()
  draw(tab, [(0.0, -137.0), (0.0, -230.0)])
  expect inked_around(tab, 200.0).all(it => it) and saved(tab).emblem.is_empty()
}

test "a line that's drawn inward from the ring's outer half is cut in the emblem" {
  set_time_limit(2m)
  tab = open_empty()
  draw(tab, [(0.0, -143.0), (0.0, -40.0)])
  expect inked_around(tab, 80.0) == [true] + List.filled(11, false)
  expect saved(tab).border.is_empty()
}
