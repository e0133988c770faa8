import math { tau }
import random
import test_tabs { BrowserTab, css }
import ../baker {
  blank_design, draw, is_inked, on_paper, open_empty, open_touch_screen, saved_design,
}
import ../blank { Zone }

with test_tabs

// Whether each of the 12 sections is inked in its middle, at this distance from the center.
fn inked_around(tab: BrowserTab, radius: F64) -> List<Bool> {
  List.filled_by(12, section => {
    point = Vector.polar(tau * F64(section) / 12.0, radius)
    is_inked(tab, (point.x, point.y))
  })
}

test "a ray that's drawn outward from the ring's inner half is cut in the border" {
  set_time_limit(2m)
  tab = open_empty()
  draw(tab, [(0.0, -137.0), (0.0, -230.0)])
  expect inked_around(tab, 200.0).all(it => it) and saved_design(tab).emblem.is_empty()
}

test "a line that's drawn inward from the ring's outer half is cut in the emblem" {
  set_time_limit(2m)
  tab = open_empty()
  draw(tab, [(0.0, -143.0), (0.0, -40.0)])
  expect inked_around(tab, 80.0) == [true] + List.filled(11, false)
  expect saved_design(tab).border.is_empty()
}

// Draws a stroke on a blank mold, and returns the zones that it was added to.
fn zones_of(tab: BrowserTab, points: [Vector]) -> List<Zone> {
  tab.click("Blank mold")
  draw(tab, points.map(it => (it.x, it.y)))
  Zone.all.filter(zone => not saved_design(tab).steps_in(zone).is_empty())
}

// The ring runs from 133 to 147 cells from the center.
test "a stroke that starts on the ring belongs to the first zone that the pointer enters" {
  set_time_limit(3m)
  (first, seed) = (each(Zone.all), each(0, 1))
  var rng = random.new(seed)
  tab = open_empty()
  for _ in 0..6 {
    angle = rng.float() * tau
    on_ring = List.filled_by(1 + rng.below(3), step => {
      Vector.polar(angle + 0.01 * F64(step), 134.5 + 11.0 * rng.float())
    })

    // The pointer may only dip in, by so little that the stroke keeps no point there.
    (edge, inward) = if first == :emblem { (133.0, -1.0) } else { (147.0, 1.0) }
    entering =
      [-1.5, 1.5 + 20.0 * F64(rng.below(2))].map(it => Vector.polar(angle, edge + inward * it))
    anywhere = List.filled_by(2, _ => Vector.polar(rng.float() * tau, rng.float() * 280.0))
    approach = Vector.polar(angle, edge - inward * 9.0)
    expect zones_of(tab, on_ring + [approach] + entering + anywhere) == [first]
  }
}

test "a quick stroke from the ring belongs to the emblem if it crosses that between two moves" {
  (start, end) = each((137.0, 230.0), (143.0, 230.0), (143.0, 143.0))
  expect zones_of(open_empty(), [Vector { y: -start }, Vector { y: end }]) == [:emblem]
}

test "a stroke that never leaves the ring belongs to the zone that it starts nearer to" {
  (start, zone) = each((137.0, Zone.emblem), (143.0, Zone.border))
  along = [Vector { y: -start }, Vector.polar(0.1, 140.0), Vector.polar(0.2, 280.0 - start)]
  expect zones_of(open_empty(), along) == [zone]
}

test "a stroke that starts beside the ring stays in that zone, however soon it leaves" {
  (start, end, zone) = each((131.5, 230.0, Zone.emblem), (148.5, 40.0, Zone.border))
  expect zones_of(open_empty(), [Vector { y: -start }, Vector { y: -end }]) == [zone]
}

// Leaves the finger down.
fn draw_across_by_finger(tab: BrowserTab) {
  (start, end) = (on_paper(tab, (-50.0, 0.0)), on_paper(tab, (50.0, 0.0)))
  tab.finger_down(css("#paper"), start.0, start.1)
  tab.finger_move(css("#paper"), end.0, end.1)
}

test "a finger's stroke goes if its touch is cancelled, and stays if it's lifted" {
  set_time_limit(2m)
  tab = open_touch_screen(design: blank_design)
  draw_across_by_finger(tab)
  expect is_inked(tab, (0.0, 0.0))
  tab.cancel_touch()
  expect not is_inked(tab, (0.0, 0.0)) and tab.is_disabled("Undo")
  draw_across_by_finger(tab)
  tab.finger_up()
  expect is_inked(tab, (0.0, 0.0)) and tab.is_enabled("Undo")
}

test "the right button draws nothing" {
  tab = open_empty()
  tab.right_click(css("#paper"))
  expect not is_inked(tab, (0.0, 0.0)) and tab.is_disabled("Undo")
}
