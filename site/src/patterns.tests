import ./blank { Blank }
import ./border { fewest_repeats, most_repeats }
import ./flaws
import ./grid { coordinate_of }
import ./plan { Plan }

test "each border is sound at the usual repeats and limit" {
  pattern = each(Pattern.clouds, Pattern.lotus, Pattern.waves, Pattern.fret)
  var made = Design {}
  made.replace(:border, pattern.marks())
  ready = Blank(12)
  expect flaws.find(made.cut_into(ready), ready, 7).size == 0
}

test "the rabbit and the blossom are sound at the usual limit" {
  var made = Design {}
  made.replace(:emblem, each(Pattern.rabbit, Pattern.blossom).marks())
  ready = Blank(12)
  expect flaws.find(made.cut_into(ready), ready, 7).size == 0
}

// How far the first groove outside the ring is from the center, at this angle.
fn first_groove(plan: Plan, angle: F64) -> F64 {
  var point = Vector.polar(angle, 149.0)
  while plan.at(coordinate_of(point.x), coordinate_of(point.y)) == :wood {
    point += Vector.polar(angle, 0.1)
  }

  point.length()
}

test "Key fret at 4 repeats has no sliver, and its base line is even to within 0.4 mm" {
  var made = Design { repeats: 4 }
  made.replace(:border, Pattern.fret.marks())
  ready = Blank(4)
  cut = made.cut_into(ready)
  expect flaws.find(cut, ready, 7).size == 0
  edge = List.filled_by(720, step => first_groove(cut, tau * F64(step) / 720.0)).sorted_by(it => it)
  expect edge[719] - edge[0] <= 2.0
}

test "a border's lines that run round the mold stay as far from the ring, at any repeats" {
  repeats = each(fewest_repeats..most_repeats + 1)
  level = Pattern.all
    .flat_map(pattern => pattern.marks())
    .filter(it => it.zone == :border and it.path.size > 1)
    .filter(it => it.path.all(point => point.y == it.path[0].y))
  expect not level.is_empty()
  for drawn in level {
    radii = drawn.trails(repeats).flat_map(trail => trail.dabs.map(dab => dab.center.length()))
    expect radii.all(it => it.is_near(-drawn.path[0].y, 0.25))
  }
}

test "Key fret is sound at the usual limit, at every number of repeats" {
  set_time_limit(2m)
  var made = Design { repeats: each(fewest_repeats..most_repeats + 1) }
  made.replace(:border, Pattern.fret.marks())
  ready = Blank(made.repeats)
  expect flaws.find(made.cut_into(ready), ready, 7).size == 0
}
