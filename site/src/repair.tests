import math { tau }
import random
import ./inspector { has_like_pieces, misplaced_cells, stranded_cells }
import ./mark { Mark }
import ./plan { Material }
import ./shapes { boxes, cut_line, near_miss, scribble }
import ./tool { Nib, Tool }
import ./vector { Vector }

fn repaired(take plan: Plan, kinds: [Kind], limit: Limit) -> Plan {
  runs.apply(plan_for(kinds, plan, Blank(12), limit), edit plan)
  plan
}

test "each repair mends its own kind of flaw, and leaves the other" {
  made = boxes([(250, 250, 20, 80), (273, 250, 20, 80), (330, 250, 3, 80)])
  cut = repaired(made, [Kind { material: :wood, zone: :emblem }], 5)
  expect cut.at(271, 290) == :groove and cut.at(331, 290) == :groove
  filled = repaired(made, [Kind { material: :groove, zone: :emblem }], 5)
  expect runs.between(filled, boxes([(250, 250, 20, 80), (273, 250, 20, 80)])).is_empty()
  expect plan_for(flaws.kinds.filter(it => it.zone == :border), made, Blank(12), 5).is_empty()
}

test "two hairlines side by side become one sound groove" {
  joined = repaired(boxes([(280, 250, 3, 80), (285, 250, 3, 80)]), flaws.kinds, 5)
  expect 8.all_below(step => joined.at(280 + step, 290) == :groove)
  expect joined.at(279, 290) == :wood and joined.at(288, 290) == :wood
}

test "one repair leaves a scribble with no flaws, and its sections alike" {
  set_time_limit(5m)

  // 31, 41 and 54 once left a pin in some sections, where the coin only just fit in another. 18 and
  // 31 need a waist to be widened, and 215 has wood beside one that only some sections may lose.
  seed = each(List.filled_by(20, it => it) + [31, 41, 54, 215])
  (ready, limit) = (Blank(scribble(seed).repeats), 5 + seed % 4 * 2)
  var made = scribble(seed).cut_into(ready)
  expect not flaws.find(made, ready, limit).is_empty()
  runs.apply(plan_for(flaws.kinds, made, ready, limit), edit made)
  expect flaws.find(made, ready, limit) == []
  expect stranded_cells(made, limit) == []
  expect misplaced_cells(made, ready) == []
  expect has_like_pieces(made, ready)
}

test "a repair of one zone's slivers or fine grooves keeps to that zone, and mends them" {
  set_time_limit(2m)
  (seed, kind) = (each(1, 2), each(flaws.kinds))
  (ready, limit) = (Blank(scribble(seed).repeats), 5 + seed % 4 * 2)
  var made = scribble(seed).cut_into(ready)
  changes = plan_for([kind], made, ready, limit)
  expect not changes.is_empty()
  expect changes.all(run => blank.zone_near(grid.center_of(run.first, run.y)) == kind.zone)
  runs.apply(changes, edit made)
  expect not flaws.find(made, ready, limit).map(flaws.kind_of).has(kind)
}

test "a line that's on the edge of the limit is treated alike in every section" {
  ready = Blank(each(5, 8, 13))
  var made = copy ready.frame
  stroke = [Vector { x: -20.0, y: -180.0 }, Vector { x: 20.0, y: -210.0 }]
  Mark.drawn(Tool { nib: :line, width: 6 }, stroke, ready.repeats).cut_into(edit made, ready)
  runs.apply(plan_for(flaws.kinds, made, ready, 7), edit made)
  expect misplaced_cells(made, ready) == [] and has_like_pieces(made, ready)
}

test "cutting a thin wall away joins its grooves in each section, and leaves no flaw" {
  set_time_limit(5m)
  var made = near_miss(each(0..40))
  expect not made.sides.any(it => are_joined(it, made.plan))
  changes = plan_for([Kind { material: :wood, zone: made.zone }], made.plan, made.blank, made.limit)
  runs.apply(changes, edit made.plan)
  expect made.sides.all(it => are_joined(it, made.plan))
  expect changes.all(it => it.material == :groove)
  expect flaws.find(made.plan, made.blank, made.limit) == []
}

test "a wall that can't be cut wide enough stays one flaw in each section" {
  set_time_limit(5m)
  var made = near_miss(each(11, 151), is_thick: true)
  runs.apply(plan_for(flaws.kinds, made.plan, made.blank, made.limit), edit made.plan)
  expect flaws.find(made.plan, made.blank, made.limit).size == made.sides.size
  expect has_like_pieces(made.plan, made.blank)
}

// Whether dough could flow from one point to the other without straying far.
fn are_joined(points: (Vector, Vector), plan: Plan) -> Bool {
  var wet = Set<(Int, Int)>()
  var waiting: List<(Int, Int)> = [(grid.coordinate_of(points.0.x), grid.coordinate_of(points.0.y))]
  while waiting.pop() is some((x, y)) {
    is_far = (grid.center_of(x, y) - points.0).length() > 15.0
    if is_far or plan.at(x, y) == :wood or wet.has((x, y)) { continue }
    wet.add((x, y))
    waiting += [(x - 1, y), (x + 1, y), (x, y - 1), (x, y + 1)]
  }

  wet.has((grid.coordinate_of(points.1.x), grid.coordinate_of(points.1.y)))
}

test "a wall that the grid breaks in some sections is counted and cut in all of them" {
  (ready, limit) = (Blank(13), each(5, 7, 9, 11))
  var made = copy ready.frame
  for y in [-194.3, -205.8] { cut_line(edit made, ready, 11, [Vector { y }]) }
  sides = List.filled_by(13, section => {
    angle = tau * F64(section) / 13.0
    (Vector.polar(angle, 197.0), Vector.polar(angle, 203.0))
  })

  expect 0 < sides.count(it => are_joined(it, made)) < 13
  expect flaws.find(made, ready, limit).size == 13
  runs.apply(plan_for(flaws.kinds, made, ready, limit), edit made)
  expect sides.all(it => are_joined(it, made)) and flaws.find(made, ready, limit) == []
}

test "a wall that's left by filling a fine groove is a sliver, and Repair all cuts it too" {
  ready = Blank(12)
  var made = copy ready.frame
  for x in [-6.5, 7.5] { cut_line(edit made, ready, 11, [Vector { x, y: 0.5 }]) }
  cut_line(edit made, ready, 3, [Vector { x: 0.5, y: -30.0 }, Vector { x: 0.5, y: 30.0 }])
  filled = repaired(made, [Kind { material: :groove, zone: :emblem }], 11)
  expect flaws.find(filled, ready, 11).map(it => it.material) == [:wood]
  whole = repaired(made, flaws.kinds, 11)
  expect whole.at(300, 300) == :groove and whole.at(300, 320) == :wood
  expect flaws.find(whole, ready, 11) == []
}

test "a wall between two sharp points is mended by blunting them" {
  made = boxes([(270, 270, 30, 30), (302, 302, 30, 30)])
  blunted = repaired(made, [Kind { material: :wood, zone: :emblem }], 7)
  expect blunted.at(299, 299) == :wood and blunted.at(302, 302) == :wood
  expect runs.between(made, blunted).all(it => it.material == :wood)
  expect flaws.find(blunted, Blank(12), 7) == []
}

test "a short spur at any angle is one fine groove in each section, and a repair fills it" {
  set_time_limit(3m)
  seed = each(0..6)
  var rng = random.new(seed)
  (ready, limit) = (Blank(5 + seed), 7 + seed % 3 * 2)
  var made = copy ready.frame, tips = List<Vector>()
  for middle in [Vector {}, Vector { y: -200.0 }] {
    heading = rng.float() * tau
    cut_line(edit made, ready, 19, [-15.0, 15.0].map(it => middle + Vector.polar(heading, it)))
    tips.push(middle + Vector.polar(heading + tau / 4.0, 17.0))
    cut_line(edit made, ready, 3, [middle, tips[tips.size - 1]])
  }

  expect flaws.find(made, ready, limit).map(it => it.material)
    == List.filled(1 + ready.repeats, Material.groove)
  runs.apply(plan_for(flaws.kinds, made, ready, limit), edit made)
  expect tips.all(it => made.at(grid.coordinate_of(it.x), grid.coordinate_of(it.y)) == :wood)
  expect flaws.find(made, ready, limit) == []
}

test "a tap that's as wide as the limit needs no repair" {
  (ready, limit) = (Blank(12), each(5, 7, 9, 11))
  var made = copy ready.frame
  cut_line(edit made, ready, limit, [Vector { x: 20.0, y: 30.0 }])
  expect plan_for(flaws.kinds, made, ready, limit) == []
}

test "no mark that's as wide as the limit needs repair, whatever its length, place or bend" {
  set_time_limit(5m)

  // The last seed has a short, bent dash, which needs room for the coin at both ends.
  seed = each(List.filled_by(48, it => it) + [708])
  var rng = random.new(seed)
  (ready, limit, nib) = (Blank(4 + seed % 13), 5 + seed % 4 * 2, Nib.all[seed % 3])

  // The eraser's marks are wood, so they stand in a floor that's all cut away.
  var made: Plan = Grid.filled_by((x, y) => {
    if ready.zones.at(x, y) is none { ready.frame.at(x, y) } else { nib.leaves.opposite() }
  })

  in_emblem = List.filled_by(16, place => {
    Vector { x: F64(place % 4) - 1.5, y: F64(place / 4) - 1.5 } * 48.0
  })

  for place in in_emblem + [Vector { y: -175.0 }, Vector { y: -215.0 }] {
    // A brush tapers once its stroke is longer than half its width.
    longest = if nib == :brush { 2.0 } else { [0.0, 3.0, 8.0, 16.0][rng.below(4)] }
    (step, heading) = (rng.float() * longest / 2.0, rng.float() * tau)
    middle = place + Vector { x: rng.float(), y: rng.float() }
    stroke = [
      middle - Vector.polar(heading, step),
      middle,
      middle + Vector.polar(heading + rng.float() - 0.5, step),
    ]

    Mark.drawn(Tool { nib, width: limit }, stroke, ready.repeats).cut_into(edit made, ready)
  }

  expect plan_for(flaws.kinds, made, ready, limit) == []
}
