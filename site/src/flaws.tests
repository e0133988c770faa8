import math { tau }
import random
import ./mark { Mark }
import ./shapes { boxes, cut_line, near_miss, scribble }
import ./tool { Tool }
import ./vector { Vector }

const sliver = Kind { material: :wood, zone: :emblem }
const fine_groove = Kind { material: :groove, zone: :emblem }

fn kinds_in(plan: Plan, limit: Limit) -> List<Kind> { find(plan, Blank(12), limit).map(kind_of) }

test "a blank mold has no flaws" {
  empty = Blank(each(4, 5, 7, 9, 11, 13, 15, 16))
  expect find(empty.frame, empty, narrow.highest_limit).is_empty()
}

test "a thin wall is a sliver, and a hairline is a fine groove, until the limit is lowered" {
  made = boxes([(250, 250, 20, 80), (275, 250, 20, 80), (330, 260, 6, 80)])
  expect kinds_in(made, 7) == [sliver, fine_groove]
  expect kinds_in(made, 5) == []
}

test "square corners aren't flaws" {
  expect kinds_in(boxes([(250, 290, 100, 20), (290, 250, 20, 100)]), each(5, 7, 11)) == []
}

test "a pinhole and a pin of wood are flaws, however small" {
  var made = boxes([(250, 250, 1, 1), (290, 290, 41, 41)])
  made.set(310, 310, :wood)
  expect kinds_in(made, 5) == [fine_groove, sliver]
}

test "a line in the border is a flaw at every angle if it's too fine, and otherwise at none" {
  limit = each(5, 7, 9, 11)
  thirteen = Blank(13)
  stroke = [Vector { x: -20.0, y: -180.0 }, Vector { x: 20.0, y: -210.0 }]
  for (width, expected) in [(limit - 2, 13), (limit, 0), (limit + 1, 0)] {
    var made = copy thirteen.frame
    Mark.drawn(Tool { nib: :line, width }, stroke, 13).cut_into(edit made, thirteen)
    expect find(made, thirteen, limit).size == expected
  }
}

test "a long, slanting line that's as wide as the limit has no flaw, even at its ends" {
  set_time_limit(2m)
  (ready, limit, degrees) = (Blank(12), each(5, 7, 9, 11), each(1.0, 10.0, 20.0, 80.0))
  var made = copy ready.frame
  half = Vector.polar(degrees * tau / 360.0, 80.0)
  for offset in [-70.4, -35.2, 0.0, 35.2, 70.4] {
    middle = Vector.polar(half.angle() + tau / 4.0, offset)
    cut_line(edit made, ready, limit, [middle - half, middle + half])
  }

  expect find(made, ready, limit) == []
}

test "a dash at any angle is sound if it's as wide as the limit, and a flaw if it's two cells less" {
  set_time_limit(2m)
  seed = each(0..16)
  (ready, limit) = (Blank(12), 5 + seed % 4 * 2)
  for (width, expected) in [(limit, 0), (limit - 2, 16)] {
    var rng = random.new(seed), made = copy ready.frame
    for place in 0..16 {
      corner = Vector { x: F64(place % 4), y: F64(place / 4) } * 48.0
      middle = corner + Vector { x: rng.float() - 72.0, y: rng.float() - 72.0 }
      half = Vector.polar(rng.float() * tau, 4.0 + rng.float() * 7.0)
      cut_line(edit made, ready, width, [middle - half, middle + half])
    }

    expect kinds_in(made, limit) == List.filled(expected, fine_groove)
  }
}

test "a hairline that sticks out of a broad groove is a flaw once it's over 1.0 mm long" {
  limit = each(5, 7, 9, 11)
  for (length, expected) in [(5, 0), (6, 1), (limit + 1, 1)] {
    made = boxes([(250, 280, 30, 41), (280, 300, length, 1)])
    expect kinds_in(made, limit) == List.filled(expected, fine_groove)
  }
}

test "a wall up to half the limit thick is one sliver in each section, wherever it stands" {
  set_time_limit(5m)
  made = near_miss(each(0..60))
  found = find(made.plan, made.blank, made.limit)
  expect found.map(kind_of) == made.sides.map(_ => Kind { material: :wood, zone: made.zone })
  cells = found.flat_map(it => it.cells)
  expect made.sides.all(((a, b)) => cells.any(it => (it.center() - (a + b) / 2.0).length() < 1.5))
}

test "neither the tip of a corner nor a short waist is a flaw, at any angle" {
  set_time_limit(5m)
  turn = each(0..24)
  (ready, angle) = (Blank(12), F64(turn) * 0.13)
  var made = copy ready.frame
  (corner, waist) = (Vector { x: -60.0 }, Vector { x: 60.0 })
  for side in [-1.0, 1.0] {
    cut_line(edit made, ready, 13, [corner, corner + Vector.polar(angle + side * tau / 12.0, 45.0)])
    cut_line(edit made, ready, 13, [6.0, 40.0].map(it => waist + Vector.polar(angle, side * it)))
  }

  expect find(made, ready, 5 + turn % 4 * 2) == []
}

test "a thicker wall is a sliver if it's narrow right across" {
  ready = Blank(12)
  for (gap, expected) in [(7.0, 1), (9.0, 0)] {
    var made = copy ready.frame
    for x in [0.5, 11.5 + gap] { cut_line(edit made, ready, 11, [Vector { x, y: 0.5 }]) }
    expect find(made, ready, 11).size == expected
  }
}

test "a thin wall with a free end is a sliver, unless it's as stubby as a corner's tip" {
  limit = each(5, 7, 9, 11)
  for (length, expected) in [(5, 1), (4, 0)] {
    made = boxes([(270, 280, 30, 40), (301, 280, 30, 40), (300, 280, 1, 40 - length)])
    expect kinds_in(made, limit) == List.filled(expected, sliver)
  }
}

test "a thin wall between two sharp points is a sliver, though a coin can reach into it" {
  made = boxes([(270, 270, 30, 30), (302, 302, 30, 30)])
  expect not narrow.narrow_cells(made, 7).at(301, 300)
  expect kinds_in(made, 7) == [sliver]
}

test "a pin of wood is a sliver, even if only one section has it" {
  ready = Blank(12)
  var made = copy ready.frame
  cut_line(edit made, ready, 39, [Vector { y: -200.0 }])
  made.set(300, 100, :wood)
  expect kinds_in(made, 7) == [Kind { material: :wood, zone: :border }]
}

test "a pinhole is a fine groove, even if only one section has it" {
  ready = Blank(12)
  var made = copy ready.frame
  made.set(300, 100, :groove)
  expect kinds_in(made, 7) == [Kind { material: :groove, zone: :border }]
}

test "a speck is a flaw, even where the other sections have the edge of a broad part" {
  (y, material) = each((101, Material.wood), (100, Material.groove))
  ready = Blank(12)
  var made = copy ready.frame
  cut_line(edit made, ready, 11, [Vector { x: -20.0, y: -204.5 }, Vector { x: 20.0, y: -204.5 }])
  made = with_speck(made, Cell { x: 300, y }, material)
  expect kinds_in(made, 7) == [Kind { material, zone: :border }]
}

// Puts a speck of this material here, with a cell of the other all round it.
fn with_speck(take plan: Plan, cell: Cell, material: Material) -> Plan {
  for y in cell.y - 1..=cell.y + 1 {
    for x in cell.x - 1..=cell.x + 1 { plan.set(x, y, material.opposite()) }
  }

  plan.set(cell.x, cell.y, material)
  plan
}

test "a spot that's a flaw at several limits is listed once" {
  set_time_limit(2m)
  drawing = scribble(each(0..4))
  ready = Blank(drawing.repeats)
  var listed_in = Grid<Int?>.filled(none)
  found = find(drawing.cut_into(ready), ready, narrow.highest_limit)
  for index, flaw in found {
    for cell in flaw.cells {
      expect not cell.is_at_or_around(near => {
        listed_in.at(near.x, near.y) is some(other)
          and other != index
          and found[other].material == flaw.material
      })

      listed_in.set(cell.x, cell.y, index)
    }
  }
}
