import math { tau }
import ./grid { cells_across, coordinate_of }
import ./tool { Nib }

const line = Tool { nib: :line, width: 10 }

fn draw(edit plan: Plan, blank: Blank, tool: Tool, points: [(F64, F64)]) {
  Mark.drawn(tool, points.map(((x, y)) => Vector { x, y }), blank.repeats)
    .cut_into(edit plan, blank)
}

fn drawn(tool: Tool, points: [(F64, F64)]) -> Plan {
  twelve = Blank(12)
  var made = twelve.frame
  draw(edit made, twelve, tool, points)
  made
}

fn is_cut(plan: Plan, point: Vector) -> Bool {
  plan.at(coordinate_of(point.x), coordinate_of(point.y)) == :groove
}

// The number of cut cells in this column, near the middle of the emblem.
fn thickness(plan: Plan, x: Int) -> Int {
  List.filled_by(80, step => plan.at(cells_across / 2 + x, 260 + step)).count(it => it == :groove)
}

test "a line is as wide as its tool all along, and a brush swells in the middle" {
  even = drawn(Tool { nib: :line, width: 20 }, [(-60.0, 0.0), (60.0, 0.0)])
  expect [-60, 0, 59, 71].map(x => thickness(even, x)) == [20, 20, 20, 0]
  swelling = drawn(Tool { nib: :brush, width: 20 }, [(-60.0, 0.0), (60.0, 0.0)])
  expect [-60, 0, 59, 64].map(x => thickness(swelling, x)) == [8, 20, 8, 0]
}

test "a tap makes a dot of the full width" {
  expect thickness(drawn(Tool { nib: each(Nib.line, Nib.brush), width: 20 }, [(0.0, 0.0)]), 0) == 20
}

test "both halves of a mirrored mark are cut" {
  is_mirrored = each(false, true)
  made = drawn(Tool { ..line, is_mirrored }, [(50.0, 20.0)])
  expect is_cut(made, Vector { x: 50.0, y: 20.0 })
  expect is_cut(made, Vector { x: -50.0, y: 20.0 }) == is_mirrored
}

test "a stroke that leaves the emblem doesn't cut the border" {
  made = drawn(line, [(0.0, 0.0), (900.0, 0.0)])
  expect is_cut(made, Vector { x: 120.0 }) and not is_cut(made, Vector { x: 200.0 })
}

test "the eraser puts wood back, but leaves the ring" {
  var made = drawn(line, [(0.0, 0.0), (120.0, 0.0)])
  draw(edit made, Blank(12), Tool { nib: :eraser, width: 20 }, [(60.0, 0.0), (200.0, 0.0)])
  expect [20.0, 100.0, 140.0].map(x => is_cut(made, Vector { x })) == [true, false, true]
}

test "a dot in the border is cut once in each section" {
  repeats = each(4..17)
  ready = Blank(repeats)
  var made = copy ready.frame
  draw(edit made, ready, line, [(120.0, 160.0)])
  around = List.filled_by(361, step => is_cut(made, Vector.polar(F64(step) * tau / 360.0, 200.0)))
  expect List.filled_by(360, step => around[step] and not around[step + 1]).count(it => it)
    == repeats
}

test "a line whose edges run through the cells' centers is even" {
  made = drawn(Tool { nib: :line, width: 13 }, [(-60.0, 14.0), (60.0, 14.0)])
  expect 120.all_below(step => thickness(made, step - 60) == 13)
}
