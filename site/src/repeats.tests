// What a change of repeats may do to a border that's been erased in. These look only at the cells.
import json
import math { tau }
import random { Rng }
import ./blank { Blank }
import ./border { Repeats }
import ./design { Design }
import ./grid { center_of, coordinate_of }
import ./mark { Mark }
import ./plan { Plan }
import ./runs { Run }
import ./tool { Nib, Tool }
import ./vector { Vector }

fn cut(design: Design) -> Plan { design.cut_into(Blank(design.repeats)) }

fn carved(design: Design) -> List<Run> {
  ready = Blank(design.repeats)
  runs.between(ready.frame, design.cut_into(ready))
}

fn at(take design: Design, repeats: Repeats) -> Design {
  design.set_repeats(repeats)
  design
}

fn any_tool(edit rng: Rng, nib: Nib) -> Tool { Tool { nib, width: 3 + rng.below(37) } }

// It's a dot, a slow stroke or a quick one, and may run on under the ring or the rim.
fn draw_from(edit design: Design, edit rng: Rng, tool: Tool, start: Vector) {
  (count, spacing) = [(1, 0.0), (2, 2.0), (12, 6.0), (3, 45.0)][rng.below(4)]
  var stroke: List<Vector> = [start], heading = rng.float() * tau
  while stroke.size < count {
    stroke.push(stroke[stroke.size - 1] + Vector.polar(heading, spacing))
    heading += rng.float() - 0.5
  }

  design.add_mark(Mark.drawn(tool, stroke, design.repeats, entered: :border))
}

// Starts an eraser's stroke on a cell that's still cut. Returns false if there's none.
fn rub_somewhere(edit design: Design, edit rng: Rng, ready: Blank) -> Bool {
  left = runs.between(ready.frame, design.cut_into(ready))
  if left.is_empty() { return false }
  run = left[rng.below(left.size)]
  tool = Tool { nib: :eraser, width: 13 + rng.below(27), is_mirrored: rng.below(4) == 0 }
  draw_from(edit design, edit rng, tool, center_of(run.first, run.y))
  true
}

// In these cases no part is merely covered by an eraser that has moved, which a later test is
// about.
test "a border that's been rubbed bare stays bare, at whatever repeats the rubbing was done" {
  set_time_limit(3m)
  seed = each(0..16)
  var rng = random.new(seed), made = Design { repeats: 4 + rng.below(13) }
  tool = Tool { ..any_tool(edit rng, Nib.all[seed % 2]), is_mirrored: seed % 4 >= 2 }
  draw_from(edit made, edit rng, tool, Vector.polar(rng.float() * tau, 160.0 + rng.float() * 60.0))
  for _ in 0..seed % 3 {
    _ = rub_somewhere(edit made, edit rng, Blank(made.repeats))
    made.set_repeats(4 + rng.below(13))
  }

  ready = Blank(made.repeats)
  while rub_somewhere(edit made, edit rng, ready) {}
  for repeats in reverse 4..=16 {
    made = json.decode<Design>(json.encode(at(made, repeats)))
    expect carved(made).size == 0
  }
}

// Whether every cell within 0.6 mm of a point is of this material.
fn is_all(plan: Plan, point: Vector, material: plan.Material) -> Bool {
  (x, y) = (coordinate_of(point.x), coordinate_of(point.y))
  49.all_below(index => plan.at(x + index % 7 - 3, y + index / 7 - 3) == material)
}

test "each stretch of a mark that's rubbed out stays out, and the rest stretches with its section" {
  set_time_limit(3m)
  seed = each(0..13)
  var rng = random.new(seed), made = Design { repeats: 4 + seed }

  // This crosses most of a section at some slant, and never meets itself or its copies.
  (across, outward) = (60.0 * rng.float(), 50.0)
  path = List.filled_by(41, step => {
    share = F64(step) / 40.0 - 0.5
    Vector { x: across * share, y: -190.0 - outward * share }
  })

  made.add_mark(Mark { tool: Tool { nib: :line, width: 11 + rng.below(8) }, zone: :border, path })
  for _ in 0..2 {
    start = border.repeated(path, made.repeats)[rng.below(4)][rng.below(41)]
    draw_from(edit made, edit rng, Tool { nib: :eraser, width: 11 + rng.below(10) }, start)
  }

  first = cut(made)
  places = border.repeated(path, made.repeats)[0]
  expect places.any(it => is_all(first, it, :wood))
  for repeats in 4..=16 {
    // The same strokes, as if they had all been made at this number.
    (moved, plain) = (cut(at(made, repeats)), cut(Design { ..made, repeats }))
    expect runs.between(plain, moved).all(it => it.material == :wood)
    for section in border.repeated(path, repeats) {
      for index, point in section {
        (x, y) = (coordinate_of(point.x), coordinate_of(point.y))
        if is_all(first, places[index], :wood) { expect moved.at(x, y) == :wood }
        if is_all(first, places[index], :groove) { expect moved.at(x, y) == plain.at(x, y) }
      }
    }
  }
}

test "going back to a number gives the mold that was left there, and an eraser changes no more" {
  set_time_limit(3m)
  var rng = random.new(each(0..4)), made = Design {}
  for _ in 0..4 {
    ready = Blank(made.repeats)
    for index in 0..6 {
      start = Vector.polar(rng.float() * tau, 150.0 + rng.float() * 100.0)
      var expected = made.cut_into(ready)
      draw_from(edit made, edit rng, any_tool(edit rng, Nib.all[index % 3]), start)

      // This is how the stroke was shown while it was being drawn.
      some(:mark(latest)) = made.border.last() else panic("it was added")
      latest.cut_into(edit expected, ready)
      expect runs.between(expected, made.cut_into(ready)).size == 0
    }

    away = at(at(made, 4 + rng.below(13)), 4 + rng.below(13))
    expect runs.between(cut(made), cut(at(away, made.repeats))).size == 0
    made = away
  }
}

test "a dot that an eraser only covers at more repeats wasn't rubbed out, and is there at fewer" {
  var made = Design { repeats: 4 }
  for (nib, width, x) in [(Nib.line, 7, 0.0), (Nib.eraser, 39, 30.0)] {
    made.add_mark(Mark.drawn(Tool { nib, width }, [Vector { x, y: -200.0 }], 4))
  }

  most = at(made, 16)
  expect carved(most).is_empty() and cut(at(most, 4)).at(300, 100) == :groove
}

test "a design that was saved before erasers noted their repeats opens as it was, and stays rubbed" {
  border = `"border":[`
    + `{"mark":{"tool":{"nib":"line","width":11},"zone":"border","path":[{"x":0,"y":-200}]}},`
    + `{"mark":{"tool":{"nib":"eraser","width":25},"zone":"border","path":[{"x":5,"y":-200}]}}]}`
  expect cut(json.decode<Design>(`{"repeats":4,` + border)).at(300, 100) == :groove
  older = json.decode<Design>(`{"repeats":12,` + border)
  expect carved(older).is_empty() and carved(at(older, 4)).is_empty()
}

test "a ray that's rubbed out as far as the rim leaves no stub where the rim moves out" {
  // At 12 repeats this meets the rim between two scallops, and at 8 it's at the tip of one.
  var made = Design {}
  for (nib, width, end) in [(Nib.line, 11, 280.0), (Nib.eraser, 15, 232.0)] {
    stroke = [160.0, end].map(it => Vector.polar(tau / 24.0, it))
    made.add_mark(Mark.drawn(Tool { nib, width }, stroke, 12))
  }

  expect carved(made).is_empty() and carved(at(made, 8)).is_empty()
}
