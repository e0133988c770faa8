// Simple plans for the tests to share.
import math { tau }
import random
import ./blank { Blank, Zone }
import ./design { Design }
import ./grid { Grid }
import ./mark { Mark }
import ./narrow { Limit }
import ./plan { Plan }
import ./tool { Nib, Tool, Width }
import ./vector { Vector }

// Solid wood, with a groove for each box. A box is its left, top, width and height.
pub fn boxes(grooves: [(Int, Int, Int, Int)]) -> Plan {
  var made: Plan = Grid.filled(plan.Material.wood)
  for (left, top, width, height) in grooves {
    for y in top..top + height {
      for x in left..left + width { made.set(x, y, :groove) }
    }
  }

  made
}

pub fn scribble(seed: Int) -> Design {
  var rng = random.new(seed)
  var made = Design { repeats: 4 + seed % 13 }
  for _ in 0..30 {
    tool = Tool { nib: Nib.all[rng.below(3)], width: 3 + rng.below(12) }
    var stroke = List<Vector>(), point = Vector.polar(rng.float() * 7.0, rng.float() * 250.0)
    for _ in 0..4 {
      stroke.push(point)
      point += Vector.polar(rng.float() * 7.0, 50.0)
    }

    made.add_mark(Mark.drawn(tool, stroke, made.repeats))
  }

  made
}

pub fn cut_line(edit made: Plan, ready: Blank, width: Width, stroke: [Vector]) {
  Mark.drawn(Tool { nib: :line, width }, stroke, ready.repeats).cut_into(edit made, ready)
}

// A mold with one short wall, or one in each section. `sides` has a point in the groove on each
// side of each wall.
pub data NearMiss {
  blank: Blank,
  limit: Limit,
  plan: Plan,
  zone: Zone,
  sides: List<(Vector, Vector)>,
}

// What a line stops short of, and how far that is from the center.
table Neighbor      | radius: F64 {
  line_in_emblem    | 40.0
  line_in_border    | 193.0
  ring_from_within  | 133.0
  ring_from_without | 147.0
  rim               | 259.0
}

// A line at any angle stops short of another groove, by anything from a cell to half the limit.
// A thick wall is from half the limit to all of it.
pub fn near_miss(seed: Int, is_thick: Bool = false) -> NearMiss {
  var rng = random.new(seed)
  (ready, limit, neighbor) = (Blank(4 + rng.below(10)), 5 + seed % 4 * 2, Neighbor.all[seed % 5])
  (width, share, half) = (limit + 2 + rng.below(6), rng.float(), F64(limit) / 2.0)
  gap = if is_thick { half + share * half } else { 1.0 + share * (half - 1.0) }

  // The rim is only that far out at the top of a scallop.
  bearing = if neighbor == :rim { 0.0 } else { rng.float() * tau }
  edge = Vector.polar(bearing, neighbor.radius)
  away = match neighbor {
    :line_in_emblem | :line_in_border => Vector.polar(rng.float() * tau, 1.0)
    :ring_from_without => Vector.polar(bearing, 1.0)
    :ring_from_within | :rim => Vector.polar(bearing, -1.0)
  }

  var made = copy ready.frame
  end = edge + away * (gap + F64(width) / 2.0)
  cut_line(edit made, ready, width, [
    end,
    end + Vector.polar(away.angle() + rng.float() - 0.5, 8.0),
  ])
  if neighbor is :line_in_emblem | :line_in_border {
    other_end = edge - away * (F64(width) / 2.0)
    cut_line(edit made, ready, width, [other_end, other_end - away * 8.0])
  }

  zone = blank.zone_near(end)
  sides = List.filled_by(if zone == :border { ready.repeats } else { 1 }, section => {
    turn = tau * F64(section) / F64(ready.repeats)
    (turned(edge - away * 2.0, turn), turned(edge + away * (gap + 2.0), turn))
  })

  NearMiss { blank: ready, limit, plan: made, zone, sides }
}

fn turned(point: Vector, angle: F64) -> Vector {
  Vector.polar(point.angle() + angle, point.length())
}
