// Traditional patterns to start from. They're made of the same marks that a baker can draw.
import math { tau }
import ./blank { Zone }
import ./design { Design }
import ./mark { Mark }
import ./tool { Nib, Tool, Width }
import ./vector { Vector }

pub table Pattern | label: Str    | zone: Zone {
  fortune         | "Fortune"     | :emblem
  autumn          | "Mid-Autumn"  | :emblem
  rabbit          | "Jade rabbit" | :emblem
  blossom         | "Blossom"     | :emblem
  clouds          | "Clouds"      | :border
  lotus           | "Lotus"       | :border
  waves           | "Waves"       | :border
  fret            | "Key fret"    | :border
}

pub fn Pattern.marks(self) -> List<Mark> {
  strokes = match self {
    :fortune => fortune()
    :autumn => autumn()
    :rabbit => rabbit()
    :blossom => blossom()
    :clouds => clouds()
    :lotus => lotus()
    :waves => waves()
    :fret => fret()
  }

  strokes.map(stroke => Mark { tool: stroke.tool, zone: @zone, path: stroke.path })
}

// This is what a first visit shows. It has a hairline in its border, so that there's a repair to
// try.
pub fn sample() -> Design {
  var made = Design {}
  for pattern in [Pattern.fortune, Pattern.lotus] { made.replace(pattern.zone, pattern.marks()) }
  hairline = line(3, [(50, -212), (50, -226)])
  made.add_mark(Mark { tool: hairline.tool, zone: :border, path: hairline.path })
  made
}

// This is the character 福.
fn fortune() -> List<Stroke> {
  box(15, (3, -52), (67, -17)) + box(15, (-8, 14), (78, 78)) + [
    brush(21, [(-68, -90), (-46, -64)]),
    line(15, [(-94, -41), (-38, -46)]),
    brush(19, [(-36, -46), (-62, -4), (-106, 32)]),
    line(15, [(-62, -2), (-62, 88)]),
    brush(17, [(-56, -2), (-28, 24)]),
    line(15, [(-4, -82), (70, -82)]),
    line(13, [(-8, 46), (78, 46)]),
    line(13, [(35, 14), (35, 78)]),
  ]
}

// These are the characters 中秋.
fn autumn() -> List<Stroke> {
  box(13, (-102, -32), (-26, 16)) + [
    line(15, [(-64, -76), (-64, 80)]),
    brush(17, [(44, -72), (24, -59), (-2, -52)]),
    line(11, [(-4, -24), (38, -26)]),
    line(13, [(20, -56), (20, 80)]),
    brush(13, [(20, -22), (6, 18), (-16, 48)]),
    brush(13, [(24, 0), (44, 20)]),
    brush(13, [(58, -38), (54, -2)]),
    brush(15, [(110, -46), (96, -12)]),
    line(13, [(79, -72), (78, -4), (68, 42), (46, 74)]),
    brush(15, [(78, 4), (87, 38), (104, 62)]),
  ]
}

fn rabbit() -> List<Stroke> {
  [
    line(13, [(14, -10), (-28, -14), (-62, 12), (-70, 50), (-48, 78), (14, 80)]),
    line(13, [(14, -10), (22, -34), (48, -42), (76, -24), (88, 0), (76, 16), (56, 20)]),
    line(13, [(56, 20), (52, 52), (62, 76), (38, 80)]),
    brush(15, [(-38, 26), (-10, 28), (2, 52), (-6, 78)]),
    brush(27, [(28, -40), (2, -72), (-36, -90)]),
    brush(25, [(46, -44), (42, -80), (20, -114)]),
    line(15, [(56, -14)]),
    line(29, [(-88, 50)]),
    brush(15, [(-72, -72), (-94, -54), (-94, -30), (-72, -20)]),
  ]
}

fn blossom() -> List<Stroke> {
  var strokes: List<Stroke> = [line(39, [(0, 0)])]
  for petal in 0..8 {
    angle = F64(petal) * tau / 8.0
    strokes.push(Stroke {
      tool: Tool { nib: :brush, width: 39 },
      path: [Vector.polar(angle, 38.0), Vector.polar(angle, 116.0)],
    })

    strokes.push(Stroke {
      tool: Tool { nib: :line, width: 19 },
      path: [Vector.polar(angle + tau / 16.0, 110.0)],
    })
  }

  strokes
}

fn clouds() -> List<Stroke> {
  [
    mirrored(line(11, [
      (0, -240), (14, -226), (33, -212), (38, -186), (26, -168), (12, -177), (13, -195),
    ])),
  ]
}

fn lotus() -> List<Stroke> {
  [
    brush(27, [(0, -172), (0, -246)]),
    mirrored(brush(17, [(11, -160), (29, -184), (38, -222)])),
    line(11, [(50, -162)]),
  ]
}

fn waves() -> List<Stroke> {
  [
    line(13, [
      (-82, -165), (-50, -175), (-31, -204), (-16, -228), (8, -235), (27, -216), (21, -192),
      (3, -191), (1, -207),
    ]),
  ]
}

// If its top were any further out, it would leave slivers where the scallops meet.
fn fret() -> List<Stroke> {
  [
    line(11, [(-36, -166), (-36, -218)]),
    arc(11, -218, -36, 36),
    line(11, [(36, -218), (36, -192)]),
    arc(11, -192, -6, 36),
    arc(11, -166, -36, 64),
  ]
}

data Stroke { tool: Tool, path: List<Vector> }

type Point = (Int, Int)

fn stroke_with(nib: Nib, width: Width, points: [Point]) -> Stroke {
  Stroke {
    tool: Tool { nib, width },
    path: points.map(((x, y)) => Vector { x: F64(x), y: F64(y) }),
  }
}

fn line(width: Width, points: [Point]) -> Stroke { stroke_with(:line, width, points) }
fn brush(width: Width, points: [Point]) -> Stroke { stroke_with(:brush, width, points) }

fn mirrored(take stroke: Stroke) -> Stroke {
  stroke.tool.is_mirrored = true
  stroke
}

// A level line on the strip. Only a stroke's points are bent round the mold, so it needs many, or
// it would sag between them.
fn arc(width: Width, y: Int, left: Int, right: Int) -> Stroke {
  line(width, List.filled_by((right - left) / 2 + 1, step => (left + 2 * step, y)))
}

// A single stroke would round its corners off, so each side is a stroke of its own.
fn corners(width: Width, points: [Point]) -> List<Stroke> {
  List.filled_by(points.size - 1, index => line(width, points[index..index + 2]))
}

fn box(width: Width, from: Point, to: Point) -> List<Stroke> {
  corners(width, [from, (to.0, from.1), to, (from.0, to.1), from])
}
