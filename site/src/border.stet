// The border is drawn on a straight strip, which is bent around the mold once for each repeat.
// On the strip, x runs along the rim from the middle of the top section, and y is minus the radius.
import math { tau }
import ./vector { Vector }

pub const fewest_repeats = 4
pub const most_repeats = 16

pub type Repeats = Int where fewest_repeats <= it <= most_repeats

// A turn is counted in this many ticks, since every number up to 16 divides it.
const full_turn = 720_720

// A section is this long on the strip, however many there are, so its marks stretch to fit.
pub const section_length = 100.0

// Returns how far round each copy of the section is turned, in ticks.
fn turns(repeats: Repeats) -> List<Int> {
  claim result.size == repeats and result[0] == 0

  // The copies are evenly spaced, and the last one meets the first with no gap and no overlap.
  claim every index in 1..repeats { result[index] - result[index - 1] == result[1] }
  claim full_turn - result[repeats - 1] == result[1]
  claim every index, turn in result { turn == index * full_turn / repeats }

  List.filled_by(repeats, index => index * (full_turn / repeats))
}

// Returns every copy of a path that was drawn on the strip, as it lies on the mold.
pub fn repeated(path: [Vector], repeats: Repeats) -> List<List<Vector>> {
  claim result.size == repeats
  claim every bent_path in result { bent_path.size == path.size }
  claim every section in 0..repeats {
    every index, point in path {
      identical(result[section][index], in_section(point, section, repeats))
    }
  }

  turns(repeats).map(turn => path.map(point => bent(point, turn, repeats)))
}

pub fn first_copy(path: [Vector], repeats: Repeats) -> List<Vector> {
  path.map(point => bent(point, 0, repeats))
}

// Where a point of the strip lies in this section. The sections are counted clockwise from the top.
spec fn in_section(point: Vector, section: Int, repeats: Repeats) -> Vector {
  require 0 <= section < repeats

  start = F64(section * full_turn / repeats) / F64(full_turn)
  Vector.polar((start + point.x / (section_length * F64(repeats))) * tau, -point.y)
}

fn bent(point: Vector, turn: Int, repeats: Repeats) -> Vector {
  share = F64(turn) / F64(full_turn) + point.x / rim_length(repeats)
  Vector.polar(share * tau, -point.y)
}

// Lays a path from the mold out on the strip. One that passes the bottom of the mold carries on
// along the strip, and doesn't jump to its other end.
pub fn straightened(path: [Vector], repeats: Repeats) -> List<Vector> {
  rim = rim_length(repeats)
  var strip = List<Vector>()
  for point in path {
    along = point.angle() / tau * rim
    laps = (((strip.last()?.x else along) - along) / rim).round()
    strip.push(Vector { x: along + laps * rim, y: -point.length() })
  }

  strip
}

fn rim_length(repeats: Repeats) -> F64 { section_length * F64(repeats) }

// A wide section gets several scallops, so that the cake stays round.
pub fn scallop_count(repeats: Repeats) -> Int {
  claim result % repeats == 0 and 9 <= result <= 16

  repeats * 9.ceil_div(repeats)
}
