// Smooth lines through a few points.
import ./vector { Vector }

// A curve is made of straight pieces that are about this long.
const piece_length = 4.0

// A point of a curve, and how far along the curve it is. Its place is among the points that were
// given, so 2.5 is halfway from the third to the fourth, however far apart they are.
pub data Waypoint { point: Vector, distance: F64, place: F64 }

// Returns closely spaced points on a curve that passes through each of these, in order.
pub fn through(points: [Vector]) -> List<Waypoint> {
  first = points.first() else return []
  var curve: List<Waypoint> = [Waypoint { point: first, distance: 0.0, place: 0.0 }]
  for index in 1..points.size {
    (from, to) = (points[index - 1], points[index])
    length = (to - from).length()
    leaving = from + heading(points, index - 1).with_length(length / 3.0)
    arriving = to - heading(points, index).with_length(length / 3.0)
    pieces = (length / piece_length).to_int_clamped(1, 200)
    for piece in 1..=pieces {
      (last, done) = (curve[curve.size - 1], F64(piece) / F64(pieces))
      point = bezier(from, leaving, arriving, to, done)
      distance = last.distance + (point - last.point).length()
      curve.push(Waypoint { point, distance, place: F64(index - 1) + done })
    }
  }

  curve
}

fn heading(points: [Vector], index: Int) -> Vector {
  points[min(index + 1, points.size - 1)] - points[max(index - 1, 0)]
}

fn bezier(from: Vector, leaving: Vector, arriving: Vector, to: Vector, done: F64) -> Vector {
  left = 1.0 - done
  from * left.powi(3) + (leaving * left + arriving * done) * (3.0 * left * done) + to * done.powi(3)
}
