// Smooth lines through a few points.
import ./vector { Vector }

// A curve is made of straight pieces that are about this long.
const piece_length = 4.0

// Returns closely spaced points on a curve that passes through each of these, in order.
pub fn through(points: [Vector]) -> List<Vector> {
  first = points.first() else return []
  var curve: List<Vector> = [first]
  for index in 1..points.size {
    (from, to) = (points[index - 1], points[index])
    length = (to - from).length()
    leaving = from + heading(points, index - 1).with_length(length / 3.0)
    arriving = to - heading(points, index).with_length(length / 3.0)
    pieces = piece_count(from, to)
    for piece in 1..=pieces {
      curve.push(bezier(from, leaving, arriving, to, F64(piece) / F64(pieces)))
    }
  }

  curve
}

// Returns where each point of that curve is among the given ones. So 2.5 is halfway from the third
// to the fourth, however far apart they are.
pub fn places(points: [Vector]) -> List<F64> {
  var found: List<F64> = [0.0]
  for index in 1..points.size {
    pieces = piece_count(points[index - 1], points[index])
    for piece in 1..=pieces { found.push(F64(index - 1) + F64(piece) / F64(pieces)) }
  }

  found
}

fn piece_count(from: Vector, to: Vector) -> Int {
  ((to - from).length() / piece_length).to_int_clamped(1, 200)
}

fn heading(points: [Vector], index: Int) -> Vector {
  points[min(index + 1, points.size - 1)] - points[max(index - 1, 0)]
}

fn bezier(from: Vector, leaving: Vector, arriving: Vector, to: Vector, done: F64) -> Vector {
  left = 1.0 - done
  from * left.powi(3) + (leaving * left + arriving * done) * (3.0 * left * done) + to * done.powi(3)
}

// Returns how far along the path each of its points is.
pub fn distances_along(path: [Vector]) -> List<F64> {
  var distances = List<F64>(), total = 0.0
  for index, point in path {
    if index > 0 { total += (point - path[index - 1]).length() }
    distances.push(total)
  }

  distances
}
