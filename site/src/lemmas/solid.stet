part of solid

// The triangles across this one's three edges, in order.
spec fn neighbors(number: Number) -> (Int, Int, Int) {
  if number < top_count {
    (column, row) = (number / 2 % last_line, number / 2 / last_line)
    if number % 2 == 0 {
      below = if row == 0 { wall(column) } else { square(column, row - 1) + 1 }
      right = if column == cells_across {
        wall(last_line + row)
      } else {
        square(column + 1, row) + 1
      }

      return (below, right, number + 1)
    }

    above = if row == cells_across {
      wall(3 * last_line - 1 - column)
    } else {
      square(column, row + 1)
    }

    left = if column == 0 { wall(steps_round - 1 - row) } else { square(column - 1, row) }
    return (number - 1, above, left)
  }

  step = (number - top_count) / 3
  previous = wall(if step == 0 { steps_round - 1 } else { step - 1 })
  next = wall(if step == steps_round - 1 { 0 } else { step + 1 })
  match (number - top_count) % 3 {
    0 => (number + 1, top_beside(step), previous + 1)
    1 => (number + 1, next, number - 1)
    else => (next + 2, number - 1, previous + 2)
  }
}

// These two give the first triangle of a square, and of a step round the edge.
spec fn square(column: Int, row: Int) -> Int { 2 * (row * last_line + column) }
spec fn wall(step: Int) -> Int { top_count + 3 * step }

spec fn top_beside(step: Int) -> Int {
  if step < last_line { return square(step, 0) }
  if step < 2 * last_line { return square(cells_across, step - last_line) }
  if step < 3 * last_line { return square(3 * last_line - 1 - step, cells_across) + 1 }
  square(0, steps_round - 1 - step) + 1
}

spec fn runs_back(other: Int, number: Number, from: Corner, to: Corner) -> Bool {
  if other < 0 or other >= triangle_count or other == number { return false }
  (a, b, c) = corners(other)
  (a == to and b == from) or (b == to and c == from) or (c == to and a == from)
}

proof fn neighbors_run_back(number: Number) {
  (own, across) = (corners(number), neighbors(number))
  claim runs_back(across.0, number, own.0, own.1)
  claim runs_back(across.1, number, own.1, own.2)
  claim runs_back(across.2, number, own.2, own.0)
}
