type NearCorner = Int where 0 <= it < 24

test "matches a search through every target" (targets: List<(NearCorner, NearCorner)>, cap: u8) {
  var marked = Grid.filled(true)
  for y in 0..40 {
    for x in 0..40 { marked.set(x, y, false) }
  }

  for (x, y) in targets { marked.set(x, y, true) }

  found = to_nearest(marked, cap)
  for y in 0..24 {
    for x in 0..24 {
      squares = targets.map(((to_x, to_y)) => (x - to_x).pow(2) + (y - to_y).pow(2))
      expect found.at(x, y) == min(squares.min() else Int(cap), Int(cap))
    }
  }
}

test "a row doesn't run on into the next" {
  found = to_nearest(Grid.filled_by((x, y) => x == cells_across - 1 and y == 10), 50)
  expect found.at(cells_across - 4, 14) == 25
  expect found.at(0, 11) == 50
}
