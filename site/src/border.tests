fn is_at(point: Vector, x: F64, y: F64) -> Bool { (point - Vector { x, y }).length() < 0.001 }

test "four copies go clockwise from the top" {
  [top, right, bottom, left] = repeated([Vector { y: -200.0 }], 4) else panic("there are four")
  expect is_at(top[0], 0.0, -200.0) and is_at(right[0], 200.0, 0.0)
  expect is_at(bottom[0], 0.0, 200.0) and is_at(left[0], -200.0, 0.0)
}

test "a line across the section joins the next copy, all the way round" (repeats: Repeats) {
  copies = repeated([Vector { x: -50.0, y: -200.0 }, Vector { x: 50.0, y: -200.0 }], repeats)
  for index, line in copies {
    next = copies[(index + 1) % repeats]
    expect is_at(line[1], next[0].x, next[0].y)
  }
}

test "the first copy lies where the path was drawn" (points: List<(i8, i8)>, repeats: Repeats) {
  path = points.map(((x, y)) => Vector { x: F64(x), y: F64(y) })
  for index, point in repeated(straightened(path, repeats), repeats)[0] {
    expect is_at(point, path[index].x, path[index].y)
  }
}

test "a short path across the bottom stays short on the strip" {
  strip = straightened([Vector { x: 10.0, y: 200.0 }, Vector { x: -10.0, y: 200.0 }], 8)
  expect (strip[1].x - strip[0].x).is_near(12.7, 0.1)
}

expect [scallop_count(4), scallop_count(8), scallop_count(9)] == [12, 16, 9]
