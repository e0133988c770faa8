fn stripe(from: Int, width: Int) -> Plan {
  Grid.filled_by((x, _) => if from <= x < from + width { :groove } else { :wood })
}

fn level(microns: BasinDepth) -> Basin { Grid.filled(microns) }

test "a groove is a V, on the other side of the mold" {
  mold = carve(stripe(100, 5), level(0), 26)
  expect List.filled_by(7, step => mold.depths.at(494 + step, 300))
    == [0, 200, 400, 600, 400, 200, 0]
  expect mold.depths.at(102, 300) == 0
}

test "a wider mark goes deeper, until its bottom is flat" {
  (width, depth) = each((9, 1000), (19, 2000), (39, 4000), (61, 4000))
  mold = carve(stripe(100, width), level(0), 26)
  expect mold.depths.at(499 - width / 2, 300) == depth
}

test "the cake has the pattern on top of it, where it was drawn" {
  cake = carve(stripe(100, 5), level(20_000), 26).turn_out()
  expect cake.heights.at(102, 300) == 20_600
  expect cake.heights.at(497, 300) == 20_000
}

test "the wall scales with the hollow's depth and keeps its outline, and a groove doesn't scale" {
  (usual, depth, expected) = each(
    (26_000, 16, 16_000),
    (26_000, 36, 36_000),
    (13_000, 16, 8000),
    (13_000, 35, 17_500),
    (1, 16, 1),
    (0, 36, 0),
  )
  mold = carve(stripe(100, 5), level(u16(usual)), depth)
  expect mold.depths.at(300, 300) == expected and mold.depths.at(497, 300) == expected + 600
}
