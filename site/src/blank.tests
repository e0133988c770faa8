import ./grid { coordinate_of }

test "going up from the center crosses the emblem, the ring, the border, the rim and the wall" {
  blank = Blank(12)
  expect blank.zones.at(300, 300) == :emblem and blank.basin.at(300, 300) == basin_floor
  expect blank.zones.at(300, 160) is none and blank.frame.at(300, 160) == :groove
  expect blank.zones.at(300, 100) == :border and blank.frame.at(300, 100) == :wood
  expect blank.zones.at(300, 34) is none and blank.frame.at(300, 34) == :groove
  expect 0 < blank.basin.at(300, 10) < blank.basin.at(300, 20) < basin_floor
  expect blank.basin.at(300, 5) == 0
}

test "the outline has a whole number of scallops for each section" {
  (repeats, scallops) = each((4, 12), (7, 14), (9, 9), (16, 16))
  basin = Blank(repeats).basin
  is_hollow = List.filled_by(181, step => {
    point = Vector.polar(F64(step) * tau / 180.0, 288.0)
    basin.at(coordinate_of(point.x), coordinate_of(point.y)) > 0
  })

  expect List.filled_by(180, step => is_hollow[step] and not is_hollow[step + 1]).count(it => it)
    == scallops
}
