import ./shapes { boxes }

test "a groove as wide as the limit is broad, and one cell less is narrow" {
  limit = each(5, 7, 11)
  found = narrow_cells(boxes([(100, 100, limit, 80), (200, 100, limit - 1, 80)]), limit)
  expect limit.all_below(step => not found.at(100 + step, 140))
  expect (limit - 1).all_below(step => found.at(200 + step, 140))
  expect not found.at(199, 140)
}

test "a wall between two grooves is measured in the same way" {
  found = narrow_cells(boxes([(100, 100, 20, 80), (124, 100, 20, 80), (149, 100, 20, 80)]), 5)
  expect found.at(121, 140)
  expect not found.at(146, 140)
}
