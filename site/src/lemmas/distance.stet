part of distance

proof fn two_sweeps_find_the_nearest(
  targets: Grid<Bool>,
  cap: u16,
  costs: Grid<u16>,
  by_rows: Grid<u16>,
  squared: Int,
  x: Coordinate,
  y: Coordinate,
) {
  require every column: Coordinate, row: Coordinate {
    costs.at(column, row) == if targets.at(column, row) { 0 } else { cap }
  }

  require every row: Coordinate { is_cheapest(by_rows.at(row, x), costs, x, row) }
  require is_cheapest(squared, by_rows, y, x)
  claim is_nearest(squared, targets, cap, x, y)

  prove squared <= by_rows.at(y, x) <= costs.at(x, y)

  // No row has a nearer target.
  prove every column: Coordinate, row: Coordinate {
    if targets.at(column, row) { squared <= squared_distance(x, y, column, row) }
  }

  // The cheapest cell of the cheapest row is a target, unless the cap was cheaper.
  prove every row: Coordinate {
    if squared == by_rows.at(row, x) + square(y - row) and squared < cap {
      has_target_at(squared, targets, x, y)
    }
  }
}
