// Distances on the grid. They give a groove its depth, and show which parts are narrow.
import ./grid { Coordinate, Grid, cells_across }

part lemmas/distance

pub spec fn squared_distance(x: Int, y: Int, to_x: Int, to_y: Int) -> Int {
  claim if x == to_x and y == to_y { result == 0 } else { result > 0 }

  square(x - to_x) + square(y - to_y)
}

spec fn square(n: Int) -> Int { n * n }

pub spec fn is_nearest(squared: Int, targets: Grid<Bool>, cap: Int, x: Int, y: Int) -> Bool {
  none_nearer = every to_x: Coordinate, to_y: Coordinate {
    if targets.at(to_x, to_y) { squared <= squared_distance(x, y, to_x, to_y) }
  }

  squared <= cap and none_nearer and (squared == cap or has_target_at(squared, targets, x, y))
}

pub spec fn has_target_at(squared: Int, targets: Grid<Bool>, x: Int, y: Int) -> Bool {
  any to_x: Coordinate, to_y: Coordinate {
    targets.at(to_x, to_y) and squared == squared_distance(x, y, to_x, to_y)
  }
}

// Returns the square of each cell's distance to the nearest target, or `cap` if that's less. A low
// cap keeps the search short.
pub fn to_nearest(targets: Grid<Bool>, cap: u16) -> Grid<u16> {
  claim every x: Coordinate, y: Coordinate { is_nearest(result.at(x, y), targets, cap, x, y) }

  costs = Grid.filled_by((x, y) => if targets.at(x, y) { u16(0) } else { cap })

  // A sweep swaps rows for columns, so the second one searches the columns, and swaps them back.
  by_rows = sweep(costs)
  nearest = sweep(by_rows)

  prove every x: Coordinate, y: Coordinate { is_nearest(nearest.at(x, y), targets, cap, x, y) } by {
    two_sweeps_find_the_nearest(targets, cap, costs, by_rows, nearest.at(x, y), x, y)
  }

  nearest
}

fn sweep(costs: Grid<u16>) -> Grid<u16> {
  claim every x: Coordinate, y: Coordinate { is_cheapest(result.at(y, x), costs, x, y) }

  Grid.filled_by((y, x) => cheapest_in_row(costs, x, y))
}

// Whether this is the least sum of a cell's cost and the square of its distance from x, in row y.
spec fn is_cheapest(cost: Int, costs: Grid<u16>, x: Coordinate, y: Coordinate) -> Bool {
  (every other: Coordinate { cost <= costs.at(other, y) + square(x - other) })
    and (any other: Coordinate { cost == costs.at(other, y) + square(x - other) })
}

fn cheapest_in_row(costs: Grid<u16>, x: Coordinate, y: Coordinate) -> u16 {
  claim is_cheapest(result, costs, x, y)

  var best: Int = costs.at(x, y)
  var step = 1
  while step * step < best {
    invariant every other: Coordinate {
      if x - step < other < x + step { best <= costs.at(other, y) + square(x - other) }
    }

    if x - step >= 0 { best = min(best, costs.at(x - step, y) + step * step) }
    if x + step < cells_across { best = min(best, costs.at(x + step, y) + step * step) }
    step += 1
  }

  u16(best)
}
