// The mold is measured on a square of small cells. x runs to the right, and y runs down.
import ./vector { Vector }

pub const cells_across = 600
pub const cells_per_mm = 5

pub type Coordinate = Int where 0 <= it < cells_across

// A value for each cell.
pub type Grid<T> { rows: List<List<T>> }
  claim @rows.size == cells_across and every row in @rows { row.size == cells_across }

pub fn Grid.filled<T: Copy + Owned>(value: T) -> Grid<T> {
  Grid { rows: List.filled(cells_across, List.filled(cells_across, value)) }
}

pub fn Grid.filled_by<T: Copy + Owned>(value_at: pure fn(Coordinate, Coordinate) -> T) -> Grid<T> {
  claim every x: Coordinate, y: Coordinate { identical(result.at(x, y), value_at(x, y)) }

  Grid {
    rows: List.filled_by(cells_across, y => List.filled_by(cells_across, x => value_at(x, y))),
  }
}

pub fn Grid.at<T: Copy>(self, x: Coordinate, y: Coordinate) -> T { @rows[y][x] }

pub fn Grid.set(edit self, x: Coordinate, y: Coordinate, take value: T) { @rows[y][x] = value }

pub fn total(values: Grid<i32>) -> Int { values.rows.sum(row => row.sum(it => Int(it))) }

pub proof fn cells_make_the_grid<T: Copy>(a: Grid<T>, b: Grid<T>) {
  require every x: Coordinate, y: Coordinate { identical(a.at(x, y), b.at(x, y)) }
  claim identical(a, b)
}

pub fn center_of(x: Coordinate, y: Coordinate) -> Vector {
  Vector { x: F64(x - cells_across / 2) + 0.5, y: F64(y - cells_across / 2) + 0.5 }
}

// The column that a point's x lies in, or the row for its y. Beyond the grid, it's the nearest one.
pub fn coordinate_of(position: F64) -> Coordinate {
  (position + F64(cells_across / 2)).floor().to_int_clamped(0, cells_across - 1)
}

pub fn in_mm(cells: Int) -> Text { "{(F64(cells) / F64(cells_per_mm)).to_fixed(1)} mm" }
