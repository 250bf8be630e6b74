// The grid that desks stand on. Columns and rows count from 1, starting at the top left.

pub const max_columns = 24
pub const max_rows = 16

pub type Column = Int where 1 <= it <= max_columns, "That square is off the grid."
pub type Row = Int where 1 <= it <= max_rows, "That square is off the grid."

pub data Square { column: Column, row: Row }

pub fn square_at(column: Int, row: Int) -> Square? {
  Square { column: try Column.of(column), row: try Row.of(row) }
}

// Whether the squares meet at a side or a corner.
pub fn Square.touches(self, other: Square) -> Bool { 1 <= @distance_squared(other) <= 2 }

pub fn Square.distance_squared(self, other: Square) -> Int {
  (across, down) = (@column - other.column, @row - other.row)
  across * across + down * down
}

// A rectangle of squares, from its top left corner to its bottom right one.
pub data Area { first: Square, last: Square }

pub fn Area.columns(self) -> Int { @last.column - @first.column + 1 }
pub fn Area.rows(self) -> Int { @last.row - @first.row + 1 }

// Lists the squares in reading order.
pub fn Area.squares(self) -> List<Square> {
  var squares = List<Square>()
  for row in @first.row..=@last.row {
    for column in @first.column..=@last.column { squares.push(Square { column, row }) }
  }

  squares
}

// The smallest area that holds all of these squares.
pub fn bounds(squares: [Square]) -> Area {
  (columns, rows) = (squares.map(it => it.column), squares.map(it => it.row))
  Area {
    first: Square { column: columns.min() else 1, row: rows.min() else 1 },
    last: Square { column: columns.max() else 1, row: rows.max() else 1 },
  }
}

// The part of the grid that a manager is shown, which always leaves room for more desks.
pub fn with_room_to_grow(squares: [Square]) -> Area {
  used = bounds(squares).last
  Area {
    first: Square { column: 1, row: 1 },
    last: Square {
      column: (used.column + 1).clamp(10, max_columns),
      row: (used.row + 1).clamp(6, max_rows),
    },
  }
}

test "every desk is inside the area that's drawn" (squares: List<Square>) {
  for area in [bounds(squares), with_room_to_grow(squares)] {
    drawn = area.squares()
    expect squares.all(square => drawn.has(square))
  }
}
