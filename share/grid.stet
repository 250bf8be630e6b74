// The grid that desks stand on. Columns and rows count from 1, starting at the top left.

pub const max_columns = 24
pub const max_rows = 16

pub type Column = Int where 1 <= it <= max_columns, "That square is off the grid."
pub type Row = Int where 1 <= it <= max_rows, "That square is off the grid."

pub data Square { column: Column, row: Row }
