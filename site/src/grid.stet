// The dune is a grid of square cells, seen from above. Row 0 is at the top of the picture, and
// downhill is toward the later rows. A list with an item for each cell holds them row by row.

pub const columns = 256
pub const rows = 144
pub const cell_count = columns * rows

// Heights are counted in grains, and a pile this many grains high is as tall as a cell is wide.
pub const cell_width = 1000

pub type Column = Int where 0 <= it < columns
pub type Row = Int where 0 <= it < rows
pub type Cell = Int where 0 <= it < cell_count

// A step of at most a few cells along a row or a column.
pub type Offset = Int where -8 <= it <= 8

// The cell in this column and row. Past an edge, it's the nearest cell inside.
pub fn cell_at(column: Int, row: Int) -> Cell {
  row.clamp(0, rows - 1) * columns + column.clamp(0, columns - 1)
}

pub fn column_of(cell: Cell) -> Column { cell % columns }
pub fn row_of(cell: Cell) -> Row { cell / columns }

// The grid's edges are walls, so a step that would cross one stops at it.
pub fn beside(cell: Cell, across: Offset, down: Offset) -> Cell {
  claim column_of(result) == (column_of(cell) + across).clamp(0, columns - 1)
  claim row_of(result) == (row_of(cell) + down).clamp(0, rows - 1)

  cell_at(column_of(cell) + across, row_of(cell) + down)
}

// Whether two cells are the same or meet, even at a corner.
pub spec fn are_touching(a: Cell, b: Cell) -> Bool {
  -1 <= column_of(a) - column_of(b) <= 1 and -1 <= row_of(a) - row_of(b) <= 1
}
