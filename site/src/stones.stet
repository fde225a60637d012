// The stones that are set in the dune's bed, under the loose sand.
import random
import shading { Vec2 }
import ./grid { Cell, Column, Row, cell_at, cell_count, column_of, row_of }
import ./sand { Sand }
import ./slope { Heights }
import ./terrain { Terrain }

type Radius = Int where 2 <= it <= 4

pub data Stone { column: Column, row: Row, radius: Radius }

pub fn Stone.center(self) -> Vec2 { terrain.center_of(cell_at(@column, @row)) }

// A stone takes up every cell whose middle is within half a cell of its circle.
pub fn Stone.covers(self, cell: Cell) -> Bool {
  // Distances here are in half cells.
  spec x = 2 * (column_of(cell) - @column)
  spec y = 2 * (row_of(cell) - @row)
  claim result == (x * x + y * y <= (2 * @radius + 1) * (2 * @radius + 1))
  claim if result { @row - @radius <= row_of(cell) <= @row + @radius }

  (across, down) = (column_of(cell) - @column, row_of(cell) - @row)
  across * across + down * down <= @radius * (@radius + 1)
}

pub fn Stone.cells(self) -> List<Cell> {
  claim every cell in 0..cell_count { result.has(cell) == @covers(cell) }
  claim result.has(cell_at(@column, @row))

  (first, last) = (cell_at(0, @row - @radius), cell_at(grid.columns, @row + @radius))
  var cells = List<Cell>()
  for cell in first..last + 1 {
    if @covers(cell) { cells.push(cell) }
  }

  cells
}

// A stone counts only when it's completely bare. One grain on it is too many, even one that's
// rolling past.
pub fn Stone.is_bare(self, sand: Sand) -> Bool {
  claim result == every cell in 0..cell_count {
    if @covers(cell) { sand.resting[cell] == 0 and sand.rolling[cell] == 0 }
  }

  // No stone is bare for want of cells: sand on its middle, or next to that, always hides it.
  claim every cell in 0..cell_count {
    if result and grid.are_touching(cell, cell_at(@column, @row)) {
      sand.resting[cell] == 0 and sand.rolling[cell] == 0
    }
  }

  @cells().all(cell => sand.is_bare(cell))
}

// How much of the stone is bare, from 0.0 to 1.0.
pub fn Stone.bare_share(self, sand: Sand) -> F32 {
  cells = @cells()
  F32(cells.count(cell => sand.is_bare(cell))) / F32(cells.size)
}

// A narrow window crops the sides of the dune, so stones keep this many columns away from them.
const margin = 40
const spacing: F32 = 20

// Picks a place in each of `count` strips of the face, from left to right. A strip that has no
// room is left empty.
pub fn bury(count: Size, terrain: Terrain, sand: Sand) -> List<Stone> {
  bed: Heights = sand.bed.map(height => Int(height))
  var rng = random.new(terrain.seed), stones = List<Stone>()
  for strip in 0..count {
    width = (grid.columns - 2 * margin) / count
    for _ in 0..300 {
      column = margin + strip * width + rng.below(width)
      stone = Stone { column, row: rng.below(grid.rows), radius: 3 + rng.below(2) }
      is_apart = stones.all(other => (other.center() - stone.center()).length() >= spacing)
      if is_apart and stone.can_be_swept(terrain, bed) {
        stones.push(stone)
        break
      }
    }
  }

  stones
}

// Sand would never leave a stone on a ledge or just above one, and piles up too deep near the foot.
fn Stone.can_be_swept(self, terrain: Terrain, bed: Heights) -> Bool {
  at = @center()
  terrain.crest(at.x) + 16 < at.y < terrain.foot(at.x) - 26
    and @cells().all(cell => is_steep(bed, cell) and is_steep(bed, grid.beside(cell, 0, 7)))
}

fn is_steep(bed: Heights, cell: Cell) -> Bool { slope.steepness(bed, cell) > slope.stopping + 60 }
