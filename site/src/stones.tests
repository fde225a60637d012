const stone = Stone { column: 50, row: 40, radius: 3 }
const sample = Terrain { seed: 2, ribs: 12, ledges: 180, drifts: 10 }

fn one_grain_at(column: Int, row: Int) -> Sand {
  grains = List.filled_by(cell_count, cell => u32(if cell == cell_at(column, row) { 1 } else { 0 }))
  Sand.new(List.filled(cell_count, i32(0)), grains)
}

test "a stone is a disc" {
  expect stone.cells().size == 37
  expect stone.covers(cell_at(53, 41)) and not stone.covers(cell_at(53, 42))
  expect Stone { column: 0, row: 0, radius: 3 }.cells().size == 13
}

test "the disc has these widths, from its top row to its bottom one, at every radius" {
  (radius, widths) = each(
    (2, [0, 0, 0, 3, 5, 5, 5, 3, 0, 0, 0]),
    (3, [0, 0, 3, 5, 7, 7, 7, 5, 3, 0, 0]),
    (4, [0, 5, 7, 9, 9, 9, 9, 9, 7, 5, 0]),
  )

  cells = Stone { ..stone, radius }.cells()
  expect List.filled_by(11, k => cells.count(cell => row_of(cell) == 35 + k)) == widths
  expect cells.size == widths.sum()
}

// The picture lights a stone's ring when this share is 1.0.
test "a stone looks wholly bare just when it counts, wherever the last grain is" {
  sized = Stone { ..stone, radius: each(2, 3, 4) }
  var hiding_places = 0
  for k in 0..11 * 11 {
    sand = one_grain_at(45 + k % 11, 35 + k / 11)
    expect (sized.bare_share(sand) == 1) == sized.is_bare(sand)
    if not sized.is_bare(sand) { hiding_places += 1 }
  }

  expect hiding_places == [21, 37, 69][sized.radius - 2]
}

test "one grain on the very edge keeps a stone from counting" {
  (column, row) = each((47, 40), (53, 40), (50, 37), (50, 43), (52, 42))
  expect not stone.is_bare(one_grain_at(column, row))
  expect stone.bare_share(one_grain_at(column, row)) == 36.0 / 37.0
}

test "a grain that's rolling keeps a stone from counting" {
  var sand = one_grain_at(50, 40)
  sand.strike(cell_at(50, 40), 1)
  expect not stone.is_bare(sand)
}

test "sand beside a stone doesn't matter" {
  (column, row) = each((46, 40), (54, 40), (50, 36), (50, 44), (53, 43))
  expect stone.is_bare(one_grain_at(column, row))
}

test "stones start out buried, well apart and on the face" {
  sand = sample.sand()
  stones = bury(7, sample, sand)
  expect stones.size == 7
  for buried in stones {
    expect buried.bare_share(sand) == 0.0
    expect 29 <= buried.row <= 102 and 40 <= buried.column < 216
    expect stones.count(other => (other.center() - buried.center()).length() < 20) == 1
  }
}
