import shading
import ./dunes { Dune }
import ./grid { cell_at }

fn ring_at(x: F64, y: F64) -> Rect { Rect { x: x - 14.0, y: y - 14.0, width: 28.0, height: 28.0 } }

test "a number hangs just downhill, which is to the right on a phone, unless a stone is there" {
  expect Label(1, [], false).number == Rect { x: -6.5, y: 8.0, width: 13.0, height: 13.0 }
  expect Label(12, [], true).number == Rect { x: 8.0, y: -6.5, width: 21.0, height: 13.0 }
  expect Label(1, [ring_at(21.0, 18.0), ring_at(0.0, -18.0)], false) == Label(1, [], false)
  expect Label(1, [ring_at(0.0, 18.0)], false).number.y == -21.0
  expect Label(12, [ring_at(18.0, 0.0)], true).number.x == -29.0
}

test "from a mark that's on a stone, the thread takes the shorter way off it" {
  expect Label(1, [ring_at(0.0, 3.0)], false).thread
    == Rect { x: -1.0, y: -12.0, width: 2.0, height: 12.0 }
  expect Label(1, [ring_at(0.0, -3.0)], false).thread
    == Rect { x: -1.0, y: 0.0, width: 2.0, height: 12.0 }
}

// It measures to each cell of the stone through the window's own points, and not by the rings.
test "from any cell near a stone, the number is in the window and on no cell of any stone" {
  set_time_limit(5m)
  stones = each(Dune.all).new_game().stones
  places = stones.flat_map(stone => stone.cells()).map(cell => center_of(cell))
  for (width, height) in [(375, 553), (568, 320), (1024, 768), (1920, 1080)] {
    framing = Framing(F32(width) / F32(height))
    window = shading.vec2(F32(width), F32(height))
    spots = places.map(place => (framing.point(place) * window).to_f64())
    for stone in stones {
      for k in 0..25 * 25 {
        cell = cell_at(stone.column - 12 + k % 25, stone.row - 16 + k / 25)
        rings = rings_from(cell, stones, framing, min(width, height))
        box = Label(if k % 2 == 0 { 1 } else { 30 }, rings, framing.is_turned).number
        mark = (framing.point(center_of(cell)) * window).to_f64()
        (x, y) = (mark.x + box.x, mark.y + box.y)
        expect not spots.any(it => x <= it.x <= x + box.width and y <= it.y <= y + box.height)
        expect 0.0 <= y <= F64(height) - box.height and 0.0 <= x <= F64(width) - box.width
      }
    }
  }
}
