import math { pi }
import ./grid { cell_at }

const middle = cell_at(100, 70)

fn plane(fall_across: Int, fall_down: Int) -> Heights {
  List.filled_by(cell_count, cell => -column_of(cell) * fall_across - row_of(cell) * fall_down)
}

test "a plane is equally steep whichever way it faces" {
  expect steepness(plane(0, 500), middle) == 500
  expect steepness(plane(0, -500), middle) == 500
  expect steepness(plane(500, 0), middle) == 500
  expect steepness(plane(-300, 400), middle) == 500
}

test "a slope has to pass the starting angle, and not just reach it" {
  expect not is_past_starting_angle(plane(0, 740), middle)
  expect is_past_starting_angle(plane(0, 741), middle)
  expect not is_past_starting_angle(plane(444, 592), middle)
  expect is_past_starting_angle(plane(445, 592), middle)
}

test "the bottom of a pit is level, and the top of a spike is steep" {
  var heights = plane(0, 0)
  heights[middle] = -5000
  expect steepness(heights, middle) == 0

  heights[middle] = 5000
  expect is_past_starting_angle(heights, middle)
}

test "the edge of the grid is a wall, and not a drop or a way round to the other side" {
  expect steepness(plane(0, 900), cell_at(100, 143)) == 0
  expect steepness(plane(900, 0), cell_at(255, 70)) == 0
  expect steepness(plane(-900, 0), cell_at(0, 70)) == 0
}

fn degrees(slope: Int) -> Text {
  ((F64(slope) / F64(grid.cell_width)).atan() * 180.0 / pi).to_fixed(1)
}

expect degrees(starting) == "36.5" and degrees(stopping) == "26.6"

test "one low neighbor counts in full beside a cell, and for a third in the next row" {
  (across, down, most) = each((-1, 0, 740), (1, 0, 740), (0, 1, 2220), (-1, 1, 2220), (1, -1, 2220))
  var heights: Heights = List.filled(cell_count, 10_000)
  heights[beside(middle, across, down)] -= most
  expect not is_past_starting_angle(heights, middle)

  heights[beside(middle, across, down)] -= 1
  expect is_past_starting_angle(heights, middle)
}
