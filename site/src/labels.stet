// Where a mark's number hangs, so that it hides no stone. Places are in pixels from the mark.
import page { Rect }
import ./framing { Framing }
import ./gems
import ./grid { Cell }
import ./stones { Stone }
import ./terrain { center_of }

const line_height = 13.0
const digit_width = 8.0
const shortest_thread = 8.0

// A number keeps this many cells from a stone, which clears its ring with a little to spare.
const ring_margin = F32(gems.ring_reach + 0.24)

pub data Label { number: Rect, thread: Rect }

// The square around each stone's ring, as seen from a mark on `cell`. `short_side` is the window's.
pub fn rings_from(cell: Cell, stones: [Stone], framing: Framing, short_side: Int) -> List<Rect> {
  scale = F32(framing.pixels_per_cell(short_side))
  stones.map(stone => {
    reach = F32(stone.radius) + ring_margin
    corner = (framing.turn(stone.center() - center_of(cell) - reach) * scale).to_f64()
    size = F64(2 * reach * scale)
    Rect { x: corner.x, y: corner.y, width: size, height: size }
  })
}

// It takes the shortest thread that clears the rings, and hangs downhill if either way would do.
pub fn Label.new(number: Int, rings: [Rect], is_turned: Bool) -> Label {
  claim every ring in rings { not result.number.overlaps(ring) }

  width = 5.0 + digit_width * F64("{number}".size)
  var length = shortest_thread
  loop {
    for is_uphill in [false, true] {
      label = hung(width, length, is_uphill, is_turned)
      if not rings.any(ring => label.number.overlaps(ring)) { return label }
    }

    length += 2.0
  }
}

fn hung(width: F64, length: F64, is_uphill: Bool, is_turned: Bool) -> Label {
  (across, along) = if is_turned { (line_height, width) } else { (width, line_height) }
  Label {
    number: strip(if is_uphill { -length - along } else { length }, along, across, is_turned),
    thread: strip(if is_uphill { -length } else { 0.0 }, length, 2.0, is_turned),
  }
}

// A box on the line that runs downhill through the mark.
fn strip(from: F64, along: F64, across: F64, is_turned: Bool) -> Rect {
  if is_turned {
    Rect { x: from, y: -across / 2.0, width: along, height: across }
  } else {
    Rect { x: -across / 2.0, y: from, width: across, height: along }
  }
}
