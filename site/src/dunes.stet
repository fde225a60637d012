// The dunes, in the order that they're played. Each `par` is the length of a solution that was
// found by search, and that dunes.tests plays. A shorter one may exist.
import ./game { Game }
import ./terrain { Terrain }

pub table Dune | title: Str | seed: u16 | ribs: F32 | ledges: F32 | drifts: u8 | stones: Size
    | par: Int {
  first_slip     | "First Slip"     | 15 | 12 | 40  | 10 | 4 | 2
  gullies        | "The Gullies"    | 12 | 12 | 40  | 10 | 4 | 3
  soft_pillows   | "Soft Pillows"   | 25 | 5  | 40  | 14 | 5 | 3
  one_blow       | "One Blow"       | 36 | 9  | 190 | 14 | 5 | 1
  long_wall      | "The Long Wall"  | 21 | 5  | 40  | 14 | 5 | 3
  bare_ribs      | "Bare Ribs"      | 45 | 15 | 80  | 12 | 6 | 4
  seven_sleepers | "Seven Sleepers" | 56 | 8  | 120 | 16 | 7 | 3
  staircase      | "The Staircase"  | 61 | 12 | 160 | 17 | 7 | 3
  great_fall     | "The Great Fall" | 71 | 13 | 110 | 18 | 8 | 3
}

pub fn Dune.new_game(self) -> Game {
  claim never panics
  claim terminates

  Game(Terrain { seed: @seed, ribs: @ribs, ledges: @ledges, drifts: @drifts }, @stones)
}

pub fn Dune.number(self) -> Int { Int(self) + 1 }

// After the last dune comes the first again.
pub fn Dune.next(self) -> Dune { Dune.all[@number() % Dune.all.size] }
