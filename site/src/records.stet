// The fewest rolls in which the player has cleared each dune.
import json { Json }
import ./dunes { Dune }

// The keys are the dunes' names, so that dunes can be added or put in another order.
pub type Records { fewest_rolls: Map<Text, Int> = Map() }

pub Records is Json

pub fn Records.new() -> Records { Records {} }

pub fn Records.best(self, dune: Dune) -> Int? { @fewest_rolls.get(dune.name) }

pub fn Records.note(edit self, dune: Dune, rolls: Int) {
  claim @best(dune) == min(rolls, (old self).best(dune) else rolls)
  claim every other: Dune { other == dune or @best(other) == (old self).best(other) }

  @fewest_rolls[dune.name] = min(rolls, @best(dune) else rolls)
}

// Where a returning player picks up.
pub fn Records.first_uncleared(self) -> Dune {
  Dune.all.first_where(dune => @best(dune) is none) else :first_slip
}
