// The instructor's rules for how sesame arrives, spreads and is removed. Whatever they don't
// mention doesn't happen.
import ./things { Kind, Thing }

pub type Percent = Int where 0 <= it <= 100
pub type Dose = Int where 0 <= it <= 1_000_000_000
pub type Cleaner = soap | gel | washer

pub data Rules {
  doses: Map<Kind, Dose> = Map(),
  transfers: Map<(Kind, Kind), Percent> = Map(),
  removals: Map<(Cleaner, Kind), Percent> = Map(),
}

// The other modules' claims are stated through these three lookups, so each has a claim of its own.

// How many specks a sesame dish leaves on this thing.
pub fn Rules.dose(self, thing: Thing) -> Dose {
  spec line = thing.kind()
  claim if @doses.has(line) { result == @doses[line] } else { result == 0 }

  @doses.get(thing.kind()) else 0
}

// How much of the giver's sesame one contact moves to the taker.
pub fn Rules.transfer(self, giver: Thing, taker: Thing) -> Percent {
  spec line = (giver.kind(), taker.kind())
  claim if @transfers.has(line) { result == @transfers[line] } else { result == 0 }

  @transfers.get((giver.kind(), taker.kind())) else 0
}

// How much of a thing's sesame one cleaning removes.
pub fn Rules.removal(self, cleaner: Cleaner, thing: Thing) -> Percent {
  spec line = (cleaner, thing.kind())
  claim if @removals.has(line) { result == @removals[line] } else { result == 0 }

  @removals.get((cleaner, thing.kind())) else 0
}
