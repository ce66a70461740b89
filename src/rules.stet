// The instructor's rules for how sesame arrives, spreads and is removed. Whatever they don't
// mention doesn't happen.
import ./things { Kind, Thing }

pub type Percent = Int where 0 <= it <= 100
pub type Dose = Int where 0 <= it <= 1_000_000_000
pub type Cleaner = soap | gel | washer

pub data Rules {
  doses: Map<Kind, Dose> = Map(),
  transfers: Map<(Kind, Kind), Percent> = Map(),
  removals: Map<(Cleaner, Kind), Percent> = Map(),
}

// How many specks a sesame dish leaves on this thing.
pub fn Rules.dose(self, thing: Thing) -> Dose { @doses.get(thing.kind()) else 0 }

// How much of the giver's sesame one contact moves to the taker.
pub fn Rules.transfer(self, giver: Thing, taker: Thing) -> Percent {
  @transfers.get((giver.kind(), taker.kind())) else 0
}

// How much of a thing's sesame one cleaning removes.
pub fn Rules.removal(self, cleaner: Cleaner, thing: Thing) -> Percent {
  @removals.get((cleaner, thing.kind())) else 0
}
