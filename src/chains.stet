// Follows the sesame on a thing backward, contact by contact, to where it came from.
import ./rules { Rules }
import ./sesame { Effect, Levels, portion, share, specks }
import ./things { Thing }

// One stage of a journey. The sesame reached `carrier` in the effect at index `since`, and was
// still there just before the one at `until`.
pub data Leg {
  carrier: Thing,
  giver: Thing?,  // This is none at the source.
  amount: Size,
  remaining: Size,  // About how much of that was left at the end. It only ranks the legs.
  since: Size,
  until: Size,
}

// The latest leg comes first, and the source comes last.
pub type Chain = List<Leg>

// The leg starts with something that really happened, and that really brought that much sesame.
spec fn is_real(rules: Rules, effects: [Effect], leg: Leg) -> Bool {
  if not leg.since < leg.until <= effects.size or leg.amount == 0 { return false }
  effect = effects[leg.since]
  giver =
    leg.giver else return effect == :source(leg.carrier) and leg.amount == rules.dose(leg.carrier)

  (effect == :touch(giver, leg.carrier) or effect == :touch(leg.carrier, giver))
    and leg.amount
      == portion(specks(rules, effects, leg.since, giver), rules.transfer(giver, leg.carrier))
}

spec fn is_never_clean(
  rules: Rules,
  effects: [Effect],
  thing: Thing,
  since: Int,
  until: Int,
) -> Bool {
  every count in since + 1..until + 1 { specks(rules, effects, count, thing) > 0 }
}

// The specks that reach a thing in the effect at this index.
spec fn brought(rules: Rules, effects: [Effect], index: Int, thing: Thing) -> Int {
  match effects.get(index) {
    some(:source(target)) if target == thing => rules.dose(thing)
    some(:touch(a, b)) if a == thing =>
      portion(specks(rules, effects, index, b), rules.transfer(b, thing))
    some(:touch(a, b)) if b == thing =>
      portion(specks(rules, effects, index, a), rules.transfer(a, thing))
    else => 0
  }
}

// One contact can take all of a thing's sesame and bring it more. The thing was never clean, but
// the old sesame is gone.
spec fn is_never_replaced(
  rules: Rules,
  effects: [Effect],
  thing: Thing,
  first: Int,
  until: Int,
) -> Bool {
  every index in first..until {
    specks(rules, effects, index + 1, thing) > brought(rules, effects, index, thing)
  }
}

spec fn is_sound(rules: Rules, effects: [Effect], leg: Leg) -> Bool {
  is_real(rules, effects, leg)
    and is_never_clean(rules, effects, leg.carrier, leg.since, leg.until)
    and is_never_replaced(rules, effects, leg.carrier, leg.since + 1, leg.until)
}

// Each leg's giver carries the leg before it in time, which ends at that very contact.
spec fn is_linked(chain: [Leg]) -> Bool {
  every i in 1..chain.size {
    chain[i - 1].giver == some(chain[i].carrier) and chain[i].until == chain[i - 1].since
  }
}

// The chain leads without a gap from a source to this thing, at the end of the effects.
pub spec fn is_unbroken(rules: Rules, effects: [Effect], thing: Thing, chain: [Leg]) -> Bool {
  chain.size > 0
    and chain[0].carrier == thing
    and chain[0].until == effects.size
    and chain[chain.size - 1].giver is none
    and is_linked(chain)
    and every leg in chain { is_sound(rules, effects, leg) }
}

// Returns the leg that begins at `since`, if that effect brought the carrier any sesame.
fn arrival(
  rules: Rules,
  effects: [Effect],
  history: [Levels],
  carrier: Thing,
  since: Size,
  until: Size,
) -> Leg? {
  proved require sesame.is_history(rules, effects, history), since < until <= effects.size

  claim if result is some(leg) {
    is_real(rules, effects, leg)
      and leg.carrier == carrier
      and leg.since == since
      and leg.until == until
  } else {
    specks(rules, effects, since + 1, carrier) <= specks(rules, effects, since, carrier)
  }

  claim (result?.amount else 0) == brought(rules, effects, since, carrier)

  giver: Thing? = match effects[since] {
    :source(thing) if thing == carrier => none
    :touch(a, b) if a == carrier => b
    :touch(a, b) if b == carrier => a
    else => return none
  }

  amount: Size = if giver is some(other) {
    share(history[since].on(other), rules.transfer(other, carrier))
  } else {
    rules.dose(carrier)
  }

  if amount == 0 {
    none
  } else {
    Leg { carrier, giver, amount, remaining: amount, since, until }
  }
}

// Lists each time that sesame reached the carrier since it was last clean, latest first. It stops
// once all the earlier ones together have less than half a speck remaining.
fn arrivals(
  rules: Rules,
  effects: [Effect],
  history: [Levels],
  carrier: Thing,
  until: Size,
) -> List<Leg> {
  proved require sesame.is_history(rules, effects, history), until <= effects.size

  claim result.is_empty() == (specks(rules, effects, until, carrier) == 0)
  claim every leg in result {
    is_sound(rules, effects, leg) and leg.carrier == carrier and leg.until == until
  }

  var legs = List<Leg>(), at = until
  var kept = 1.0  // The fraction of what's on the carrier at `at` that's still there at `until`.
  while at > 0 and history[at].on(carrier) > 0 {
    invariant at <= until and is_never_clean(rules, effects, carrier, at, until)
    invariant is_never_replaced(rules, effects, carrier, at, until)

    invariant if legs.is_empty() {
      specks(rules, effects, until, carrier) <= specks(rules, effects, at, carrier)
    }

    at -= 1
    arrived = arrival(rules, effects, history, carrier, at, until)
    if arrived is some(leg) {
      legs.push(Leg { ..leg, remaining: fraction_of(leg.amount, kept) })
    }

    had = history[at].on(carrier)
    stayed = history[at + 1].on(carrier) - (arrived?.amount else 0)
    if stayed == 0 { break }
    kept *= F64(stayed) / F64(had)
    if not legs.is_empty() and fraction_of(had, kept) == 0 { break }
  }

  legs
}

fn fraction_of(amount: Size, fraction: F64) -> Size {
  (F64(amount) * fraction).round().to_int() else panic("a fraction of a size fits")
}

// Where several contacts fed one carrier, this follows the one with the most sesame remaining.
fn follow(rules: Rules, effects: [Effect], history: [Levels], last: Leg) -> Chain {
  proved require sesame.is_history(rules, effects, history)
  proved require is_sound(rules, effects, last), last.until == effects.size

  claim is_unbroken(rules, effects, last.carrier, result)

  var chain: Chain = [last], earliest = last
  while earliest.giver is some(giver) {
    invariant chain.size > 0 and chain[0] == last and chain[chain.size - 1] == earliest
    invariant is_linked(chain) and every leg in chain { is_sound(rules, effects, leg) }
    decreases earliest.since

    candidates = arrivals(rules, effects, history, giver, earliest.since)
    prove not candidates.is_empty()  // So the trail never goes cold.
    earliest = candidates.max_by(leg => leg.remaining) else panic("a giver has sesame to give")
    chain.push(earliest)
  }

  chain
}

// Returns a chain for each of the arrivals that make up the sesame on the thing.
pub fn trace_back(rules: Rules, effects: [Effect], thing: Thing) -> List<Chain> {
  claim result.is_empty() == (specks(rules, effects, effects.size, thing) == 0)
  claim every chain in result { is_unbroken(rules, effects, thing, chain) }

  history = sesame.history(rules, effects)
  var found = List<Chain>()
  for last in arrivals(rules, effects, history, thing, effects.size) {
    found.push(follow(rules, effects, history, last))
  }

  found
}

// Returns just the heaviest of those chains, or an empty one if the thing is clean.
pub fn heaviest(rules: Rules, effects: [Effect], thing: Thing) -> Chain {
  history = sesame.history(rules, effects)
  lasts = arrivals(rules, effects, history, thing, effects.size)
  follow(rules, effects, history, lasts.max_by(leg => leg.remaining) else return [])
}
