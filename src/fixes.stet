// Looks for washes and cloth changes that would have kept a plate clean. The search only proposes
// them, and a replay decides.
import ./chains { Leg }
import ./events { Remedy, with_its_walk }
import ./reel { Reel }
import ./rules { Rules }
import ./sesame { Effect, Probe, specks }
import ./things { Handle, Thing }

// A remedy that's slipped into the shift, just before the effect at index `before`. `door` is the
// one that's on her way to it, if any.
pub data Fix { remedy: Remedy, before: Size, time: Size, door: Handle? = none }

// Fixes that work together, in time order.
pub type Suggestion = List<Fix>

// These bound the search, since each try is a whole replay.
const max_rounds = 10
const max_tries_per_leg = 16
const max_tries_per_round = 48

pub spec fn added_before(index: Int, fixes: [Fix], count: Int) -> [Effect] {
  if count <= 0 or count > fixes.size { return [] }
  fix = fixes[count - 1]
  earlier = added_before(index, fixes, count - 1)
  if fix.before == index { earlier + with_its_walk(fix.remedy, fix.door) } else { earlier }
}

// The first `count` effects, all kept and in order, with each fix in its place.
pub spec fn amended(effects: [Effect], fixes: [Fix], count: Int) -> [Effect] {
  if count <= 0 or count > effects.size { return [] }
  amended(effects, fixes, count - 1)
    + added_before(count - 1, fixes, fixes.size)
    + [effects[count - 1]]
}

pub spec fn keeps_clean(rules: Rules, effects: [Effect], fixes: [Fix], plate: Thing) -> Bool {
  replayed = amended(effects, fixes, effects.size)
  specks(rules, replayed, replayed.size, plate) == 0
}

pub fn Fix.effects(self) -> List<Effect> { @remedy.effects(@door) }

pub fn amend(effects: [Effect], fixes: [Fix]) -> List<Effect> {
  claim result == amended(effects, fixes, effects.size)

  var all = List<Effect>()
  for index, effect in effects {
    for done, fix in fixes {
      invariant all == amended(effects, fixes, index) + added_before(index, fixes, done)

      if fix.before == index { all += fix.effects() }
    }

    all.push(effect)
  }

  all
}

// The reel ends as the plate goes out. `chances` lists all that the helper could have done, in
// time order.
pub data Search { reel: read Reel, plate: Thing, chances: [Fix] }

pub spec fn are_among(fixes: [Fix], chances: [Fix]) -> Bool {
  every fix in fixes { chances.has(fix) }
}

pub spec fn are_in_order(fixes: [Fix]) -> Bool {
  every later in 0..fixes.size {
    every earlier in 0..later {
      (fixes[earlier].before, fixes[earlier].time) <= (fixes[later].before, fixes[later].time)
    }
  }
}

spec fn is_plan(fixes: [Fix], chances: [Fix]) -> Bool {
  are_among(fixes, chances) and are_in_order(fixes)
}

// Returns single fixes at different points of the chain, and then sets of several.
pub fn Search.suggestions(self) -> List<Suggestion> {
  claim every fixes in result { keeps_clean(@reel.rules, @reel.effects, fixes, @plate) }
  claim every fixes in result { fixes.size > 0 and is_plan(fixes, @chances) }

  singles = @single_fixes()
  var proposed = List<Suggestion>()
  if singles.is_empty() { proposed.push(@combined_fixes()) }

  // Scrubbing a counter undoes what a dirty cloth did, and so can hide the better habit.
  chances = @chances.filter(fix => fix.remedy is not :scrub(:counter(_)))
  without_scrubbing = Search { ..self, chances }.combined_fixes()
  if without_scrubbing.any(fix => fix.remedy is :change_cloth)
      and not singles.has(without_scrubbing) {
    proposed.push_unique(without_scrubbing)
  }

  singles + proposed.filter(fixes => not fixes.is_empty() and @specks_left(fixes) == 0)
}

fn Search.specks_left(self, fixes: [Fix]) -> Size {
  claim (result == 0) == keeps_clean(@reel.rules, @reel.effects, fixes, @plate)

  @reel.readings(fixes, [Probe { thing: @plate, count: @reel.effects.size }])[0]
}

// Each leg gets the earliest chance that works, which leaves its carrier the least time to spread
// sesame to other things.
fn Search.single_fixes(self) -> List<Suggestion> {
  claim every fixes in result { keeps_clean(@reel.rules, @reel.effects, fixes, @plate) }
  claim every fixes in result { fixes.size == 1 and is_plan(fixes, @chances) }

  var found = List<Suggestion>()
  for options in @candidates([]) {
    for fix in options {
      if @specks_left([fix]) == 0 {
        found.push([fix])
        break
      }
    }
  }

  found
}

// Breaks the heaviest chain that's left, again and again, and then drops the fixes that others have
// made needless.
fn Search.combined_fixes(self) -> Suggestion {
  claim is_plan(result, @chances)

  var chosen = List<Fix>()
  for _ in 0..max_rounds {
    // These are latest first, as the legs are, so a tie goes to the chance nearest the plate. That
    // also catches whatever else has reached its carrier by then.
    options = @candidates(chosen).flat_map(of_leg => of_leg.reversed())
    best = outermost(options, max_tries_per_round)
        .min_by(fix => @specks_left(with_fix(chosen, fix)))
      else break
    chosen = with_fix(chosen, best)
  }

  for fix in copy chosen {
    others = chosen.filter(other => other != fix)
    if @specks_left(others) == 0 { chosen = others }
  }

  chosen
}

fn with_fix(fixes: [Fix], fix: Fix) -> Suggestion { (fixes + [fix]).sorted_by(one => one.turn()) }

// Within one moment, she cleans up before she goes through a door, and so leaves nothing on it.
fn Fix.turn(self) -> (Size, Size, Bool) { (@before, @time, @door is not none) }

// For each leg of the heaviest chain that `chosen` leaves, the chances to interrupt it, in time
// order. A chain can have tens of thousands of legs, so each chance looks up its own.
fn Search.candidates(self, chosen: [Fix]) -> List<List<Fix>> {
  claim every options in result { are_among(options, @chances) }

  chain = chains.heaviest(@reel.rules, amend(@reel.effects, chosen), @plate)
  added = chosen.map(other => (other.turn(), other.effects().size))
  var found = List.filled(chain.size, List<Fix>())
  for fix in @chances {
    // The chain's indexes are those of the amended shift.
    index = fix.before + added.sum(((turn, size)) => if turn <= fix.turn() { size } else { 0 })
    at = chain.partition_point(leg => leg.since >= index)
    leg = chain.get(at) else continue
    if interrupts(fix.remedy, index, leg) and not chosen.has(fix) { found[at].push(fix) }
  }

  found.map(options => outermost(options, max_tries_per_leg))
}

// A fix usually does the most just after sesame is picked up, or just before it's passed on.
fn outermost(fixes: [Fix], limit: Size) -> List<Fix> {
  if fixes.size <= limit { return fixes }
  fixes.first_items(limit / 2) + fixes.last_items(limit / 2)
}

// Whether the remedy, done just before the effect at this index, cleans the leg's carrier while it
// holds the sesame.
pub fn interrupts(remedy: Remedy, index: Size, leg: Leg) -> Bool {
  leg.since < index <= leg.until and cleans(remedy, leg.carrier)
}

fn cleans(remedy: Remedy, thing: Thing) -> Bool {
  match remedy {
    :wash_hands => thing == :hands
    :change_cloth => thing == :cloth
    :wash_tray(tray) => thing == :tray(tray) or thing == :hands
    :scrub(surface) => thing == surface
  }
}
