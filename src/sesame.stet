// Works out where the sesame is, in whole specks, from a list of what happened.
import ./rules { Cleaner, Percent, Rules }
import ./things { Thing }

pub type Effect =
  | source(Thing)        // A sesame dish leaves its dose here.
  | touch(Thing, Thing)  // Sesame crosses both ways at once.
  | clean(Thing, Cleaner)
  | fresh_cloth  // The old cloth goes to the laundry, with all that's on it.

pub spec fn portion(amount: Int, percent: Percent) -> Int {
  claim if amount >= 0 { 0 <= result <= amount }

  amount * percent / 100
}

// The specks on a thing after the first `count` effects. The claims about chains and fixes are
// stated in these terms.
pub spec fn specks(rules: Rules, effects: [Effect], count: Int, thing: Thing) -> Int {
  claim result >= 0

  if count <= 0 or count > effects.size { return 0 }
  had = specks(rules, effects, count - 1, thing)
  match effects[count - 1] {
    :source(target) => if thing == target { had + rules.dose(thing) } else { had }
    :touch(a, b) => {
      if thing != a and thing != b { return had }
      other = if thing == a { b } else { a }
      gained = portion(specks(rules, effects, count - 1, other), rules.transfer(other, thing))
      had - portion(had, rules.transfer(thing, other)) + gained
    }
    :clean(target, cleaner) => {
      if thing == target { had - portion(had, rules.removal(cleaner, thing)) } else { had }
    }
    :fresh_cloth => if thing == :cloth { 0 } else { had }
  }
}

// A speck can't be split, so this rounds down.
pub fn share(amount: Size, percent: Percent) -> Size {
  claim result == portion(amount, percent)

  amount * percent / 100
}

// The specks on everything at one moment.
pub type Levels { by_thing: Map<Thing, Size> = Map() }

pub fn Levels.new() -> Levels { Levels {} }

pub fn Levels.carriers(self) -> List<Thing> {
  claim every thing: Thing { result.has(thing) == (@on(thing) > 0) }

  @by_thing.keys().filter(thing => @on(thing) > 0)
}

pub fn Levels.on(self, thing: Thing) -> Size { @by_thing.get(thing) else 0 }

fn Levels.touch(edit self, rules: Rules, a: Thing, b: Thing) {
  // Touching only moves sesame, and only between the two things that touch.
  claim @on(a) + @on(b) == (old self).on(a) + (old self).on(b)
  claim every other: Thing {
    other == a or other == b or @on(other) == (old self).on(other)
  }

  net = share(@on(a), rules.transfer(a, b)) - share(@on(b), rules.transfer(b, a))
  @by_thing[a] = @on(a) - net
  @by_thing[b] = @on(b) + net
}

fn Levels.clean(edit self, rules: Rules, thing: Thing, cleaner: Cleaner) {
  // Cleaning adds nothing, never removes more than its rule says, and affects nothing else.
  claim @on(thing) <= (old self).on(thing)
  claim 100 * @on(thing) >= (old self).on(thing) * (100 - rules.removal(cleaner, thing))
  claim every other: Thing { other == thing or @on(other) == (old self).on(other) }
  claim rules.removals.has((cleaner, thing.kind())) or @on(thing) == (old self).on(thing)

  @by_thing[thing] = @on(thing) - share(@on(thing), rules.removal(cleaner, thing))
}

fn Levels.apply(edit self, rules: Rules, effect: Effect) {
  match effect {
    :source(thing) => @by_thing[thing] = @on(thing) + rules.dose(thing)
    :touch(a, b) => @touch(rules, a, b)
    :clean(thing, cleaner) => @clean(rules, thing, cleaner)
    :fresh_cloth => @by_thing[:cloth] = 0
  }
}

// Plays the effects in a kitchen that starts with no sesame.
pub fn replay(rules: Rules, effects: [Effect]) -> Levels {
  claim every thing: Thing {
    result.on(thing) == specks(rules, effects, effects.size, thing)
  }

  var levels = Levels {}
  for count, effect in effects {
    invariant every thing: Thing { levels.on(thing) == specks(rules, effects, count, thing) }

    levels.apply(rules, effect)
  }

  levels
}

// A look at one thing, after the first `count` effects.
pub data Probe { thing: Thing, count: Size }

// Takes all of the readings in one replay.
pub fn readings(rules: Rules, effects: [Effect], probes: [Probe]) -> List<Size> {
  require every i in 1..probes.size { probes[i - 1].count <= probes[i].count }

  claim result.size == probes.size and every i, probe in probes {
    result[i] == specks(rules, effects, probe.count, probe.thing)
  }

  var levels = Levels {}, done = 0, amounts = List<Size>()
  for taken, probe in probes {
    invariant done == if taken == 0 { 0 } else { probes[taken - 1].count }
    invariant every thing: Thing { levels.on(thing) == specks(rules, effects, done, thing) }
    invariant amounts.size == taken and every i in 0..taken {
      amounts[i] == specks(rules, effects, probes[i].count, probes[i].thing)
    }

    while done < probe.count {
      invariant every thing: Thing { levels.on(thing) == specks(rules, effects, done, thing) }

      levels.apply(rules, effects[done])
      done += 1
    }

    amounts.push(levels.on(probe.thing))
  }

  amounts
}

pub spec fn is_history(rules: Rules, effects: [Effect], moments: [Levels]) -> Bool {
  moments.size == effects.size + 1 and every count in 0..moments.size {
    every thing: Thing {
      moments[count].on(thing) == specks(rules, effects, count, thing)
    }
  }
}

// Returns the levels before each effect, and then after the last.
pub fn history(rules: Rules, effects: [Effect]) -> List<Levels> {
  claim is_history(rules, effects, result)

  var levels = Levels {}, moments = List<Levels>()
  for done, effect in effects {
    invariant every thing: Thing { levels.on(thing) == specks(rules, effects, done, thing) }
    invariant moments.size == done and every count in 0..done {
      every thing: Thing {
        moments[count].on(thing) == specks(rules, effects, count, thing)
      }
    }

    moments.push(levels)
    levels.apply(rules, effect)
  }

  moments.push(levels)
  moments
}
