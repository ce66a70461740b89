// A shift, made ready to be replayed with thousands of different fixes. Each effect's rules are
// looked up just once, and a replay picks up from where its first fix comes in.
import ./fixes { Fix, added_before, amended }
import ./rules { Dose, Percent, Rules }
import ./sesame { Effect, Probe, share, specks }
import ./things { Slot, Thing, slot_count }

type Amounts = [Size; slot_count]

// These are the specks on each thing after all of these effects.
spec fn are_after(amounts: Amounts, rules: Rules, effects: [Effect]) -> Bool {
  every thing: Thing {
    amounts[thing.slot()] == specks(rules, effects, effects.size, thing)
  }
}

// An effect, with its figures from the rules. A trade has the share that each side gives.
type Step = add(Slot, Dose) | trade(Slot, Percent, Slot, Percent) | remove(Slot, Percent)

fn Step.of(rules: Rules, effect: Effect) -> Step {
  match effect {
    :source(thing) => :add(thing.slot(), rules.dose(thing))
    :touch(a, b) => :trade(a.slot(), rules.transfer(a, b), b.slot(), rules.transfer(b, a))
    :clean(thing, cleaner) => :remove(thing.slot(), rules.removal(cleaner, thing))
    :fresh_cloth => :remove(Thing.cloth.slot(), 100)
  }
}

fn Step.apply(self, edit amounts: Amounts) {
  match self {
    :add(slot, dose) => amounts[slot] += dose
    :trade(a, from_a, b, from_b) => {
      net = share(amounts[a], from_a) - share(amounts[b], from_b)
      amounts[a] -= net
      amounts[b] += net
    }
    :remove(slot, percent) => amounts[slot] -= share(amounts[slot], percent)
  }
}

proof fn later_effects_change_nothing(rules: Rules, past: [Effect], later: [Effect], count: Int) {
  require 0 <= count <= past.size

  claim every thing: Thing {
    specks(rules, past + later, count, thing) == specks(rules, past, count, thing)
  }

  if count > 0 { later_effects_change_nothing(rules, past, later, count - 1) }
}

pub type Reel {
  pub readonly rules: read Rules,
  pub readonly effects: [Effect],
  steps: List<Step>,
  moments: List<Amounts>,  // Before each effect, and then after the last.
}
  claim @steps.size == @effects.size
    and every i, effect in @effects { @steps[i] == Step.of(@rules, effect) }

  claim @moments.size == @effects.size + 1
    and every count, amounts in @moments { are_after(amounts, @rules, @effects[..count]) }

pub fn Reel.new(rules: Rules, effects: [Effect]) -> Reel {
  claim identical(result.rules, rules) and result.effects == effects

  steps = effects.map(effect => Step.of(rules, effect))
  var amounts: Amounts = [0; slot_count]
  var moments: List<Amounts> = [amounts]
  for done, step in steps {
    invariant are_after(amounts, rules, effects[..done])
    invariant moments.size == done + 1
      and every count, kept in moments { are_after(kept, rules, effects[..count]) }

    proof later_effects_change_nothing(rules, effects[..done], [effects[done]], done)
    prove effects[..done] + [effects[done]] == effects[..done + 1]
    step.apply(edit amounts)
    moments.push(amounts)
  }

  Reel { rules, effects, steps, moments }
}

// The specks on a thing once the first `count` effects have been replayed with the fixes.
pub spec fn specks_with_fixes(rules: Rules, effects: [Effect], fixes: [Fix], probe: Probe) -> Int {
  replayed = amended(effects, fixes, probe.count)
  specks(rules, replayed, replayed.size, probe.thing)
}

proof fn unchanged_until_a_fix(effects: [Effect], fixes: [Fix], count: Int) {
  require 0 <= count <= effects.size and every fix in fixes { count <= fix.before }

  claim amended(effects, fixes, count) == effects[..count]

  if count > 0 { unchanged_until_a_fix(effects, fixes, count - 1) }
}

// Plays the effect at this index, after any fixes that come just before it.
fn Reel.play(self, edit amounts: Amounts, fixes: [Fix], index: Size) {
  spec past = amended(@effects, fixes, index)
  proved require index < @effects.size and are_after(amounts, @rules, past)

  claim are_after(amounts, @rules, amended(@effects, fixes, index + 1))

  for made, fix in fixes {
    invariant are_after(amounts, @rules, past + added_before(index, fixes, made))

    if fix.before != index { continue }
    added = fix.effects()
    spec begun = past + added_before(index, fixes, made)
    for done, effect in added {
      invariant are_after(amounts, @rules, begun + added[..done])

      proof later_effects_change_nothing(@rules, begun + added[..done], [effect], begun.size + done)
      prove begun + added[..done] + [effect] == begun + added[..done + 1]
      Step.of(@rules, effect).apply(edit amounts)
    }

    prove begun + added[..added.size] == past + added_before(index, fixes, made + 1)
  }

  spec ready = past + added_before(index, fixes, fixes.size)
  proof later_effects_change_nothing(@rules, ready, [@effects[index]], ready.size)
  @steps[index].apply(edit amounts)
}

// Takes all of the readings in one replay.
pub fn Reel.readings(self, fixes: [Fix], probes: [Probe]) -> List<Size> {
  require every i in 1..probes.size { probes[i - 1].count <= probes[i].count }
  require every probe in probes { probe.count <= @effects.size }

  claim result.size == probes.size and every i, probe in probes {
    result[i] == specks_with_fixes(@rules, @effects, fixes, probe)
  }

  start = min(fixes.map(fix => fix.before).min() else @effects.size, @effects.size)
  proof unchanged_until_a_fix(@effects, fixes, start)
  var done = start, amounts = @moments[start], found = List<Size>()
  for taken, probe in probes {
    invariant done == if taken == 0 { start } else { max(start, probes[taken - 1].count) }
    invariant are_after(amounts, @rules, amended(@effects, fixes, done))
    invariant found.size == taken and every i in 0..taken {
      found[i] == specks_with_fixes(@rules, @effects, fixes, probes[i])
    }

    while done < probe.count {
      @play(edit amounts, fixes, done)
      done += 1
    }

    slot = probe.thing.slot()
    found.push(if probe.count < start { @moments[probe.count][slot] } else { amounts[slot] })
  }

  found
}
