// A shift, made ready to be replayed with thousands of different fixes. Each effect's rules are
// looked up just once, and a replay picks up from where its first fix comes in.
import ./fixes { Fix, amended }
import ./rules { Dose, Percent, Rules }
import ./sesame { Effect, Probe, share, specks }
import ./things { Slot, Thing, slot_count }

type Amounts = [Size; slot_count]

// An effect, with its figures from the rules. A trade has the share that each side gives.
type Step = add(Slot, Dose) | trade(Slot, Percent, Slot, Percent) | remove(Slot, Percent)

fn Step.of(rules: Rules, effect: Effect) -> Step {
  match effect {
    :source(thing) => :add(thing.slot(), rules.dose(thing))
    :touch(a, b) => :trade(a.slot(), rules.transfer(a, b), b.slot(), rules.transfer(b, a))
    :clean(thing, cleaner) => :remove(thing.slot(), rules.removal(cleaner, thing))
    :fresh_cloth => :remove(Thing.cloth.slot(), 100)
  }
}

fn Step.apply(self, edit amounts: Amounts) {
  match self {
    :add(slot, dose) => amounts[slot] += dose
    :trade(a, from_a, b, from_b) => {
      net = share(amounts[a], from_a) - share(amounts[b], from_b)
      amounts[a] -= net
      amounts[b] += net
    }
    :remove(slot, percent) => amounts[slot] -= share(amounts[slot], percent)
  }
}

pub type Reel {
  pub readonly rules: read Rules,
  pub readonly effects: [Effect],
  steps: List<Step>,
  moments: List<Amounts>,  // Before each effect, and then after the last.
}

pub fn Reel.new(rules: Rules, effects: [Effect]) -> Reel {
  steps = effects.map(effect => Step.of(rules, effect))
  var amounts: Amounts = [0; slot_count]
  var moments: List<Amounts> = [amounts]
  for step in steps {
    step.apply(edit amounts)
    moments.push(amounts)
  }

  Reel { rules, effects, steps, moments }
}

// The specks on a thing once the first `count` effects have been replayed with the fixes.
pub spec fn specks_with(rules: Rules, effects: [Effect], fixes: [Fix], probe: Probe) -> Int {
  replayed = amended(effects, fixes, probe.count)
  specks(rules, replayed, replayed.size, probe.thing)
}

// Takes all of the readings in one replay.
pub fn Reel.readings(self, fixes: [Fix], probes: [Probe]) -> List<Size> {
  require every i in 1..probes.size { probes[i - 1].count <= probes[i].count }

  start = min(fixes.map(fix => fix.before).min() else @steps.size, @steps.size)
  var done = start, amounts = @moments[start], found = List<Size>()
  for probe in probes {
    while done < probe.count {
      for fix in fixes {
        if fix.before == done {
          for effect in fix.effects() { Step.of(@rules, effect).apply(edit amounts) }
        }
      }

      @steps[done].apply(edit amounts)
      done += 1
    }

    slot = probe.thing.slot()
    found.push(if probe.count < start { @moments[probe.count][slot] } else { amounts[slot] })
  }

  found
}
