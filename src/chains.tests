import ./rules { Percent }
import ./testing/samples { effects_from, even_rules, few_things }

const door = Thing.handle(:storeroom)

fn carriers(effects: [Effect], soap: Percent = 100) -> List<List<Thing>> {
  trace_back(even_rules(50, soap), effects, :plate(1)).map(chain => chain.map(leg => leg.carrier))
}

test "a door handle carries sesame across a hand wash" {
  effects: List<Effect> = [
    :source(:pan(1)),
    :touch(:hands, :pan(1)),
    :touch(:hands, door),
    :clean(:hands, :soap),
    :touch(:hands, door),
    :touch(:hands, :plate(1)),
  ]
  expect trace_back(even_rules(50), effects, :plate(1)) == [
    [
      Leg { carrier: :plate(1), giver: :hands, amount: 62, remaining: 62, since: 5, until: 6 },
      Leg { carrier: :hands, giver: door, amount: 125, remaining: 125, since: 4, until: 5 },
      Leg { carrier: door, giver: :hands, amount: 250, remaining: 250, since: 2, until: 4 },
      Leg { carrier: :hands, giver: :pan(1), amount: 500, remaining: 500, since: 1, until: 2 },
      Leg { carrier: :pan(1), giver: none, amount: 1000, remaining: 1000, since: 0, until: 1 },
    ],
  ]
}

test "a contact that came before the sesame isn't blamed" {
  expect carriers([:touch(:hands, :plate(1)), :source(:pan(1)), :touch(:hands, :pan(1))]).is_empty()
}

test "a chain crosses a poor wash, but doesn't blame what was washed away" {
  effects: List<Effect> = [
    :source(:pan(1)),
    :source(:pan(1)),
    :source(:pan(1)),
    :touch(:hands, :pan(1)),
    :clean(:hands, :soap),
    :source(:pan(2)),
    :touch(:hands, :pan(2)),
    :touch(:hands, :plate(1)),
  ]
  expect carriers(effects, soap: 10) == [[:plate(1), :hands, :pan(1)]]
  expect carriers(effects, soap: each(99, 100)) == [[:plate(1), :hands, :pan(2)]]
}

test "each way onto the plate has its own chain" {
  effects: List<Effect> = [:source(:plate(1)), :source(:pan(1)), :touch(:pan(1), :plate(1))]
  expect carriers(effects) == [[:plate(1), :pan(1)], [:plate(1)]]
}

test "the chains brought enough to explain all that's on the plate" (
  picks: List<(u8, u8, u8)>,
  transfer: Percent,
  soap: Percent,
) {
  rules = even_rules(transfer, soap)
  effects = effects_from(picks)
  brought = trace_back(rules, effects, :plate(1)).sum(chain => chain[0].amount)
  expect brought >= sesame.replay(rules, effects).on(:plate(1))
}

test "a contact that's been washed down to nothing has no chain, unless it's the only one" {
  washed: List<Effect> = [:source(:plate(1)), :clean(:plate(1), :soap), :clean(:plate(1), :soap)]
  expect carriers(washed, soap: 99) == [[:plate(1)]]
  again = washed + [:source(:pan(1)), :touch(:pan(1), :plate(1)), :clean(:plate(1), :soap)]
  expect carriers(again, soap: 99) == [[:plate(1), :pan(1)]]
}

test "a contact that swaps all the sesame ends the older chain" {
  effects: List<Effect> = [:source(:plate(1)), :source(:pan(1)), :touch(:pan(1), :plate(1))]
  found = trace_back(even_rules(100), effects, :plate(1))
  expect found.map(chain => chain.map(leg => leg.carrier)) == [[:plate(1), :pan(1)]]
}

// A plain model that works forward. It dyes the sesame that each effect brings to the thing, and
// returns how much of each dye is left, by the effect's index. A loss takes evenly from all of
// them.
fn dyes_left(rules: Rules, effects: [Effect], thing: Thing) -> Map<Int, F64> {
  var dyes = Map<Int, F64>()
  for index, effect in effects {
    before = sesame.replay(rules, effects[..index])
    gained: Int = match effect {
      :source(target) if target == thing => rules.dose(thing)
      :touch(a, b) if a == thing => before.on(b) * rules.transfer(b, a) / 100
      :touch(a, b) if b == thing => before.on(a) * rules.transfer(a, b) / 100
      else => 0
    }

    old_specks = sesame.replay(rules, effects[..index + 1]).on(thing) - gained
    for dye in dyes.keys() {
      dyes[dye] = dyes[dye] * F64(old_specks) / F64(before.on(thing))
    }

    if old_specks == 0 { dyes = Map() }
    if gained > 0 { dyes[index] = F64(gained) }
  }

  dyes
}

// A leg's `remaining` is rounded to a whole speck.
const rounding = 0.500001

test "each contact whose sesame is left has a chain, which follows the heaviest dye" (
  picks: List<(u8, u8, u8)>,
  transfer: Percent,
  soap: Percent,
) {
  rules = even_rules(transfer, soap)
  effects = effects_from(picks)
  thing = each(few_things)
  found = trace_back(rules, effects, thing)
  for since, left in dyes_left(rules, effects, thing) {
    expect left < rounding or found.count(chain => chain[0].since == since) == 1
  }

  for chain in found {
    for depth, leg in chain {
      dyes = dyes_left(rules, effects[..leg.until], leg.carrier)
      expect dyes.get(leg.since) is some(left) and (left - F64(leg.remaining)).abs() < rounding
      expect depth == 0 or dyes.values().all(other => other < F64(leg.remaining) + rounding)
    }
  }
}
