import ./rules { Percent }
import ./testing/samples { effects_from, even_rules }

const everyday: List<Remedy> = [:wash_hands, :change_cloth]

// Each of the remedies is possible before every effect.
fn suggested(
  effects: [Effect],
  remedies: [Remedy],
  soap: Percent = 100,
) -> List<List<(Remedy, Size)>> {
  var chances = List<Fix>()
  for before in 0..effects.size {
    for remedy in remedies { chances.push(Fix { remedy, before, time: before }) }
  }

  rules = even_rules(50, soap)
  played = Reel.new(rules, effects)
  search = Search { reel: played, plate: :plate(1), chances }
  search.suggestions().map(fixes => fixes.map(fix => (fix.remedy, fix.before)))
}

const by_hand: List<Effect> = [:source(:pan(1)), :touch(:hands, :pan(1)), :touch(:hands, :plate(1))]
const dirty_cloth: List<Effect> = [:source(:counter(:prep)), :touch(:cloth, :counter(:prep))]

test "a wash between the pan and the plate is suggested" {
  expect suggested(by_hand, everyday) == [[(:wash_hands, 2)]]
}

test "each point that would break the chain is a suggestion of its own" {
  effects = dirty_cloth + [:touch(:hands, :cloth), :touch(:hands, :plate(1))]
  expect suggested(effects, everyday) == [[(:wash_hands, 3)], [(:change_cloth, 2)]]
}

test "of a leg's chances that work alone, the earliest is suggested" {
  effects = by_hand[..2] + [:fresh_cloth, :fresh_cloth] + by_hand[2..]
  expect suggested(effects, everyday) == [[(:wash_hands, 2)]]
}

test "among chances that help equally in a set of fixes, the latest is taken" {
  by_cloth = dirty_cloth + [:touch(:cloth, :counter(:pass)), :touch(:plate(1), :counter(:pass))]
  effects = by_hand[..2] + [:fresh_cloth, :fresh_cloth] + by_hand[2..] + by_cloth
  expect suggested(effects, everyday) == [[(:wash_hands, 4), (:change_cloth, 7)]]
}

test "a plate that was reached in two ways needs both fixes" {
  effects =
    by_hand + dirty_cloth + [:touch(:cloth, :counter(:pass)), :touch(:plate(1), :counter(:pass))]
  expect suggested(effects, everyday) == [[(:wash_hands, 2), (:change_cloth, 5)]]
  expect suggested(effects, [:wash_hands]).is_empty()
}

test "a wash that the rules make too weak isn't suggested" {
  expect suggested(by_hand, everyday, soap: each(0, 99)).is_empty()
}

test "a clean plate needs no fix" { expect suggested(dirty_cloth, everyday).is_empty() }

test "a fix breaks a leg only after the sesame arrives, and before it's passed on" {
  leg = Leg { carrier: :hands, giver: :pan(1), amount: 9, remaining: 9, since: 2, until: 4 }
  breaks = [2, 3, 4, 5].map(before => interrupts(:wash_hands, before, leg))
  expect breaks == [false, true, true, false]
  expect not interrupts(:change_cloth, 3, leg)
}

test "each leg's candidates are all the chances that interrupt it, wherever earlier fixes put it" (
  picks: List<(u8, u8, u8)>,
  earlier: List<u8>,
) {
  // With this few effects, no leg has more chances than are tried.
  effects = effects_from(picks.first_items(max_tries_per_leg - 4)) + by_hand
  var chances = List<Fix>()
  for before in 0..effects.size {
    chances.push(Fix { remedy: :change_cloth, before, time: before, door: :storeroom })
    chances.push(Fix { remedy: :wash_hands, before, time: before })
  }

  // The soap is weak, so that a chain is left whatever was chosen.
  rules = even_rules(50, soap: 10)
  chosen = chances
    .filter(fix => earlier.any(pick => chances[pick % chances.size] == fix))
    .sorted_by(fix => fix.turn())
  played = Reel.new(rules, effects)
  found = Search { reel: played, plate: :plate(1), chances }.candidates(chosen)
  expect found == chains.heaviest(rules, amend(effects, chosen), :plate(1)).map(leg => {
    chances.filter(fix => {
      ahead = chosen.filter(other => other.turn() < fix.turn())
      index = amend(effects[..fix.before + 1], ahead).size - 1
      not chosen.has(fix) and interrupts(fix.remedy, index, leg)
    })
  })
}
