import ./events { Remedy }
import ./testing/samples { effects_from, even_rules, few_things }

const remedies: List<Remedy> = [:wash_hands, :change_cloth, :scrub(:counter(:pass))]

test "each reading is what a plain replay of the amended shift gives" (
  picks: List<(u8, u8, u8)>,
  changes: List<(u8, u8, Bool)>,
  transfer: Percent,
  soap: Percent,
) {
  rules = even_rules(transfer, soap)
  effects = effects_from(picks)
  added = changes.map(((remedy, place, has_door)) => Fix {
    remedy: remedies[remedy % remedies.size],
    before: place % (effects.size + 2),
    time: 0,
    door: if has_door { :storeroom } else { none },
  })

  thing = each(few_things)
  probes = List.filled_by(effects.size + 1, count => Probe { thing, count })
  expect Reel.new(rules, effects).readings(added, probes) == probes.map(probe => {
    sesame.replay(rules, fixes.amend(effects[..probe.count], added)).on(thing)
  })
}
