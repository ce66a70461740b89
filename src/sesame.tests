import ./testing/samples { effects_from, even_rules, few_things }

const dirty_hands: List<Effect> = [:source(:pan(1)), :touch(:hands, :pan(1))]

test "a contact moves the rule's share" {
  levels = replay(even_rules(), dirty_hands)
  expect levels.on(:hands) == 100 and levels.on(:pan(1)) == 900 and levels.on(:pan(2)) == 0
}

test "each direction has its own rule, and both use the amounts from before the contact" {
  var rules = even_rules()
  rules.transfers[(:hands, :pan)] = 50
  levels = replay(rules, dirty_hands + [:touch(:pan(1), :hands)])
  expect levels.on(:hands) == 100 - 50 + 90
}

test "less than a speck stays where it is" {
  effects = dirty_hands + [:touch(:hands, :cloth), :touch(:cloth, :plate(1))]
  expect replay(even_rules(10), effects).on(:plate(1)) == 1
  expect replay(even_rules(9), effects).on(:plate(1)) == 0
}

test "cleaning removes its rule's share, and nothing if it has no rule" {
  rules = even_rules(soap: 75)
  expect replay(rules, dirty_hands + [:clean(:hands, :soap)]).on(:hands) == 25
  expect replay(rules, dirty_hands + [:clean(:hands, :gel)]).on(:hands) == 100
}

test "a fresh cloth doesn't clean the hands that hold it" {
  levels = replay(even_rules(), dirty_hands + [:touch(:hands, :cloth), :fresh_cloth])
  expect levels.on(:cloth) == 0 and levels.on(:hands) == 90
}

test "if nothing cleans, every speck is still somewhere" (
  picks: List<(u8, u8, u8)>,
  transfer: Percent,
) {
  effects = effects_from(picks).filter(effect => effect != :fresh_cloth)
  levels = replay(even_rules(transfer, soap: 0), effects)
  expect few_things.sum(thing => levels.on(thing))
    == 1000 * effects.count(effect => effect is :source(_))
}
