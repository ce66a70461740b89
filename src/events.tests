import ./lesson

fn left_after(rules: Rules, dirty: Thing, events: [Event]) -> Size {
  effects = [Effect.source(dirty)] + events.map(event => event.effect())
  sesame.replay(rules, effects).on(dirty)
}

test "soap, gel and the washer each go by their own rule" {
  rules = Rules {
    doses: Map.of_pairs([(:hands, 1000), (:plate, 1000)]),
    removals: Map.of_pairs([((:soap, :hands), 90), ((:gel, :hands), 20), ((:washer, :plate), 50)]),
  }

  expect left_after(rules, :hands, [:washed(:hands)]) == 100
  expect left_after(rules, :hands, [:used_gel]) == 800
  expect left_after(rules, :plate(1), [:machine_washed(:plate(1))]) == 500
  expect left_after(rules, :plate(1), [:used_gel, :machine_washed(:plate(2))]) == 1000
}

test "with the built-in rules, soap cleans the hands and gel doesn't" {
  var rules = lesson.standard.rules
  rules.doses[:hands] = 1000
  expect left_after(rules, :hands, [:washed(:hands)]) == 0
  expect left_after(rules, :hands, [:used_gel]) == 1000
}
