import ./floor { Station }
import ./rules { Cleaner }
import ./things { Kind }
import ./testing/rounds { Errand, careful, careless, nearly_careful, with_detours, work }

// The specks on each dish that should have had none.
fn stray_specks(worked: Shift) -> List<Size> {
  worked.servings.filter(serving => serving.order.recipe is not :sesame).map(serving => {
    sesame.replay(lesson.standard.rules, worked.effects()[..serving.count]).on(serving.plate)
  })
}

test "if she does nothing, the cook runs out of pans and orders pile up" {
  worked = work([(:sink, :wait)])
  expect worked.servings.map(serving => (serving.time, serving.waited)) == [(21, 21), (70, 20)]
  expect cook.needs(worked.kitchen) == [:pan]
  expect worked.kitchen.clock == 600 and worked.orders_waiting() == 10
}

test "messy counters stop the cook" {
  worked = work(careless.filter(errand => errand.1 is not :wipe))
  expect worked.kitchen.served == 3 and cook.needs(worked.kitchen) == [:tidy_prep, :tidy_pass]
}

test "a refused command takes no time" {
  var worked = Shift.new(lesson.standard.service)
  expect worked.act(:work) fails :nothing_here
  expect worked == Shift.new(lesson.standard.service)
}

test "careful work keeps every plate clean, and keeps up" {
  worked = work(careful)
  expect stray_specks(worked).all(specks => specks == 0)
  expect worked.orders_waiting() <= 2
}

test "bad habits put sesame in dishes that never had it" {
  expect stray_specks(work(each(careless, nearly_careful))).count(specks => specks > 0) >= 3
}

test "the instructor can write a rule for all that happens" (detours: List<(u8, Errand)>) {
  for effect in work(with_detours(detours)).effects() {
    if effect is :touch(a, b) { expect lesson.can_touch(a.kind(), b.kind()) }
    if effect is :clean(thing, cleaner) { expect lesson.can_clean(cleaner, thing.kind()) }
  }
}

test "the log is in time order, and only sesame orders add sesame" (detours: List<(u8, Errand)>) {
  worked = work(with_detours(detours))
  expect worked.log.map(entry => entry.time).is_sorted()
  for entry in worked.log.filter(logged => logged.event is :made_with_sesame(_)) {
    expect worked.servings.any(
      serving => serving.time == entry.time and serving.order.recipe is :sesame
    )
  }
}

test "a step takes 1 second, a wipe 3, and a wash or a scrub 20" {
  (station, command, seconds) = each(
    (Station.prep, Command.wipe, 3),
    (:prep, :scrub, 20),
    (:sink, :work, 20),
    (:linen, :work, 3),
    (:sink, :go(:right), 1),
  )
  var worked = Shift.new(lesson.standard.service)
  for step in rounds.way_to(worked.kitchen.spot, station) { _ = worked.act(step) }
  started = worked.kitchen.clock
  _ = worked.act(command)
  expect worked.kitchen.clock - started == seconds
}

test "each rule that the instructor can write applies to something that can happen" {
  effects = work(careless).effects()
    + work(careful + [(:washer, :wipe), (:washer, :scrub), (:red_stand, :work), (:sink, :work)])
      .effects()
  kind = each(Kind.all)
  for other in Kind.all {
    expect lesson.can_touch(kind, other) == effects.any(effect => {
      effect is :touch(a, b) and [(a.kind(), b.kind()), (b.kind(), a.kind())].has((kind, other))
    })
  }

  for cleaner in Cleaner.all {
    expect lesson.can_clean(cleaner, kind) == effects.any(
      effect => effect is :clean(thing, used) and used == cleaner and thing.kind() == kind
    )
  }
}
