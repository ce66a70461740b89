import ./chores { Command }
import ./floor { Station }
import ./lesson
import ./shift { Shift }
import ./testing/cases { Case }
import ./testing/lessons { lesson_with, slow_orders }
import ./testing/rounds { Errand, way_to }

fn miss_counts(worked: Shift) -> List<Size> {
  Habit.all.map(habit => count_misses(worked.scenes, habit))
}

// Does each errand once.
fn after_errands(errands: [Errand]) -> Shift {
  var worked = Shift.new(lesson.standard.service)
  for (station, last) in errands {
    for step in way_to(worked.kitchen.spot, station) { _ = worked.act(step) }
    while station is :washer and worked.kitchen.washer is :running(_) { _ = worked.act(:wait) }
    _ = worked.act(last)
  }

  worked
}

test "the owner's shifts have the misses that she counted" {
  expect miss_counts(Case.hasty.shift()) == [6, 0, 2, 2]
  expect miss_counts(Case.short.shift()) == [1, 0, 0, 0]
  expect miss_counts(Case.door.shift()) == [0, 1, 0, 0]
  expect miss_counts(Case.two_wipes.shift(lesson_with(slow_orders))) == [0, 1, 1, 2]
}

// This leaves two clean pans on the CLEAN side.
const one_load: List<Errand> = [
  (:stove, :work),
  (:dirty_side, :work),
  (:washer, :work),
  (:washer, :work),
]

test "a wash lasts until she touches something but a clean dish or the storeroom door" {
  (between, misses) = each(
    ((Station.linen, Command.work), 0),
    ((:gel, :work), 0),
    ((:prep, :scrub), 0),
    ((:red_stand, :work), 1),
    ((:prep, :wipe), 1),
    ((:hatch, :wait), 1),
  )
  worked = after_errands(one_load + [(:sink, :work), between, (:clean_side, :work)])
  expect miss_counts(worked) == [misses, 0, 0, 0]
}

test "gel isn't a wash" {
  expect miss_counts(after_errands(one_load + [(:gel, :work), (:clean_side, :work)]))[0] == 1
}

test "with dishes in her hands, neither CLEAN nor the storeroom door is a miss" {
  var worked = after_errands(one_load + [(:clean_side, :work), (:rack, :work)])
  expect miss_counts(worked) == [1, 0, 0, 0]

  dishes =
    worked.scenes.first_where(scene => scene.kitchen.has_dish_in(:carried)) else panic("held")
  unwashed = Hygiene { has_washed_hands: false }
  expect not unwashed.misses(:wash_for_dishes, dishes.kitchen, :pick_up(:clean_side))
}

test "leaving the storeroom isn't a miss" {
  var worked = after_errands([(:linen, :go(:left)), (:linen, :wait)])
  for command in [Command.go(:left), :go(:left), :wipe, :go(:left)] { _ = worked.act(command) }
  expect worked.log.last()?.event == some(:pulled(:handle(:storeroom)))
  expect miss_counts(worked) == [0, 0, 0, 0]
}

test "a wipe of the pass is given only what it lacked" {
  (first, steps): (List<Errand>, List<List<Remedy>>) = each(
    ([], []),
    ([(:red_stand, :work)], [[:wash_tray(:red)]]),
    ([(:prep, :wipe), (:sink, :work)], [[:change_cloth]]),
    ([(:prep, :wipe)], [[:wash_hands, :change_cloth]]),
  )
  scenes = after_errands(first + [(:pass, :wipe)]).scenes
  expect find_misses(scenes, [:wipe_pass_cleanly]).values() == steps
  expect find_misses(scenes, [:wipe_pass_cleanly, :scrub_pass]).values() == [[scrub]]
}

test "a scrub in place of a wipe leaves her hands washed" {
  scenes = after_errands([(:pass, :wipe), (:linen, :work)]).scenes
  expect find_misses(scenes, [:wash_for_storeroom]).values() == [[:wash_hands]]
  expect find_misses(scenes, [:wash_for_storeroom, :scrub_pass]).values() == [[scrub]]
}
