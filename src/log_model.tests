// Checks the shift's record against an onlooker, who never sees a chore or an event. She works out
// what was touched and cleaned from the key, and from how the kitchen changed.
import ./chores { Command }
import ./floor { Spot }
import ./kitchen { Kitchen }
import ./lesson { Service }
import ./sesame { Effect }
import ./shift { Shift }
import ./things { Thing }
import ./testing/rounds { Errand, careful, careless, with_detours }

fn door_near(spot: Spot) -> Thing {
  :handle(if spot.y < 7 { :storeroom } else { :dining_room })
}

fn surface_near(spot: Spot) -> Thing {
  match spot.within_reach() {
    some(:station(:prep)) => :counter(:prep)
    some(:station(:pass)) => :counter(:pass)
    some(:station(:washer)) => :handle(:washer)
    some(:door(_)) => door_near(spot)
    else => panic("there's nothing to clean at {spot}")
  }
}

fn wiping(spot: Spot) -> List<Effect> {
  [:touch(:hands, :cloth), :touch(:cloth, surface_near(spot)), :touch(:hands, :cloth)]
}

fn done_in_place(before: Kitchen, command: Command, spot: Spot) -> List<Effect> {
  match (command, spot.within_reach()) {
    (:go(_), _) if spot.tile() is :door(_) => [:touch(:hands, door_near(spot))]
    (:wipe, _) | (:work, some(:station(:prep))) => wiping(spot)
    (:scrub, _) => [:clean(surface_near(spot), :soap)]
    (:work, some(:station(:washer))) => [:touch(:hands, :handle(:washer))]
    (:work, some(:station(:gel))) => [:clean(:hands, :gel)]
    (:work, some(:station(:linen))) => [:fresh_cloth]
    (:work, some(:station(:sink))) => if before.tray is some(tray) {
      [:clean(:tray(tray), :soap), :clean(:hands, :soap)]
    } else {
      [:clean(:hands, :soap)]
    }
    else => []
  }
}

fn done_by_carrying(before: Kitchen, after: Kitchen) -> List<Effect> {
  var seen = List<Effect>()
  if before.tray != after.tray and (before.tray else after.tray) is some(tray) {
    seen.push(:touch(:hands, :tray(tray)))
  }

  for i, dish in after.dishes {
    if (dish.place is :carried) == (before.dishes[i].place is :carried) { continue }
    seen.push(:touch(:hands, dish.thing))
    if dish.place is :carried and after.tray is some(tray) {
      seen.push(:touch(dish.thing, :tray(tray)))
    }

    if dish.place == :at(:pass) { seen.push(:touch(dish.thing, :counter(:pass))) }
  }

  seen
}

// No chore is long enough for two loads or two dishes.
fn done_around_her(before: Kitchen, after: Kitchen, service: Service) -> List<Effect> {
  var timed = List<(Size, Effect)>()
  if before.washer is :running(end) and end <= after.clock {
    for dish in before.dishes_in(:at(:washer)) { timed.push((end, :clean(dish.thing, :washer))) }
  }

  if before.cooking is some(job) and after.served > before.served {
    (pan, plate) = (before.dishes[job.pan].thing, before.dishes[job.plate].thing)
    var cooked: List<Effect> = [:touch(plate, :counter(:pass))]
    if service.menu[before.served % service.menu.size].recipe is :sesame {
      cooked += [:source(:counter(:prep)), :source(pan), :source(plate)]
    }

    for effect in cooked + [:touch(pan, plate)] { timed.push((job.ready_at, effect)) }
  }

  timed.sorted_by(((time, _)) => time).map(((_, effect)) => effect)
}

// Returns the shift after the command, which may have been refused.
fn watched(before: Shift, command: Command) -> Shift {
  var after = before
  _ = after.act(command) catch _ { return after }
  seen = done_in_place(before.kitchen, command, after.kitchen.spot)
    + done_by_carrying(before.kitchen, after.kitchen)
    + done_around_her(before.kitchen, after.kitchen, before.service)
  expect after.log[before.log.size..].map(entry => entry.event.effect()) == seen

  // A dish looks clean again, or reaches the CLEAN side, only by going through the washer.
  expect after.kitchen.dishes_in(:at(:clean_side)).all(dish => not dish.is_dirty)
  for i, dish in before.kitchen.dishes {
    is_now_clean = dish.is_dirty and not after.kitchen.dishes[i].is_dirty
    expect not is_now_clean or seen.has(:clean(dish.thing, :washer))
  }

  expect after.scenes.size == before.scenes.size + 1
  expect after.scenes.last() is some(scene)
    and scene.kitchen == after.kitchen
    and scene.count == after.log.size
  after
}

// At each step of the way, this also tries whatever else she could have done there.
fn watch_shift(round: [Errand], others: [Command]) {
  var worked = Shift.new(lesson.standard.service)
  expect worked.effects() == [:source(:pan(2)), :source(:plate(3))]
  for command in rounds.commands_to_repeat(round) {
    for other in others { _ = watched(worked, other) }
    worked = watched(worked, command)
  }
}

// She stacks a second load while the first is running, and leaves it there.
const two_loads: List<Errand> = [
  (:stove, :work),
  (:dirty_side, :work),
  (:stove, :work),
  (:washer, :work),
  (:dirty_side, :work),
  (:linen, :work),
  (:sink, :work),
  (:washer, :work),
  (:clean_side, :work),
  (:rack, :work),
  (:gel, :work),
]

test "the record has all that an onlooker sees, and nothing else" {
  watch_shift(each(careless, careful, two_loads), [:work, :wipe, :scrub, :wait])
}

test "the record agrees with an onlooker on any round" (detours: List<(u8, Errand)>) {
  watch_shift(with_detours(detours), [])
}

test "dishes that wait on the DIRTY side aren't washed with the load" {
  worked = rounds.work(two_loads)
  stop = worked.scenes.first_where(scene => scene.kitchen.washer is :finished) else panic("it ran")
  expect stop.kitchen.dishes_in(:at(:dirty_side)).map(dish => dish.thing) == [:pan(3), :pan(4)]
  expect worked.effects()[..stop.count].filter(effect => effect is :clean(_, :washer))
    == [:clean(:pan(1), :washer), :clean(:pan(2), :washer)]
}
