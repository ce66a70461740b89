// The moments in a shift when the helper could have made a fix. They don't depend on the sesame.
import ./chores
import ./events { Remedy }
import ./fixes { Fix }
import ./shift { Scene, Shift }
import ./things { Thing }
import ./ways

pub spec fn was_possible(worked: Shift, fix: Fix) -> Bool {
  any scene in worked.scenes {
    scene.count == fix.before
      and scene.kitchen.clock == fix.time
      and chores.is_free_for(scene.kitchen, fix.remedy)
      and ways.find(scene.kitchen.spot, fix.remedy) is some(way)
      and way.door == fix.door
      and (fix.remedy is not :scrub(:counter(counter))
        or ways.beats_the_cook(scene.kitchen, counter))
  }
}

// Each remedy that she could have gone off to do, between each two chores. A walk touches nothing,
// so only the last step from which she could have gone counts.
pub fn find_chances(worked: Shift) -> List<Fix> {
  claim every fix in result { was_possible(worked, fix) }

  var found = List<Fix>()
  for index, scene in worked.scenes {
    for remedy in ways.remedies {
      fix = chance(worked, scene, remedy) else continue
      can_wait = worked.scenes.get(index + 1) is some(next)
        and next.count == scene.count
        and chance(worked, next, remedy) is not none
      if not can_wait { found.push(fix) }
    }
  }

  found
}

fn chance(worked: Shift, scene: Scene, remedy: Remedy) -> Fix? {
  if not chores.allows(scene.kitchen, remedy) { return none }
  if remedy is :scrub(:counter(counter)) and not ways.beats_the_cook(scene.kitchen, counter) {
    return none
  }

  way = try ways.find(scene.kitchen.spot, remedy)

  // If she's about to go through that door anyway, her chance is on the other side.
  if way.door is some(door) and next_handled(worked, scene) == some(:handle(door)) { return none }
  Fix { remedy, before: scene.count, time: scene.kitchen.clock, door: way.door }
}

fn next_handled(worked: Shift, scene: Scene) -> Thing? {
  for entry in worked.log[scene.count..] {
    if entry.event.effect() is :touch(:hands, thing) { return thing }
  }

  none
}
