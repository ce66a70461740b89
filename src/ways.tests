import ./chores
import ./helpers { way_until }
import ./kitchen { Kitchen }
import ./events { Event }

test "a way has just the door that she pulls when she walks it by the keys" {
  remedy = each(remedies)
  for spot in floor.spots {
    way = find(spot, remedy) else continue
    var kitchen = Kitchen { spot }, happened = List<Event>()
    for step in way_until(spot, end => is_place_for(end, remedy)) {
      happened += chores.perform(edit kitchen, chores.choose(kitchen, step))
    }

    for step in way_until(kitchen.spot, end => end == spot) {
      happened += chores.perform(edit kitchen, chores.choose(kitchen, step))
    }

    if way.door is some(door) {
      expect happened == [:pulled(:handle(door)), :pulled(:handle(door))]
    } else {
      expect happened.is_empty()
    }
  }
}

fn open_from(spot: Spot) -> List<Remedy> {
  remedies.filter(remedy => find(spot, remedy) is not none)
}

test "every remedy has a way from the main kitchen, and a side room has only its own" {
  expect open_from(floor.entrance) == remedies
  expect open_from(Spot { x: 14, y: 3 }) == [:change_cloth, :scrub(:handle(:storeroom))]
  expect open_from(Spot { x: 15, y: 9 }) == [:scrub(:handle(:dining_room))]
  expect open_from(Spot { x: 12, y: 4 }).is_empty()
}
