import ./chores
import ./events { Event }
import ./kitchen { Cooking }
import ./testing/rounds { way_until }

test "a way has just the door that she pulls when she walks it by the keys" {
  remedy = each(remedies)
  for spot in floor.spots {
    way = find(spot, remedy) else continue
    var kitchen = Kitchen { spot }, happened = List<Event>()
    for step in way_until(spot, end => is_place_for(end, remedy)) {
      happened += chores.perform(edit kitchen, chores.choose(kitchen, step))
    }

    for step in way_until(kitchen.spot, end => end == spot) {
      happened += chores.perform(edit kitchen, chores.choose(kitchen, step))
    }

    if way.door is some(door) {
      expect happened == [:pulled(:handle(door)), :pulled(:handle(door))]
    } else {
      expect happened.is_empty()
    }
  }
}

test "she beats the cook just when walking there by the keys does" {
  counter = each(Counter.all)
  for spot in floor.spots.filter(start => find(start, :wash_hands) is not none) {
    seconds = way_until(spot, end => is_place_for(end, :scrub(:counter(counter)))).size
    for ready_at in 1..20 {
      kitchen = Kitchen { spot, cooking: Cooking { pan: 0, plate: 1, ready_at } }
      expect beats_the_cook(kitchen, counter) == (seconds < ready_at)
    }

    // The cook takes 20 seconds over a dish.
    expect seconds < 20 and beats_the_cook(Kitchen { spot }, counter)
  }
}

fn open_from(spot: Spot) -> List<Remedy> {
  remedies.filter(remedy => find(spot, remedy) is not none)
}

test "every remedy has a way from the main kitchen, and a side room has only its own" {
  expect open_from(floor.entrance) == remedies
  expect open_from(Spot { x: 14, y: 3 }) == [:change_cloth, :scrub(:handle(:storeroom))]
  expect open_from(Spot { x: 15, y: 9 }) == [:scrub(:handle(:dining_room))]
  expect open_from(Spot { x: 12, y: 4 }).is_empty()
}
