// How the helper gets from where she stands to the place for a remedy.
import ./events { Remedy }
import ./floor { Direction, Spot }
import ./kitchen { Kitchen }
import ./things { Counter, Handle }

pub const remedies: List<Remedy> = [
  :wash_hands,
  :change_cloth,
  :wash_tray(:red),
  :wash_tray(:blue),
  :scrub(:counter(:prep)),
  :scrub(:counter(:pass)),
  :scrub(:handle(:storeroom)),
  :scrub(:handle(:dining_room)),
  :scrub(:handle(:washer)),
]

// If there's a door, she pulls it on her way there, and again on her way back.
pub data Way { door: Handle? }

// The only door that she's sent through is the one to the linen. So this is none in a doorway, and
// in a side room unless the remedy is right there.
pub fn find(spot: Spot, remedy: Remedy) -> Way? {
  if steps[remedy].has(spot) { return Way { door: none } }

  // The main kitchen is the room that has the sink.
  if remedy is :change_cloth and steps[:wash_hands].has(spot) { return Way { door: :storeroom } }
  none
}

// Whether she'd get to this counter before the dish that's cooking goes out. A step takes a second,
// and a dish that isn't started yet takes longer than any walk across the kitchen.
pub fn beats_the_cook(kitchen: Kitchen, counter: Counter) -> Bool {
  walk = steps[:scrub(:counter(counter))].get(kitchen.spot) else return false
  job = kitchen.cooking else return true
  kitchen.clock + walk < job.ready_at
}

const steps: Map<Remedy, Map<Spot, Size>> = Map.of(remedies, remedy => (remedy, steps_to(remedy)))

// The fewest steps from each spot where she can get there without opening a door.
fn steps_to(remedy: Remedy) -> Map<Spot, Size> {
  var found = Map<Spot, Size>(), queue = Deque<(Spot, Size)>()
  for spot in floor.spots {
    if is_place_for(spot, remedy) { queue.push_back((spot, 0)) }
  }

  while queue.pop_front() is some((spot, count)) {
    if spot.tile() is not :open or found.has(spot) { continue }
    found[spot] = count
    for direction in Direction.all { queue.push_back((spot.toward(direction), count + 1)) }
  }

  found
}

fn is_place_for(spot: Spot, remedy: Remedy) -> Bool {
  beside = spot.within_reach()
  match remedy {
    :wash_hands | :wash_tray(_) => beside == some(:station(:sink))
    :change_cloth => beside == some(:station(:linen))
    :scrub(surface) => beside?.surface() == some(surface)
  }
}
