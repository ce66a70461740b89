// How the helper gets from where she stands to the place for a remedy.
import ./events { Remedy }
import ./floor { Direction, Spot }
import ./things { Handle }

pub const remedies: List<Remedy> = [
  :wash_hands,
  :change_cloth,
  :wash_tray(:red),
  :wash_tray(:blue),
  :scrub(:counter(:prep)),
  :scrub(:counter(:pass)),
  :scrub(:handle(:storeroom)),
  :scrub(:handle(:dining_room)),
  :scrub(:handle(:washer)),
]

// She pulls the door on her way there, and again on her way back.
pub data Way { door: Handle? }

// The only door that she's sent through is the one to the linen. So this is none in a doorway, and
// in a side room unless the remedy is right there.
pub fn find(spot: Spot, remedy: Remedy) -> Way? {
  if rooms[remedy].has(spot) { return Way { door: none } }
  if remedy is :change_cloth and rooms[:wash_hands].has(spot) { return Way { door: :storeroom } }
  none
}

const rooms: Map<Remedy, Set<Spot>> = Map.of(remedies, remedy => (remedy, room_for(remedy)))

// The spots from which she can get there without opening a door.
fn room_for(remedy: Remedy) -> Set<Spot> {
  var found = floor.spots.filter(spot => spot.tile() is :open and is_place_for(spot, remedy))
  var done = 0
  while done < found.size {
    for direction in Direction.all {
      next = found[done].toward(direction)
      if next.tile() is :open { found.push_unique(next) }
    }

    done += 1
  }

  Set.of(found)
}

fn is_place_for(spot: Spot, remedy: Remedy) -> Bool {
  beside = spot.within_reach()
  match remedy {
    :wash_hands | :wash_tray(_) => beside == some(:station(:sink))
    :change_cloth => beside == some(:station(:linen))
    :scrub(surface) => beside?.surface() == some(surface)
  }
}
