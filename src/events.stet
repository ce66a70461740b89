// The entries in a shift's log.
import ./sesame { Effect }
import ./things { Thing, Tray }

pub type Event =
  | left_over(Thing)  // It held a sesame dish before the shift began.
  | made_with_sesame(Thing)
  | picked_up(Thing)
  | put_down(Thing)
  | rested(Thing, Thing)  // The first was set on the second.
  | pulled(Thing)
  | gripped_cloth
  | wiped(Thing)
  | washed(Thing)
  | used_gel
  | machine_washed(Thing)
  | changed_cloth
  | dished_up(Thing, Thing)  // Food went from the pan to the plate.
  | slid_over_pass(Thing)

pub fn Event.effect(self) -> Effect {
  match self {
    :left_over(thing) | :made_with_sesame(thing) => :source(thing)
    :picked_up(thing) | :put_down(thing) | :pulled(thing) => :touch(:hands, thing)
    :rested(a, b) | :dished_up(a, b) => :touch(a, b)
    :gripped_cloth => :touch(:hands, :cloth)
    :wiped(surface) => :touch(:cloth, surface)
    :washed(thing) => :clean(thing, :soap)
    :used_gel => :clean(:hands, :gel)
    :machine_washed(dish) => :clean(dish, :washer)
    :changed_cloth => :fresh_cloth
    :slid_over_pass(plate) => :touch(plate, :counter(:pass))
  }
}

// A way to break a chain. A suggested one has the same events as one that the helper really does.
pub type Remedy = wash_hands | change_cloth | wash_tray(Tray) | scrub(Thing)

pub fn Remedy.events(self) -> List<Event> {
  match self {
    :wash_hands => [:washed(:hands)]
    :change_cloth => [:changed_cloth]
    :wash_tray(tray) => [:washed(:tray(tray)), :washed(:hands)]
    :scrub(surface) => [:washed(surface)]
  }
}
