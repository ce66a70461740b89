// The entries in a shift's log.
import ./rules { Rules }
import ./sesame { Effect, specks }
import ./things { Handle, Thing, Tray }

pub type Event =
  | left_over(Thing)  // It held a sesame dish before the shift began.
  | made_with_sesame(Thing)
  | picked_up(Thing)
  | put_down(Thing)
  | rested(Thing, Thing)  // The first was set on the second.
  | pulled(Thing)
  | gripped_cloth
  | wiped(Thing)
  | washed(Thing)
  | used_gel
  | machine_washed(Thing)
  | changed_cloth
  | dished_up(Thing, Thing)  // Food went from the pan to the plate.
  | slid_over_pass(Thing)

// Whether the event is a contact between these two things.
spec fn brings_together(event: Event, a: Thing, b: Thing) -> Bool {
  match event {
    :picked_up(held) | :put_down(held) | :pulled(held) => a == :hands and b == held
    :rested(upper, lower) | :dished_up(upper, lower) => a == upper and b == lower
    :gripped_cloth => a == :hands and b == :cloth
    :wiped(surface) => a == :cloth and b == surface
    :slid_over_pass(plate) => a == plate and b == :counter(:pass)
    else => false
  }
}

pub fn Event.effect(self) -> Effect {
  // Each cleaner's rules apply only where that cleaner was used, and only to what it was used on.
  claim match result {
    :clean(thing, :soap) => self == :washed(thing)
    :clean(thing, :gel) => self == :used_gel and thing == :hands
    :clean(thing, :washer) => self == :machine_washed(thing)
    :fresh_cloth => self == :changed_cloth
    :source(thing) => self == :left_over(thing) or self == :made_with_sesame(thing)
    :touch(a, b) => brings_together(self, a, b)
  }

  match self {
    :left_over(thing) | :made_with_sesame(thing) => :source(thing)
    :picked_up(thing) | :put_down(thing) | :pulled(thing) => :touch(:hands, thing)
    :rested(a, b) | :dished_up(a, b) => :touch(a, b)
    :gripped_cloth => :touch(:hands, :cloth)
    :wiped(surface) => :touch(:cloth, surface)
    :washed(thing) => :clean(thing, :soap)
    :used_gel => :clean(:hands, :gel)
    :machine_washed(dish) => :clean(dish, :washer)
    :changed_cloth => :fresh_cloth
    :slid_over_pass(plate) => :touch(plate, :counter(:pass))
  }
}

// If the instructor says that gel does nothing, she's never led to believe that it helped.
pub proof fn useless_gel_changes_nothing(rules: Rules, effects: [Effect], at: Size, thing: Thing) {
  require at < effects.size and effects[at] == Event.used_gel.effect()
  require (rules.removals.get((:gel, :hands)) else 0) == 0

  claim specks(rules, effects, at + 1, thing) == specks(rules, effects, at, thing)
}

// A way to break a chain. A suggested one has the same events as one that the helper really does.
pub type Remedy = wash_hands | change_cloth | wash_tray(Tray) | scrub(Thing)

pub fn Remedy.events(self) -> List<Event> {
  match self {
    :wash_hands => [:washed(:hands)]
    :change_cloth => [:changed_cloth]
    :wash_tray(tray) => [:washed(:tray(tray)), :washed(:hands)]
    :scrub(surface) => [:washed(surface)]
  }
}

spec fn done_by(remedy: Remedy) -> [Effect] {
  match remedy {
    :wash_hands => [:clean(:hands, :soap)]
    :change_cloth => [:fresh_cloth]
    :wash_tray(tray) => [:clean(:tray(tray), :soap), :clean(:hands, :soap)]
    :scrub(surface) => [:clean(surface, :soap)]
  }
}

pub spec fn with_its_walk(remedy: Remedy, door: Handle?) -> [Effect] {
  handle = door else return done_by(remedy)
  [Effect.touch(:hands, :handle(handle))] + done_by(remedy) + [:touch(:hands, :handle(handle))]
}

// What a fix or a habit adds to a replay. If the remedy is behind a door, she pulls that on her way
// there and on her way back.
pub fn Remedy.effects(self, door: Handle?) -> List<Effect> {
  claim result == with_its_walk(self, door)

  done = @events().map(event => event.effect())
  handle = door else return done
  pull = Event.pulled(:handle(handle)).effect()
  [pull] + done + [pull]
}
