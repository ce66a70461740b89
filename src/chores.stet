// What the helper can do, how long it takes, and what it makes her touch.
import ./events { Event, Remedy }
import ./floor { Direction, Spot, Station }
import ./kitchen { Dish, Kitchen }
import ./things { Handle, Thing, Tray }

pub const hand_capacity = 2
pub const tray_capacity = 10
const washer_seconds = 30

// What a key asks for. Its meaning depends on where she stands and what she holds.
pub type Command = go(Direction) | work | wipe | scrub | wait

pub type Chore =
  | step(Spot)
  | open_door(Spot, Handle)
  | pick_up(Station)
  | put_down(Station)
  | take_tray(Tray)
  | return_tray(Tray)
  | start_washer
  | open_washer
  | use_gel
  | wipe(Thing)
  | remedy(Remedy)
  | wait

pub fn Chore.seconds(self) -> Size {
  match self {
    :step(_) | :take_tray(_) | :return_tray(_) => 1
    :open_door(_, _) | :start_washer | :open_washer | :use_gel => 2
    :pick_up(_) | :put_down(_) | :wipe(_) | :remedy(:change_cloth) => 3
    :wait => 5
    :remedy(:wash_hands | :wash_tray(_) | :scrub(_)) => 20
  }
}

pub table Refusal | message: Str {
  blocked         | ""
  nothing_here    | "Stand next to something first."
  just_walk       | "Walk into the door to open it."
  no_surface      | "Stand next to PREP, PASS, WASHER or a door to clean it."
  hands_full      | "Your hands are full."
  nothing_to_take | "There's nothing here to pick up."
  would_mix       | "Don't carry clean and dirty dishes together."
  wants_dirty     | "Dirty pans and plates go here."
  wants_pans      | "Clean pans go here."
  wants_plates    | "Clean plates go here."
  nothing_to_wash | "Put dishes on the DIRTY side first."
  still_running   | "The washer is still running."
}

pub spec fn carries_no_dish(kitchen: Kitchen) -> Bool {
  every dish in kitchen.dishes { dish.place is not :carried }
}

pub spec fn is_free_for(kitchen: Kitchen, remedy: Remedy) -> Bool {
  carries_no_dish(kitchen)
    and (remedy is not :wash_hands or kitchen.tray is none)
    and (remedy is not :wash_tray(tray) or kitchen.tray == some(tray))
}

// Whether what she's holding leaves her able to do this, once she's in the right place. An empty
// tray goes under her arm, or into the sink with her hands.
pub fn allows(kitchen: Kitchen, remedy: Remedy) -> Bool {
  claim result == is_free_for(kitchen, remedy)

  if kitchen.has_dish_in(:carried) { return false }
  match remedy {
    :wash_tray(tray) => kitchen.tray == some(tray)
    :wash_hands => kitchen.tray is none
    :change_cloth | :scrub(_) => true
  }
}

// Fails with a Refusal if the command can't be done here and now.
pub fn choose(kitchen: Kitchen, command: Command) -> Chore {
  // She cleans only what she asks to, in the place for it, and with her hands free.
  spec beside = kitchen.spot.within_reach()
  claim if succeeds {
    match result {
      :remedy(:wash_hands | :wash_tray(_)) => command is :work and beside == some(:station(:sink))
      :remedy(:change_cloth) => command is :work and beside == some(:station(:linen))
      :remedy(:scrub(surface)) => command is :scrub and beside?.surface() == some(surface)
      :use_gel => command is :work and beside == some(:station(:gel)) and carries_no_dish(kitchen)
      :wipe(surface) => beside?.surface() == some(surface) and carries_no_dish(kitchen)
      else => true
    }
  }

  claim if succeeds and result is :remedy(remedy) { is_free_for(kitchen, remedy) }

  // And there, she's never refused.
  claim if carries_no_dish(kitchen) {
    if command is :work and beside is some(:station(:sink | :linen))
        or command is :scrub and beside?.surface() is not none {
      succeeds and result is :remedy(_)
    }
  }

  match command {
    :go(direction) => {
      next = kitchen.spot.toward(direction)
      match next.tile() {
        :open => :step(next)
        :door(handle) => :open_door(next, handle)
        :wall | :station(_) => fail Refusal.blocked
      }
    }
    :work => match kitchen.spot.within_reach() {
      some(:station(station)) => choose_at(kitchen, station)
      some(:door(_)) => fail Refusal.just_walk
      else => fail Refusal.nothing_here
    }
    :wipe => choose_wipe(kitchen)
    :scrub => choose_remedy(kitchen, :scrub(surface_beside(kitchen.spot)))
    :wait => :wait
  }
}

fn surface_beside(spot: Spot) -> Thing {
  spot.within_reach()?.surface() else fail Refusal.no_surface
}

fn choose_at(kitchen: Kitchen, station: Station) -> Chore {
  match station {
    :stove | :hatch | :clean_side => choose_pick_up(kitchen, station)
    :dirty_side => choose_put_down(kitchen, station, :wants_dirty)
    :rack => choose_put_down(kitchen, station, :wants_pans)
    :pass => choose_put_down(kitchen, station, :wants_plates)
    :prep => choose_wipe(kitchen)
    :red_stand => choose_tray(kitchen, :red)
    :blue_stand => choose_tray(kitchen, :blue)
    :linen => choose_remedy(kitchen, :change_cloth)
    :sink => choose_remedy(
      kitchen,
      if kitchen.tray is some(tray) { :wash_tray(tray) } else { :wash_hands },
    )
    :gel => if kitchen.has_dish_in(:carried) { fail Refusal.hands_full } else { :use_gel }
    :washer => match kitchen.washer {
      :empty if kitchen.has_dish_in(:at(:dirty_side)) => :start_washer
      :empty => fail Refusal.nothing_to_wash
      :running(_) => fail Refusal.still_running
      :finished => :open_washer
    }
  }
}

fn choose_wipe(kitchen: Kitchen) -> Chore {
  surface = surface_beside(kitchen.spot)
  if kitchen.has_dish_in(:carried) { fail Refusal.hands_full }
  :wipe(surface)
}

fn choose_remedy(kitchen: Kitchen, remedy: Remedy) -> Chore {
  if not allows(kitchen, remedy) { fail Refusal.hands_full }
  :remedy(remedy)
}

fn choose_tray(kitchen: Kitchen, tray: Tray) -> Chore {
  if kitchen.has_free_hands() { return :take_tray(tray) }
  if kitchen.tray != some(tray) or kitchen.has_dish_in(:carried) { fail Refusal.hands_full }
  :return_tray(tray)
}

pub fn has_room(kitchen: Kitchen) -> Bool {
  kitchen.dishes_in(:carried).size
    < if kitchen.tray is none { hand_capacity } else { tray_capacity }
}

fn choose_pick_up(kitchen: Kitchen, station: Station) -> Chore {
  next =
    kitchen.dishes.first_where(dish => dish.place == :at(station)) else fail Refusal.nothing_to_take
  if kitchen.dishes_in(:carried).any(dish => dish.is_dirty != next.is_dirty) {
    fail Refusal.would_mix
  }

  if not has_room(kitchen) { fail Refusal.hands_full }
  :pick_up(station)
}

pub fn destination(dish: Dish) -> Station {
  if dish.is_dirty { :dirty_side } else if dish.thing is :pan(_) { :rack } else { :pass }
}

fn choose_put_down(kitchen: Kitchen, station: Station, otherwise: Refusal) -> Chore {
  if not kitchen.dishes_in(:carried).any(dish => destination(dish) == station) { fail otherwise }
  :put_down(station)
}

spec fn is_each_move_logged(before: [Dish], after: [Dish], happened: [Event]) -> Bool {
  after.size == before.size and every i, dish in before {
    after[i].thing == dish.thing and match (dish.place is :carried, after[i].place is :carried) {
      (false, true) => happened.has(:picked_up(dish.thing))
      (true, false) => happened.has(:put_down(dish.thing))
      else => true
    }
  }
}

// Does a chore that `choose` returned. The caller lets its time pass.
pub fn perform(edit kitchen: Kitchen, chore: Chore) -> List<Event> {
  claim kitchen.clock == old kitchen.clock

  // Gel and the remedies clean just what they say. Every other chore only touches things.
  claim match chore {
    :use_gel => result == [:used_gel]
    :remedy(remedy) => result == remedy.events()
    else => every event in result {
      event is :picked_up(_)
        | :put_down(_)
        | :rested(_, _)
        | :pulled(_)
        | :gripped_cloth
        | :wiped(_)
    }
  }

  // No dish comes into her hands, or leaves them, without being touched.
  claim is_each_move_logged((old kitchen).dishes, kitchen.dishes, result)

  match chore {
    :step(spot) => {
      kitchen.spot = spot
      []
    }
    :open_door(spot, handle) => {
      kitchen.spot = spot
      [:pulled(:handle(handle))]
    }
    :pick_up(station) => pick_up(edit kitchen, station)
    :put_down(station) => put_down(edit kitchen, station)
    :take_tray(tray) => {
      kitchen.tray = tray
      [:picked_up(:tray(tray))]
    }
    :return_tray(tray) => {
      kitchen.tray = none
      [:put_down(:tray(tray))]
    }
    :start_washer => {
      slide(edit kitchen, :dirty_side, :washer)
      kitchen.washer = :running(kitchen.clock + washer_seconds)
      [:pulled(:handle(:washer))]
    }
    :open_washer => {
      slide(edit kitchen, :washer, :clean_side)
      kitchen.washer = :empty
      [:pulled(:handle(:washer))]
    }
    :use_gel => [:used_gel]
    :wipe(surface) => {
      if surface is :counter(counter) { kitchen.mess(counter) = 0 }
      [:gripped_cloth, :wiped(surface), :gripped_cloth]
    }
    :remedy(remedy) => {
      if remedy is :scrub(:counter(counter)) { kitchen.mess(counter) = 0 }
      remedy.events()
    }
    :wait => []
  }
}

// The washer moves its dishes along without anyone touching them.
fn slide(edit kitchen: Kitchen, from: Station, to: Station) {
  for edit dish in kitchen.dishes {
    if dish.place == :at(from) { dish.place = :at(to) }
  }
}

fn pick_up(edit kitchen: Kitchen, station: Station) -> List<Event> {
  var happened = List<Event>()
  while has_room(kitchen) {
    edit next = kitchen.dishes.first_where(dish => dish.place == :at(station)) else break
    next.place = :carried
    happened.push(:picked_up(next.thing))
    if kitchen.tray is some(tray) { happened.push(:rested(next.thing, :tray(tray))) }
  }

  happened
}

fn put_down(edit kitchen: Kitchen, station: Station) -> List<Event> {
  var happened = List<Event>()
  for edit dish in kitchen.dishes {
    if dish.place != :carried or destination(dish) != station { continue }
    dish.place = :at(station)
    happened.push(:put_down(dish.thing))
    if station.surface is some(surface) { happened.push(:rested(dish.thing, surface)) }
  }

  happened
}
