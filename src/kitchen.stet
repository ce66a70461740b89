// The kitchen at one moment, as the helper sees it. It holds nothing about where the sesame is.
import ./floor { Spot, Station }
import ./things { Counter, Thing, Tray }

// A plate at a table comes back at the time that it holds.
pub type Place = at(Station) | carried | with_cook | at_table(Size)
pub data Dish { thing: Thing, place: Place, is_dirty: Bool }

// A running washer stops at the time that it holds.
pub type Washer = empty | running(Size) | finished

// `pan` and `plate` are positions in the list of dishes.
pub data Cooking { pan: Size, plate: Size, ready_at: Size }

pub data Kitchen {
  clock: Size = 0,  // Seconds since the shift began.
  spot: Spot = floor.entrance,
  tray: Tray? = none,
  dishes: List<Dish> = opening_dishes,
  washer: Washer = :empty,
  cooking: Cooking? = none,
  served: Size = 0,  // Orders go out in sequence, so this is also the number of the next one.
  // How many dishes each counter has seen since it was wiped.
  prep_mess: Size = 1,
  pass_mess: Size = 1,
}

// Dishes are picked up in this order, so pans and plates alternate.
const opening_dishes: List<Dish> = [
  Dish { thing: :pan(1), place: :at(:stove), is_dirty: true },
  Dish { thing: :plate(1), place: :at(:hatch), is_dirty: true },
  Dish { thing: :pan(2), place: :at(:stove), is_dirty: true },
  Dish { thing: :plate(2), place: :at(:hatch), is_dirty: true },
  Dish { thing: :pan(3), place: :at(:stove), is_dirty: true },
  Dish { thing: :plate(3), place: :at(:hatch), is_dirty: true },
  Dish { thing: :pan(4), place: :at(:stove), is_dirty: true },
  Dish { thing: :plate(4), place: :at(:hatch), is_dirty: true },
  Dish { thing: :pan(5), place: :at(:rack), is_dirty: false },
  Dish { thing: :plate(5), place: :at(:pass), is_dirty: false },
  Dish { thing: :pan(6), place: :at(:rack), is_dirty: false },
  Dish { thing: :plate(6), place: :at(:pass), is_dirty: false },
  Dish { thing: :plate(7), place: :at(:pass), is_dirty: false },
]

// These held sesame dishes before the shift began.
pub const left_overs: List<Thing> = [:pan(2), :plate(3)]

// At this much mess, the cook stops until the counter is wiped.
pub const max_mess = 4

pub fn Kitchen.dishes_in(self, place: Place) -> List<Dish> {
  @dishes.filter(dish => dish.place == place)
}

pub fn Kitchen.has_dish_in(self, place: Place) -> Bool { @dishes.any(dish => dish.place == place) }

pub fn Kitchen.has_free_hands(self) -> Bool { @tray is none and not @has_dish_in(:carried) }

pub fn Kitchen.is_on_helper(self, thing: Thing) -> Bool {
  match thing {
    :hands | :cloth => true
    :tray(tray) => @tray == some(tray)
    :pan(_) | :plate(_) => @dishes.any(dish => dish.thing == thing and dish.place is :carried)
    :counter(_) | :handle(_) => false
  }
}

pub fn Kitchen.mess(self, counter: Counter) -> edit Size {
  match counter {
    :prep => @prep_mess
    :pass => @pass_mess
  }
}
