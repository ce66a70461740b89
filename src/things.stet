// Everything in the kitchen that sesame can cling to.

pub type Tray = red | blue
pub type Counter = prep | pass
pub type Handle = storeroom | dining_room | washer

const max_dishes = 7  // of one kind
pub type DishNumber = Int where 1 <= it <= max_dishes

pub type Thing =
  | hands
  | cloth
  | tray(Tray)
  | pan(DishNumber)
  | plate(DishNumber)
  | counter(Counter)
  | handle(Handle)

// Each thing has a position of its own, for arrays.
pub const slot_count = 9 + 2 * max_dishes
pub type Slot = Int where 0 <= it < slot_count

pub fn Thing.slot(self) -> Slot {
  match self {
    :hands => 0
    :cloth => 1
    :tray(tray) => 2 + Int(tray)
    :counter(counter) => 4 + Int(counter)
    :handle(handle) => 6 + Int(handle)
    :pan(number) => 8 + number
    :plate(number) => 8 + max_dishes + number
  }
}

claim every a: Thing {
  every b: Thing { (a.slot() == b.slot()) == (a == b) }
}

// The rules speak of kinds, so that one line covers every plate.
pub type Kind = hands | cloth | tray | pan | plate | counter | handle

pub fn Thing.kind(self) -> Kind {
  claim match result {
    :hands => self is :hands
    :cloth => self is :cloth
    :tray => self is :tray(_)
    :pan => self is :pan(_)
    :plate => self is :plate(_)
    :counter => self is :counter(_)
    :handle => self is :handle(_)
  }

  match self {
    :hands => :hands
    :cloth => :cloth
    :tray(_) => :tray
    :pan(_) => :pan
    :plate(_) => :plate
    :counter(_) => :counter
    :handle(_) => :handle
  }
}
