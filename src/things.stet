// Everything in the kitchen that sesame can cling to.

pub type Tray = red | blue
pub type Counter = prep | pass
pub type Handle = storeroom | dining_room | washer

const max_dishes = 7  // of one kind
pub type DishNumber = Int where 1 <= it <= max_dishes

pub type Thing =
  | hands
  | cloth
  | tray(Tray)
  | pan(DishNumber)
  | plate(DishNumber)
  | counter(Counter)
  | handle(Handle)

// Each thing has a position of its own, for arrays. Each kind's positions follow the last kind's.
const hands_slot = 0
const cloth_slot = hands_slot + 1
const first_tray = cloth_slot + 1
const first_counter = first_tray + Tray.all.size
const first_handle = first_counter + Counter.all.size
const first_pan = first_handle + Handle.all.size
const first_plate = first_pan + max_dishes
pub const slot_count = first_plate + max_dishes
pub type Slot = Int where 0 <= it < slot_count

pub fn Thing.slot(self) -> Slot {
  match self {
    :hands => hands_slot
    :cloth => cloth_slot
    :tray(tray) => first_tray + Int(tray)
    :counter(counter) => first_counter + Int(counter)
    :handle(handle) => first_handle + Int(handle)
    :pan(number) => first_pan + number - 1
    :plate(number) => first_plate + number - 1
  }
}

claim every a: Thing {
  every b: Thing { (a.slot() == b.slot()) == (a == b) }
}

// The rules speak of kinds, so that one line covers every plate.
pub type Kind = hands | cloth | tray | pan | plate | counter | handle

pub fn Thing.kind(self) -> Kind {
  claim match result {
    :hands => self is :hands
    :cloth => self is :cloth
    :tray => self is :tray(_)
    :pan => self is :pan(_)
    :plate => self is :plate(_)
    :counter => self is :counter(_)
    :handle => self is :handle(_)
  }

  match self {
    :hands => :hands
    :cloth => :cloth
    :tray(_) => :tray
    :pan(_) => :pan
    :plate(_) => :plate
    :counter(_) => :counter
    :handle(_) => :handle
  }
}
