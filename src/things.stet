// Everything in the kitchen that sesame can cling to.

pub type Tray = red | blue
pub type Counter = prep | pass
pub type Handle = storeroom | dining_room | washer

pub type Thing =
  | hands
  | cloth
  | tray(Tray)
  | pan(Int)
  | plate(Int)
  | counter(Counter)
  | handle(Handle)

// The rules speak of kinds, so that one line covers every plate.
pub type Kind = hands | cloth | tray | pan | plate | counter | handle

pub fn Thing.kind(self) -> Kind {
  claim match result {
    :hands => self is :hands
    :cloth => self is :cloth
    :tray => self is :tray(_)
    :pan => self is :pan(_)
    :plate => self is :plate(_)
    :counter => self is :counter(_)
    :handle => self is :handle(_)
  }

  match self {
    :hands => :hands
    :cloth => :cloth
    :tray(_) => :tray
    :pan(_) => :pan
    :plate(_) => :plate
    :counter(_) => :counter
    :handle(_) => :handle
  }
}
