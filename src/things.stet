// Everything in the kitchen that sesame can cling to.

pub type Tray = red | blue
pub type Counter = prep | pass
pub type Handle = storeroom | dining_room | washer

pub type Thing =
  | hands
  | cloth
  | tray(Tray)
  | pan(Int)
  | plate(Int)
  | counter(Counter)
  | handle(Handle)

// The rules speak of kinds, so that one line covers every plate.
pub type Kind = hands | cloth | tray | pan | plate | counter | handle

pub fn Thing.kind(self) -> Kind {
  match self {
    :hands => :hands
    :cloth => :cloth
    :tray(_) => :tray
    :pan(_) => :pan
    :plate(_) => :plate
    :counter(_) => :counter
    :handle(_) => :handle
  }
}
