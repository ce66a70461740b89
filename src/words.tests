// The screens' tests take these words as given, so each is written out here.

test name {
  :hands                => "your hands"
  :cloth                => "your cloth"
  :tray(:red)           => "the red tray"
  :pan(2)               => "pan 2"
  :plate(3)             => "plate 3"
  :counter(:prep)       => "the prep counter"
  :handle(:storeroom)   => "the storeroom door"
  :handle(:dining_room) => "the dining room door"
  :handle(:washer)      => "the washer handle"
}

test "no two things have the same name" (a: Thing, b: Thing) {
  expect (name(a) == name(b)) == (a == b)
}

test remedy {
  :wash_hands             => "wash your hands"
  :change_cloth           => "change your cloth"
  :wash_tray(:blue)       => "wash hands and blue tray"
  :scrub(:counter(:pass)) => "scrub the pass counter"
}

test "gel and wiping don't sound like washing" {
  expect chore(:use_gel) == "rub in some hand gel"
  expect chore(:wipe(:counter(:pass))) == "wipe the pass counter"
  expect chore(:remedy(:wash_hands)) == "wash your hands"
}

test event {
  :left_over(:pan(2))            => "The last shift left pan 2 dirty from a sesame dish."
  :made_with_sesame(:pan(1))     => "The cook made a sesame dish, using pan 1."
  :picked_up(:pan(1))            => "You picked up pan 1."
  :put_down(:pan(1))             => "You put down pan 1."
  :rested(:pan(1), :tray(:red))  => "You set pan 1 on the red tray."
  :pulled(:handle(:washer))      => "You pulled the washer handle."
  :gripped_cloth                 => "You handled your cloth."
  :wiped(:counter(:prep))        => "You wiped the prep counter."
  :washed(:hands)                => "You washed your hands with soap."
  :used_gel                      => "You rubbed in some hand gel."
  :machine_washed(:plate(1))     => "The washer washed plate 1."
  :changed_cloth                 => "You took a fresh cloth."
  :dished_up(:pan(1), :plate(2)) => "The cook tipped the food from pan 1 onto plate 2."
  :slid_over_pass(:plate(2))     => "The cook slid plate 2 across the pass counter."
}
