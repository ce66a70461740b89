// How the kitchen's things and doings are put into words.
import ./chores { Chore }
import ./events { Event, Remedy }
import ./habits { Habit }
import ./things { Thing }

const opening_hour = 11

// The time of day, that many seconds into the shift.
pub fn clock(time: Size) -> Text {
  "{opening_hour + time / 3600}:{(time / 60 % 60).zero_pad(2)}:{(time % 60).zero_pad(2)}"
}

pub fn span(seconds: Size) -> Text { "{seconds / 60}:{(seconds % 60).zero_pad(2)}" }

expect clock(3725) == "12:02:05" and span(3725) == "62:05"

pub fn specks(amount: Size) -> Text {
  "{amount.with_commas()} {if amount == 1 { "speck" } else { "specks" }}"
}

pub fn label(thing: Thing) -> Text {
  match thing {
    :hands => "your hands"
    :cloth => "your cloth"
    :tray(tray) => "{tray.name} tray"
    :pan(number) => "pan {number}"
    :plate(number) => "plate {number}"
    :counter(counter) => "{counter.name} counter"
    :handle(:storeroom) => "storeroom door"
    :handle(:dining_room) => "dining room door"
    :handle(:washer) => "washer handle"
  }
}

// The label as it's used in a sentence.
pub fn name(thing: Thing) -> Text {
  if thing is :tray(_) | :counter(_) | :handle(_) { "the {label(thing)}" } else { label(thing) }
}

pub fn habit_list(habits: [Habit]) -> Text {
  numbers = habits.map(habit => "{habit.number}")
  last = numbers.last() else return "no habits"
  if numbers.size == 1 { return "habit {last}" }
  "habits {numbers[..numbers.size - 1].join(", ")} and {last}"
}

expect habit_list([:scrub_pass]) == "habit 4" and habit_list(Habit.all) == "habits 1, 2, 3 and 4"

pub fn remedy(what: Remedy) -> Text {
  match what {
    :wash_hands => "wash your hands"
    :change_cloth => "change your cloth"
    :wash_tray(tray) => "wash hands and {tray.name} tray"
    :scrub(surface) => "scrub {name(surface)}"
  }
}

pub fn chore(what: Chore) -> Text {
  match what {
    :step(_) => "walk"
    :open_door(_, handle) => "open {name(:handle(handle))}"
    :pick_up(:stove) => "pick up dirty pans"
    :pick_up(:hatch) => "pick up dirty plates"
    :pick_up(_) => "pick up clean dishes"
    :put_down(:rack) => "put the pans away"
    :put_down(:pass) => "set out the plates"
    :put_down(_) => "stack the dishes by the washer"
    :take_tray(tray) => "take {name(:tray(tray))}"
    :return_tray(tray) => "put back {name(:tray(tray))}"
    :start_washer => "start the washer"
    :open_washer => "open the washer"
    :use_gel => "rub in some hand gel"
    :wipe(surface) => "wipe {name(surface)}"
    :remedy(done) => remedy(done)
    :wait => "wait"
  }
}

// Who did it, and what they did.
fn clause(what: Event) -> (Text, Text) {
  match what {
    :left_over(thing) => ("The last shift", "left {name(thing)} dirty from a sesame dish")
    :made_with_sesame(thing) => ("The cook", "made a sesame dish, using {name(thing)}")
    :picked_up(thing) => (you, "picked up {name(thing)}")
    :put_down(thing) => (you, "put down {name(thing)}")
    :rested(dish, surface) => (you, "set {name(dish)} on {name(surface)}")
    :pulled(handle) => (you, "pulled {name(handle)}")
    :gripped_cloth => (you, "handled your cloth")
    :wiped(surface) => (you, "wiped {name(surface)}")
    :washed(thing) => (you, "washed {name(thing)} with soap")
    :used_gel => (you, "rubbed in some hand gel")
    :machine_washed(dish) => ("The washer", "washed {name(dish)}")
    :changed_cloth => (you, "took a fresh cloth")
    :dished_up(pan, plate) => ("The cook", "tipped the food from {name(pan)} onto {name(plate)}")
    :slid_over_pass(plate) => ("The cook", "slid {name(plate)} across the pass counter")
  }
}

const you: Text = "You"

pub fn event(what: Event) -> Text {
  (who, did) = clause(what)
  "{who} {did}."
}

// This is none if someone else did it.
pub fn your_deed(what: Event) -> Text? {
  (who, did) = clause(what)
  if who == you { did } else { none }
}
