// What goes on around the helper: the cook works, the washer runs and plates come back.
import ./events { Event }
import ./kitchen { Cooking, Dish, Kitchen, max_mess }
import ./lesson { Recipe, Service }
import ./things { Thing }

const cooking_seconds = 20
const eating_seconds = 45

// The cook can't start a dish until each of these is met.
pub type Need = pan | plate | tidy_prep | tidy_pass

pub fn needs(kitchen: Kitchen) -> List<Need> {
  Need.all.filter(need => match need {
    :pan => not kitchen.has_dish_in(:at(:rack))
    :plate => not kitchen.has_dish_in(:at(:pass))
    :tidy_prep => kitchen.mess(:prep) >= max_mess
    :tidy_pass => kitchen.mess(:pass) >= max_mess
  })
}

spec fn is_in_washer(kitchen: Kitchen, thing: Thing) -> Bool {
  any dish in kitchen.dishes { dish.thing == thing and dish.place == :at(:washer) }
}

pub fn pass_second(edit kitchen: Kitchen, service: Service) -> List<Event> {
  claim kitchen.clock == old kitchen.clock + 1

  // Without the helper, nothing is cleaned but what's in the washer as it stops, and no sesame
  // arrives but for an order that's made with it.
  claim every event in result {
    match event {
      :machine_washed(thing) =>
        old kitchen.washer == :running(kitchen.clock) and is_in_washer(old kitchen, thing)
      :made_with_sesame(_) => service.order(old kitchen.served).recipe is :sesame
      :slid_over_pass(_) | :dished_up(_, _) => true
      else => false
    }
  }

  kitchen.clock += 1
  for edit dish in kitchen.dishes {
    if dish.place == :at_table(kitchen.clock) { dish.place = :at(:hatch) }
  }

  var happened = run_washer(edit kitchen)
  if kitchen.cooking is some(job) and job.ready_at == kitchen.clock {
    happened += serve(edit kitchen, job, service.order(kitchen.served).recipe)
  }

  has_order = kitchen.served < service.orders_by(kitchen.clock)
  if has_order and kitchen.cooking is none and needs(kitchen).is_empty() {
    start_cooking(edit kitchen)
  }

  happened
}

spec fn washes_for(dishes: [Dish]) -> [Event] {
  dishes.filter(dish => dish.place == :at(:washer)).map(dish => Event.machine_washed(dish.thing))
}

// The dishes look clean afterward, whatever the rules say is still on them.
fn run_washer(edit kitchen: Kitchen) -> List<Event> {
  // When it stops, it has washed each dish that's inside once, and no other.
  claim if old kitchen.washer == :running(kitchen.clock) {
    result == washes_for((old kitchen).dishes)
  } else {
    result.is_empty()
  }

  if kitchen.washer != :running(kitchen.clock) { return [] }
  kitchen.washer = :finished
  var happened = List<Event>()
  for edit dish in kitchen.dishes {
    if dish.place != :at(:washer) { continue }
    dish.is_dirty = false
    happened.push(:machine_washed(dish.thing))
  }

  happened
}

fn start_cooking(edit kitchen: Kitchen) {
  pan = kitchen.dishes.find_where(dish => dish.place == :at(:rack)) else panic("the cook has a pan")
  plate =
    kitchen.dishes.find_where(dish => dish.place == :at(:pass)) else panic("the cook has a plate")
  kitchen.dishes[pan].place = :with_cook
  kitchen.cooking = Cooking { pan, plate, ready_at: kitchen.clock + cooking_seconds }
}

// The dish leaves the kitchen with the last of these events.
fn serve(edit kitchen: Kitchen, job: Cooking, recipe: Recipe) -> List<Event> {
  pan = kitchen.dishes[job.pan].thing
  plate = kitchen.dishes[job.plate].thing
  kitchen.dishes[job.pan] = Dish { thing: pan, place: :at(:stove), is_dirty: true }
  kitchen.dishes[job.plate] = Dish {
    thing: plate,
    place: :at_table(kitchen.clock + eating_seconds),
    is_dirty: true,
  }

  kitchen.cooking = none
  kitchen.served += 1
  kitchen.prep_mess += 1
  kitchen.pass_mess += 1

  var happened: List<Event> = [:slid_over_pass(plate)]
  if recipe is :sesame {
    for thing in [:counter(:prep), pan, plate] { happened.push(:made_with_sesame(thing)) }
  }

  happened + [:dished_up(pan, plate)]
}
