// Puts the helper beside a station, and has her do something there.
fn at(edit kitchen: Kitchen, station: Station, command: Command = :work) -> List<Event> {
  kitchen.spot = floor.spots.first_where(
    spot => spot.tile() is :open and spot.within_reach() == some(:station(station))
  ) else panic("no way to it")
  perform(edit kitchen, choose(kitchen, command))
}

test "walls block, and a door can't be passed without touching its handle" {
  var kitchen = Kitchen { spot: Spot { x: 11, y: 4 } }
  expect perform(edit kitchen, choose(kitchen, :go(:right))) == [:pulled(:handle(:storeroom))]
  expect choose(kitchen, :go(:up)) fails :blocked
  expect perform(edit kitchen, choose(kitchen, :go(:right))).is_empty() and kitchen.spot.x == 13
}

test "bare hands carry two dishes" {
  var kitchen = Kitchen {}
  expect at(edit kitchen, :stove) == [:picked_up(:pan(1)), :picked_up(:pan(2))]
  expect at(
    edit kitchen,
    each(Station.stove, :sink, :gel, :linen, :prep, :red_stand),
  ) fails :hands_full
  expect at(edit kitchen, :rack) fails :wants_pans
  expect at(edit kitchen, :dirty_side) == [:put_down(:pan(1)), :put_down(:pan(2))]
  expect kitchen.has_free_hands()
}

test "a tray carries more, and touches all of it" {
  var kitchen = Kitchen {}
  expect at(edit kitchen, :red_stand) == [:picked_up(:tray(:red))]
  expect at(edit kitchen, :stove).count(event => event is :rested(_, :tray(:red))) == 4
  expect at(edit kitchen, each(Station.red_stand, :sink)) fails :hands_full
  _ = at(edit kitchen, :dirty_side)
  expect at(edit kitchen, :sink) == [:washed(:tray(:red)), :washed(:hands)]
  expect at(edit kitchen, :blue_stand) fails :hands_full
  expect at(edit kitchen, :red_stand) == [:put_down(:tray(:red))]
}

test "clean dishes stay apart from dirty ones, and each goes to its own place" {
  var kitchen = Kitchen {}
  for i in 0..2 {
    kitchen.dishes[i] = Dish { ..kitchen.dishes[i], place: :at(:clean_side), is_dirty: false }
  }

  _ = at(edit kitchen, :clean_side)
  expect at(edit kitchen, :stove) fails :would_mix
  expect at(edit kitchen, :pass) == [:put_down(:plate(1)), :rested(:plate(1), :counter(:pass))]
  expect at(edit kitchen, :rack) == [:put_down(:pan(1))]
}

test "the washer starts only with a load, and can't be opened early" {
  var kitchen = Kitchen {}
  expect at(edit kitchen, :washer) fails :nothing_to_wash
  _ = at(edit kitchen, :hatch)
  _ = at(edit kitchen, :dirty_side)
  expect at(edit kitchen, :washer) == [:pulled(:handle(:washer))]
  expect kitchen.dishes_in(:at(:washer)).size == 2
  expect at(edit kitchen, :washer) fails :still_running
}

test "wiping and scrubbing both clear the mess, but only scrubbing is cleaning" {
  var kitchen = Kitchen {}
  expect at(edit kitchen, :prep, :wipe).all(event => event.effect() is :touch(_, _))
  expect kitchen.mess(:prep) == 0 and kitchen.mess(:pass) > 0
  expect at(edit kitchen, :pass, :scrub) == [:washed(:counter(:pass))] and kitchen.mess(:pass) == 0
  expect at(edit kitchen, :stove, :wipe) fails :no_surface
}
