// Rounds of errands, which a helper with fixed habits repeats for a whole shift.
import ../chores { Command }
import ../floor { Direction, Spot, Station }
import ../lesson { Service }
import ../shift { Shift }

pub type Errand = (Station, Command)

// One tray and one cloth for everything, and gel in place of soap.
pub const careless: List<Errand> = [
  (:red_stand, :work),
  (:stove, :work),
  (:hatch, :work),
  (:dirty_side, :work),
  (:washer, :work),
  (:red_stand, :work),
  (:prep, :wipe),
  (:pass, :wipe),
  (:gel, :work),
  (:red_stand, :work),
  (:washer, :work),
  (:clean_side, :work),
  (:pass, :work),
  (:rack, :work),
  (:red_stand, :work),
]

// Good habits, except that she starts the washer before she washes her hands.
pub const nearly_careful: List<Errand> = [
  (:red_stand, :work),
  (:stove, :work),
  (:hatch, :work),
  (:dirty_side, :work),
  (:washer, :work),
  (:red_stand, :work),
  (:prep, :wipe),
  (:pass, :scrub),
  (:sink, :work),
  (:blue_stand, :work),
  (:washer, :work),
  (:clean_side, :work),
  (:pass, :work),
  (:rack, :work),
  (:blue_stand, :work),
]

pub const careful: List<Errand> = [
  (:prep, :wipe),
  (:red_stand, :work),
  (:stove, :work),
  (:hatch, :work),
  (:dirty_side, :work),
  (:red_stand, :work),
  (:sink, :work),
  (:washer, :work),
  (:pass, :scrub),
  (:blue_stand, :work),
  (:washer, :work),
  (:clean_side, :work),
  (:pass, :work),
  (:rack, :work),
  (:blue_stand, :work),
]

// The shortest walk to a spot beside the station.
pub fn way_to(start: Spot, station: Station) -> List<Command> {
  way_until(start, spot => spot.within_reach() == some(:station(station)))
}

pub fn way_until(start: Spot, is_there: fn(Spot) -> Bool) -> List<Command> {
  var queue = Deque<(Spot, List<Command>)>(), seen = Set.of([start])
  queue.push_back((start, []))
  while queue.pop_front() is some((spot, way)) {
    if is_there(spot) { return way }
    for direction in Direction.all {
      next = spot.toward(direction)
      if seen.has(next) or next.tile() is :wall | :station(_) { continue }
      seen.add(next)
      queue.push_back((next, way + [:go(direction)]))
    }
  }

  panic("there's no way there from {start}")
}

// Repeats a round of errands until the shift is over, and returns the commands that worked.
pub fn commands_to_repeat(
  round: [Errand],
  service: Service = lesson.standard.service,
) -> List<Command> {
  var worked = Shift.new(service), done = List<Command>()
  loop {
    for (station, last) in round {
      for command in way_to(worked.kitchen.spot, station) {
        attempt(edit worked, edit done, command)
      }

      while station is :washer and worked.kitchen.washer is :running(_) and not worked.is_over() {
        attempt(edit worked, edit done, :wait)
      }

      attempt(edit worked, edit done, last)
      if worked.is_over() { return done }
    }
  }
}

fn attempt(edit worked: Shift, edit done: List<Command>, command: Command) {
  if worked.is_over() { return }
  _ = worked.act(command) catch _ { return }
  done.push(command)
}

pub fn work(round: [Errand], service: Service = lesson.standard.service) -> Shift {
  var worked = Shift.new(service)
  for command in commands_to_repeat(round, service) {
    _ = worked.act(command) catch e { panic("refused: {e}") }
  }

  worked
}

// A working round with generated errands mixed in. Wholly random ones would rarely wash a dish.
pub fn with_detours(detours: [(u8, Errand)]) -> List<Errand> {
  var round = copy careless
  for (position, errand) in detours { round.insert(position % round.size, errand) }
  round
}
