import random
import ./chores { Command }
import ./habits { all_sets, count_misses }
import ./lesson { Service }
import ./next_line
import ./review { Review }
import ./shift { Shift }
import ./testing/pupils
import ./testing/rounds { Errand, with_detours }

type Practice { coach: Coach, worked: Shift }

fn Practice.new(habits: [Habit], service: Service = lesson.standard.service) -> Practice {
  Practice { coach: Coach { habits }, worked: Shift.new(service) }
}

fn Practice.act(edit self, command: Command) {
  if @worked.is_over() { return }
  @coach.watch(@worked.act(command) catch e { panic("refused: {e}") })
}

// She reads the line again after this many keys, or when she has done what it said.
fn Practice.follow(edit self, keys: Size) {
  kitchen = @worked.kitchen
  for command in pupils.commands_to_obey(next_line.in_practice(@coach, kitchen), kitchen.spot)
      .first_items(keys) {
    @act(command)
  }
}

fn Practice.finish(edit self, keys: Size = 1) {
  while not @worked.is_over() { @follow(keys) }
}

fn Practice.affected(self) -> Size {
  Review.new(lesson.standard, @worked).outcomes.count(outcome => outcome.has_stray_sesame())
}

const one_and_three: List<Habit> = [:wash_for_dishes, :wipe_pass_cleanly]

test "with habits 1 and 3, or all four, the line serves at least 10 with none affected" {
  var practice = Practice.new(each(one_and_three, copy Habit.all))
  practice.finish(each(1, 2, 3, 5, 100))
  expect practice.worked.servings.size >= 10 and practice.affected() == 0
}

test "that holds however often she looks at the line, and with a few idle moments" (seed: u64) {
  var practice = Practice.new(each(one_and_three, copy Habit.all)), rng = random.new(seed)
  var idle_moments = 3
  while not practice.worked.is_over() {
    practice.follow(1 + rng.below(20))
    if idle_moments > 0 and rng.below(20) == 0 {
      practice.act(:wait)
      idle_moments -= 1
    }
  }

  expect practice.worked.servings.size >= 10 and practice.affected() == 0
}

test "she isn't sent to wash just for the pass while a load is in the washer" {
  coach = Coach { habits: one_and_three, hygiene: Hygiene { has_washed_hands: false } }
  messy = Kitchen { tray: :red, pass_mess: max_mess }
  expect coach.prompt(Kitchen { ..messy, washer: :running(30) }).chore is :wait
  expect next_line.in_practice(coach, messy)
    == "wash your hands and tray at the SINK, before you wipe the pass."
}

test "whatever she ticks, following the line misses none of it, and keeps up" {
  habits = each(all_sets)
  var practice = Practice.new(habits)
  practice.finish()
  expect habits.all(habit => count_misses(practice.worked.scenes, habit) == 0)
  expect practice.worked.servings.size >= 10
}

test "the line gives no step for a habit that isn't ticked" {
  habits = each(all_sets)
  var practice = Practice.new(habits)
  practice.finish()
  done = practice.worked.log.map(entry => entry.event)
  wipes_cleanly = habits.has(:wipe_pass_cleanly) and not habits.has(:scrub_pass)
  expect done.has(:washed(:hands)) == (habits.has(:wash_for_dishes) or wipes_cleanly)
  expect done.has(:changed_cloth) == wipes_cleanly
  expect done.has(:washed(:counter(:pass))) == habits.has(:scrub_pass)
}

// At this pace, there are always orders to serve.
type BusyInterval = Int where 1 <= it <= 120

test "wherever her own way has left her, the line can be followed, and gets dishes out" (
  detours: List<(u8, Errand)>,
  keys_ignored: u8,
  ticks: [Bool; 4],
  order_interval: BusyInterval,
) {
  habits = Habit.all.filter(habit => ticks[habit.number - 1])
  service = Service { ..lesson.standard.service, minutes: 20, order_interval }
  var practice = Practice.new(habits, service)
  for command in rounds.commands_to_repeat(with_detours(detours), service)
      .first_items(keys_ignored) {
    practice.act(command)
  }

  before = copy practice.worked
  practice.finish()
  for habit in habits {
    expect count_misses(practice.worked.scenes, habit) == count_misses(before.scenes, habit)
  }

  last_five_minutes = practice.worked.servings.filter(serving => serving.time > 900)
  expect before.kitchen.clock > 600 or not last_five_minutes.is_empty()
}
