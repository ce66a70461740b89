// Checks the habits against a model that's written from the owner's words. It never sees a chore,
// and goes by each contact and by how the kitchen changed.
import ./habits { Habit, count_misses }
import ./helpers { Errand, careful, with_detours, work }
import ./kitchen { Kitchen }
import ./lesson
import ./rerun { Rerun }
import ./review { Review }
import ./rules { Percent }
import ./sesame { Effect }
import ./shift { Shift }
import ./trials { Trial }

const door = Effect.touch(:hands, :handle(:storeroom))
const pass_wipe = Effect.touch(:cloth, :counter(:pass))

type Model {
  numbers: List<Size>,
  is_washed: Bool = true,
  is_fresh: Bool = true,
  effects: List<Effect> = [],
  misses: Size = 0,
}

fn Model.add(edit self, kitchen: Kitchen, effects: [Effect]) {
  for effect in effects {
    @effects.push(effect)
    match effect {
      :clean(:hands, :soap) => @is_washed = true
      :fresh_cloth => @is_fresh = true
      :touch(:cloth, _) => @is_fresh = false
      :touch(:hands, thing) => {
        is_clean_dish = kitchen.dishes.any(dish => dish.thing == thing and not dish.is_dirty)
        if effect != door and not is_clean_dish { @is_washed = false }
      }
      else => {}
    }
  }
}

fn Model.wash(edit self, kitchen: Kitchen) {
  if kitchen.tray is some(tray) { @add(kitchen, [:clean(:tray(tray), :soap)]) }
  @add(kitchen, [:clean(:hands, :soap)])
}

fn Model.follow(edit self, before: Kitchen, after: Kitchen, effects: [Effect]) {
  needs_wash = not @is_washed and before.dishes_in(:carried).is_empty()
  takes_clean = after.dishes_in(:carried).any(dish => not dish.is_dirty)
  enters = effects.has(door) and before.spot.x == 11
  if effects.has(pass_wipe) and @numbers.has(4) {
    @misses += 1
    @add(before, [:clean(:counter(:pass), :soap)])
    return @add(before, effects[3..])
  }

  if effects.has(pass_wipe) and @numbers.has(3) and not (@is_washed and @is_fresh) {
    @misses += 1
    if not @is_washed { @wash(before) }
    if not @is_fresh { @add(before, [door, :fresh_cloth, door]) }
  } else if needs_wash and (takes_clean and @numbers.has(1) or enters and @numbers.has(2)) {
    @misses += 1
    @wash(before)
  }

  @add(before, effects)
}

fn modeled(worked: Shift, habits: [Habit]) -> Model {
  effects = worked.effects()
  var model = Model { numbers: habits.map(habit => habit.number) }
  model.add(Kitchen {}, effects[..worked.scenes[0].count])
  for i in 1..worked.scenes.size {
    (before, after) = (worked.scenes[i - 1], worked.scenes[i])
    model.follow(before.kitchen, after.kitchen, effects[before.count..after.count])
  }

  model
}

fn check(round: [Errand], habits: [Habit], cleaning: Percent) {
  rules = lesson.parse(lesson.standard_text.replace("100%", "{cleaning}%")).rules
  worked = work(round)
  expected = modeled(worked, habits).effects
  expect Rerun.new(worked, habits).effects == expected

  var amounts = List<Size>()
  for index, effect in expected {
    if effect is :touch(:pan(_), :plate(plate)) {
      amounts.push(sesame.replay(rules, expected[..=index]).on(:plate(plate)))
    }
  }

  expect Trial.new(Review.new(rules, worked), habits).outcomes.map(outcome => outcome.amount)
    == amounts
  for habit in Habit.all {
    expect count_misses(worked.scenes, habit) == modeled(worked, [habit]).misses
  }
}

test "any habits are replayed as the model says, on any round" (
  detours: List<(u8, Errand)>,
  ticks: [Bool; 4],
  cleaning: Percent,
) {
  check(with_detours(detours), Habit.all.filter(habit => ticks[habit.number - 1]), cleaning)
}

test "every set of habits is replayed as the model says, on a round that misses all four" {
  ticks = each(0..16)
  round = careful + [(:pass, :wipe), (:pass, :wipe), (:linen, :work), (:pass, :wipe)]
  expect Habit.all.all(habit => count_misses(work(round).scenes, habit) > 0)
  check(round, Habit.all.filter(habit => (ticks >> Int(habit)) % 2 == 1), 90)
}
