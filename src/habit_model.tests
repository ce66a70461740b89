// Checks the habits against a model that's written from the owner's words. It never sees a chore,
// and goes by each contact and by how the kitchen changed.
import ./habits { Habit, all_sets, count_misses }
import ./kitchen { Kitchen }
import ./rerun { Rerun }
import ./review { Review }
import ./rules { Percent, Rules }
import ./sesame { Effect }
import ./shift { Shift }
import ./trials { Trial, recommend }
import ./testing/lessons { cleaning_at, lesson_with }
import ./testing/rounds { Errand, careful, with_detours, work }

const door = Effect.touch(:hands, :handle(:storeroom))
const pass_wipe = Effect.touch(:cloth, :counter(:pass))

type Model {
  numbers: List<Size>,
  is_washed: Bool = true,
  is_fresh: Bool = true,
  effects: List<Effect> = [],
  misses: Size = 0,
}

fn Model.add(edit self, kitchen: Kitchen, effects: [Effect]) {
  for effect in effects {
    @effects.push(effect)
    match effect {
      :clean(:hands, :soap) => @is_washed = true
      :fresh_cloth => @is_fresh = true
      :touch(:cloth, _) => @is_fresh = false
      :touch(:hands, thing) => {
        is_clean_dish = kitchen.dishes.any(dish => dish.thing == thing and not dish.is_dirty)
        if effect != door and not is_clean_dish { @is_washed = false }
      }
      else => {}
    }
  }
}

fn Model.wash(edit self, kitchen: Kitchen) {
  if kitchen.tray is some(tray) { @add(kitchen, [:clean(:tray(tray), :soap)]) }
  @add(kitchen, [:clean(:hands, :soap)])
}

fn Model.follow(edit self, before: Kitchen, after: Kitchen, effects: [Effect]) {
  needs_wash = not @is_washed and before.dishes_in(:carried).is_empty()
  takes_clean = after.dishes_in(:carried).any(dish => not dish.is_dirty)
  enters = effects.has(door) and before.spot.x == 11
  if effects.has(pass_wipe) and @numbers.has(4) {
    @misses += 1
    @add(before, [:clean(:counter(:pass), :soap)])
    return @add(before, effects[3..])
  }

  if effects.has(pass_wipe) and @numbers.has(3) and not (@is_washed and @is_fresh) {
    @misses += 1
    if not @is_washed { @wash(before) }
    if not @is_fresh { @add(before, [door, :fresh_cloth, door]) }
  } else if needs_wash and (takes_clean and @numbers.has(1) or enters and @numbers.has(2)) {
    @misses += 1
    @wash(before)
  }

  @add(before, effects)
}

fn modeled(worked: Shift, habits: [Habit]) -> Model {
  effects = worked.effects()
  var model = Model { numbers: habits.map(habit => habit.number) }
  model.add(Kitchen {}, effects[..worked.scenes[0].count])
  for i in 1..worked.scenes.size {
    (before, after) = (worked.scenes[i - 1], worked.scenes[i])
    model.follow(before.kitchen, after.kitchen, effects[before.count..after.count])
  }

  model
}

// The specks on each plate as the food reaches it.
fn Model.amounts(self, rules: Rules) -> List<Size> {
  var amounts = List<Size>()
  for index, effect in @effects {
    if effect is :touch(:pan(_), :plate(plate)) {
      amounts.push(sesame.replay(rules, @effects[..=index]).on(:plate(plate)))
    }
  }

  amounts
}

fn check(round: [Errand], habits: [Habit], cleaning: Percent) {
  (loaded, worked) = (lesson_with(cleaning_at(cleaning)), work(round))
  expected = modeled(worked, habits)
  expect Rerun.new(worked, habits).effects == expected.effects
  expect Trial.new(Review.new(loaded, worked), habits).outcomes.map(outcome => outcome.amount)
    == expected.amounts(loaded.rules)
  for habit in Habit.all {
    expect count_misses(worked.scenes, habit) == modeled(worked, [habit]).misses
  }
}

test "any habits are replayed as the model says, on any round" (
  detours: List<(u8, Errand)>,
  ticks: [Bool; 4],
  cleaning: Percent,
) {
  check(with_detours(detours), Habit.all.filter(habit => ticks[habit.number - 1]), cleaning)
}

test "every set of habits is replayed as the model says, on a round that misses all four" {
  round = careful + [(:pass, :wipe), (:pass, :wipe), (:linen, :work), (:pass, :wipe)]
  expect Habit.all.all(habit => count_misses(work(round).scenes, habit) > 0)
  check(round, each(all_sets), 90)
}

// Most affected dishes have up to about this many specks.
type LikelyLimit = Int where 0 <= it <= 1000

test "the recommendation is what's left when the sets are sifted by each rule in turn" (
  detours: List<(u8, Errand)>,
  is_careful: Bool,
  cleaning: Percent?,
  some_limit: LikelyLimit,
) {
  var round = with_detours(detours)
  if is_careful {
    round = careful + detours.first_items(3).map(((_, errand)) => errand)
  }

  changes = cleaning_at(cleaning else 100)
  (rules, worked) = (lesson_with(changes).rules, work(round))
  recipes = worked.servings.map(serving => serving.order.recipe)
  plain = List.filled_by(recipes.size, i => i).filter(i => recipes[i] is not :sesame)
  served = modeled(worked, []).amounts(rules)
  replays = all_sets.map(habits => (habits, modeled(worked, habits).amounts(rules)))

  for limit in [0, some_limit] {
    var left = copy replays
    left.retain(((_, amounts)) => plain.all(i => served[i] > 0 or amounts[i] == 0))
    left.retain(((_, amounts)) => plain.all(i => served[i] > limit or amounts[i] <= limit))
    for rule in 0..8 {
      scores = left.map(((habits, amounts)) => match rule {
        0 => plain.count(i => amounts[i] > limit and recipes[i] is :allergy)
        1 => plain.count(i => amounts[i] > limit)
        2 => plain.filter(i => amounts[i] > limit).sum(i => amounts[i])
        3 => habits.size
        else => habits.get(rule - 4)?.number else 0
      })

      left = List
        .filled_by(left.size, i => i)
        .filter(i => some(scores[i]) == scores.min())
        .map(i => left[i])
    }

    review = Review.new(lesson_with(changes + ["limit {limit} specks"]), worked)
    expect left.map(((habits, _)) => habits) == [recommend(review).habits]
  }
}
