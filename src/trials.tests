import ./testing/cases { Case }
import ./testing/lessons { lesson_with, no_sesame, slow_orders, weak_washer }

fn review_of(case: Case, changes: [Text] = []) -> Review {
  loaded = lesson_with(changes)
  Review.new(loaded, case.shift(loaded))
}

fn numbered(numbers: [Int]) -> List<Habit> { numbers.map(number => Habit.all[number - 1]) }

// The specks in each sesame-free dish.
fn stray_specks(case: Case, numbers: [Int], changes: [Text] = []) -> List<Size> {
  Trial.new(review_of(case, changes), numbered(numbers)).outcomes
    .filter(outcome => outcome.serving.order.recipe is not :sesame)
    .map(outcome => outcome.amount)
}

test "the hasty shift has the owner's specks with each set of habits" {
  expect stray_specks(:hasty, []) == [0, 360, 894, 815, 758, 775, 841]
  expect stray_specks(:hasty, [2]) == [0, 360, 894, 815, 758, 775, 841]
  expect stray_specks(:hasty, [1]) == [0, 0, 71, 64, 61, 123, 118]
  expect stray_specks(:hasty, [3]) == [0, 360, 622, 625, 578, 489, 272]
  expect stray_specks(:hasty, [4]) == [0, 360, 795, 731, 678, 623, 687]
  expect stray_specks(:hasty, [3, 4]) == [0, 360, 795, 731, 678, 623, 687]
  expect stray_specks(:hasty, [1, 3]) == [0, 0, 0, 0, 0, 0, 0]
  expect stray_specks(:hasty, [1, 4]) == [0, 0, 0, 0, 0, 0, 0]
}

test "habits can't make up for a weak washer" {
  expect stray_specks(:hasty, [1, 3], weak_washer) == [0, 2, 5, 52, 12, 11, 11]
}

test "one wash covers two trips to CLEAN" {
  expect stray_specks(:short, []) == [0, 203] and stray_specks(:short, [1]) == [0, 0]
}

test "sesame on the storeroom door gets past a wash for CLEAN" {
  expect stray_specks(:door, []) == [0, 15] and stray_specks(:door, [1]) == [0, 15]
  expect stray_specks(:door, [2]) == [0, 0]
}

test "fetching a cloth through a soiled door does harm" {
  expect stray_specks(:two_wipes, [], slow_orders) == [0]
  expect stray_specks(:two_wipes, [3], slow_orders) == [1]
  expect stray_specks(:two_wipes, [2, 3], slow_orders) == [0]
}

test "each of the owner's shifts gets her recommendation" {
  expect recommend(review_of(:hasty)).habits == numbered([1, 3])
  expect recommend(review_of(:hasty, weak_washer)).habits == numbered([1, 3])
  expect recommend(review_of(:hasty, no_sesame)).habits.is_empty()
  expect recommend(review_of(:short)).habits == numbered([1])
  expect recommend(review_of(:door)).habits == numbered([2])
  expect recommend(review_of(:two_wipes, slow_orders)).habits.is_empty()
}

test "a set that affects a clean dish is ruled out" {
  harmed = review_of(:two_wipes, slow_orders)
  expect not Trial.new(harmed, numbered([3])).is_harmless(harmed)
  expect Trial.new(harmed, numbered([2, 3])).is_harmless(harmed)
}

// The amounts are for the hasty shift's soup, risotto and omelette. The risotto is an allergy dish.
fn trial_with(amounts: [Size], numbers: [Int]) -> Trial {
  servings = Case.hasty.shift().servings
  outcomes = List.filled_by(3, i => Outcome { serving: servings[i + 1], amount: amounts[i] })
  Trial { habits: numbered(numbers), outcomes }
}

test "allergy dishes come first, then dishes, specks, the count of habits and their numbers" {
  ranks = [
    trial_with([0, 0, 0], [1, 2, 3, 4]),
    trial_with([8, 0, 0], [1, 2, 3]),
    trial_with([9, 0, 0], [4]),
    trial_with([0, 0, 9], [1, 4]),
    trial_with([9, 0, 0], [2, 3]),
    trial_with([1, 0, 1], [1]),
    trial_with([0, 1, 0], []),
  ].map(trial => trial.rank(0))
  for i in 1..ranks.size { expect ranks[i - 1] < ranks[i] }
}

test "specks that are within the limit don't count in the choice" {
  expect trial_with([10, 10, 10], []).rank(10) < trial_with([0, 0, 0], [1]).rank(10)
  expect trial_with([11, 10, 10], [2]).rank(10) < trial_with([12, 0, 0], [1]).rank(10)
}
