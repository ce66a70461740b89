import ./cases { Case }

fn review_of(case: Case) -> Review { Review.new(case.lesson().rules, case.shift()) }

fn numbered(numbers: [Int]) -> List<Habit> { numbers.map(number => Habit.all[number - 1]) }

// The specks in each sesame-free dish.
fn stray_specks(case: Case, numbers: [Int]) -> List<Size> {
  Trial.new(review_of(case), numbered(numbers)).outcomes
    .filter(outcome => outcome.serving.order.recipe is not :sesame)
    .map(outcome => outcome.amount)
}

test "the hasty shift has the owner's specks with each set of habits" {
  expect stray_specks(:hasty, []) == [0, 360, 894, 815, 758, 775, 841]
  expect stray_specks(:hasty, [2]) == [0, 360, 894, 815, 758, 775, 841]
  expect stray_specks(:hasty, [1]) == [0, 0, 71, 64, 61, 123, 118]
  expect stray_specks(:hasty, [3]) == [0, 360, 622, 625, 578, 489, 272]
  expect stray_specks(:hasty, [4]) == [0, 360, 795, 731, 678, 623, 687]
  expect stray_specks(:hasty, [3, 4]) == [0, 360, 795, 731, 678, 623, 687]
  expect stray_specks(:hasty, [1, 3]) == [0, 0, 0, 0, 0, 0, 0]
  expect stray_specks(:hasty, [1, 4]) == [0, 0, 0, 0, 0, 0, 0]
}

test "habits can't make up for a weak washer" {
  expect stray_specks(:weak_washer, [1, 3]) == [0, 2, 5, 52, 12, 11, 11]
}

test "one wash covers two trips to CLEAN" {
  expect stray_specks(:two_trips, []) == [0, 203] and stray_specks(:two_trips, [1]) == [0, 0]
}

test "sesame on the storeroom door gets past a wash for CLEAN" {
  expect stray_specks(:door, []) == [0, 15] and stray_specks(:door, [1]) == [0, 15]
  expect stray_specks(:door, [2]) == [0, 0]
}

test "fetching a cloth through a soiled door does harm" {
  expect stray_specks(:harm, []) == [0] and stray_specks(:harm, [3]) == [1]
  expect stray_specks(:harm, [2, 3]) == [0]
}
