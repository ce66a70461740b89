import ./habits { all_sets }
import ./lesson
import ./testing/cases { Case }
import ./testing/lessons { lesson_with, no_sesame, slow_orders, weak_washer }
import ./testing/players { after_round, down, keys_to_toggle }
import ./testing/rounds { careless }
import ./testing/screens { dish_rows, rows_of }

test "the screen has each habit's misses, and starts with the recommended ones ticked" {
  var player = Case.hasty.played()
  screen = player.press("h")
  expect rows_of(screen)[3..7] == [
    "1 [x] Wash before taking clean dishes 6 recommended",
    "2 [ ] Wash before entering the storeroom 0",
    "3 [x] Wipe the pass with washed hands and a fresh cloth 2 recommended",
    "4 [ ] Scrub the pass instead of wiping it 2",
  ]
  expect dish_rows(screen).size == 7 and dish_rows(screen).all(row => row.ends_with(" 0 specks"))
  expect dish_rows(screen)[1].ends_with("Pea risotto allergic 360 specks 0 specks")
  expect screen.contains("The time they take is left out.")
  expect player.press("\x1b").contains("THE SHIFT IS OVER")
}

test "the specks that are shown are those of the habits that are ticked" {
  (loaded, habits) = (each(lesson.standard, lesson_with(weak_washer)), each(all_sets))
  var player = Case.hasty.played(loaded)

  // Both shifts start with 1 and 3 ticked.
  screen = player.press("h13" + keys_to_toggle(habits.reversed()))
  for habit in Habit.all {
    row = rows_of(screen)[2 + habit.number]
    expect row.contains("[x]") == habits.has(habit)
    expect row.contains("recommended") == (habit.number is 1 | 3)
  }

  review = Review.new(loaded, Case.hasty.shift(loaded))
  replayed = Trial.new(review, habits).outcomes
  var rows = dish_rows(screen)
  for i, served in review.outcomes {
    if served.serving.order.recipe is :sesame { continue }
    row = rows.remove(0)
    expect row.contains("{words.clock(served.serving.time)} {served.serving.order.dish}")
    expect row.contains(" {words.specks(served.amount)} {words.specks(replayed[i].amount)}")
    expect row.contains("worse") == (replayed[i].amount > served.amount)
  }

  expect rows.is_empty()
}

test "without sesame the misses are the same, and nothing is ticked" {
  var player = Case.hasty.played(lesson_with(no_sesame))
  screen = player.press("h")
  expect rows_of(screen)[3..7].map(row => row.last_bytes(2)) == [" 6", " 0", " 2", " 2"]
  expect not screen.contains("[x]")
}

test "a dish that gets worse is marked" {
  var player = Case.two_wipes.played(lesson_with(slow_orders))
  expect not player.press("h").contains("recommended")
  expect dish_rows(player.press("3"))[0].ends_with("Tomato soup 0 specks 1 speck ▲ worse")
  expect dish_rows(player.press("2"))[0].ends_with("Tomato soup 0 specks 0 specks")
}

test "a long list scrolls, and the habits and the keys stay in sight" {
  loaded = lesson_with(["shift 40 minutes", "source pan 200000000", "source plate 100000000"])
  var player = after_round(careless, loaded)
  first = dish_rows(player.press("h"))
  screen = player.press(down.repeat(40))
  expect dish_rows(screen).size == first.size and dish_rows(screen)[0] > first[first.size - 1]
  expect screen.contains("4 [") and screen.contains("Esc back") and not screen.contains("…")
}
