// Plays practice shifts by their keys.
import ./habits { Habit, count_misses }
import ./testing/cases { Case }
import ./testing/lessons { lesson_with, no_sesame }
import ./testing/players { Player }
import ./testing/pupils { obey }
import ./testing/screens { is_dish_row }

test "practice that's followed serves at least 10 with none affected, and is compared" {
  (ticks, served) = each(("", 12), ("24", 11))
  var player = Case.hasty.played()
  expect player.press("h{ticks}py").contains("10:00 left")
  worked = obey(edit player)
  expect Habit.all[..3].all(habit => count_misses(worked.scenes, habit) == 0)
  expect player.press("").contains(
    "Now: 0 of {if served == 12 { 8 } else { 7 }} affected, {served} served   Previous shift: 6 of 7 affected, 10 served"
  )

  rows = player.press("h").lines()
  expect rows[3].ends_with(" 0  practiced") and rows[5].ends_with(" 0  practiced")
}

test "practice that's ignored is the same shift, and the next one has no reminders" {
  var ordinary = Player.new(), practicing = Case.hasty.played()
  opening = ordinary.press("\r")
  _ = practicing.press("hpy")
  var reminders = 0
  for key in Case.hasty.keys().chars {
    (expected, screen) = (ordinary.press("{key}"), practicing.press("{key}"))
    if expected.contains("THE SHIFT IS OVER") { break }
    expect screen.lines()[..20] == expected.lines()[..20]
    expect not expected.contains("before you") and not expected.contains("Practice")
    if screen.contains("at the SINK, before you take clean dishes.") { reminders += 1 }
  }

  expect reminders > 0
  list = practicing.press("")
  expect list.contains(
    "Now: 6 of 7 affected, 10 served   Previous shift: 6 of 7 affected, 10 served"
  )
  expect list.lines().filter(line => is_dish_row(line))
    == ordinary.press("").lines().filter(line => is_dish_row(line))

  expect practicing.press("ny") == opening
  expect not practicing.press("fy").contains("Previous")
}

test "a practice shift looks the same with sesame as without" {
  var with_sesame = Case.hasty.played(), without = Case.hasty.played(lesson_with(no_sesame))
  expect with_sesame.press("h2py") == without.press("h123py")
  for key in Case.hasty.keys().chars {
    if with_sesame.press("{key}").contains("THE SHIFT IS OVER") { break }
    _ = without.press("{key}")
    expect with_sesame.frame().runs() == without.frame().runs()
  }
}

test "p asks first, and only on the habits screen with a habit ticked" {
  var player = Case.hasty.played(lesson_with(no_sesame))
  expect player.press("") == player.press("p")
  expect player.press("h") == player.press("p")
  ticked = player.press("4")
  expect player.press("p").contains("start a practice shift?")
  expect player.press("1n") == ticked
  expect player.press("\r") == player.press("p")
  expect player.press("\x1b") == ticked
  expect player.press("py").contains("Practice: scrub pass\n")
}

test "a second practice is compared with the first" {
  var player = Case.hasty.played()
  expect player.press("h24py")
    .contains("Practice: wash for clean dishes, wash for storeroom, careful wipe, scrub pass")
  _ = player.press("z".repeat(15) + "fy")
  expect player.press("h1pyfy")
    .contains("Now: 0 of 0 affected, 0 served   Previous shift: 0 of 1 affected, 2 served")
}
