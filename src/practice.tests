// Plays practice shifts by their keys. The plan behind their "Next:" line is tested in coach.tests.
import ./habits { Habit, all_sets, count_misses }
import ./lesson
import ./review { Review }
import ./trials { Trial, recommend }
import ./words
import ./testing/cases { Case }
import ./testing/lessons { lesson_with, no_sesame, slow_orders, weak_washer }
import ./testing/players { Player, keys_to_toggle, practicing }
import ./testing/pupils { obey }
import ./testing/screens { Marks, dish_rows, is_dish_row, marks_on, unwrapped }

// --- One practice ---

test "practice that's followed serves at least 10 with none affected, and is compared" {
  (ticks, served) = each(("", 12), ("24", 11))
  var player = Case.hasty.played()
  expect player.press("h{ticks}py").contains("10:00 left")
  worked = obey(edit player)
  expect Habit.all[..3].all(habit => count_misses(worked.scenes, habit) == 0)
  expect player.press("").contains(
    "Now: 0 of {if served == 12 { 8 } else { 7 }} affected, {served} served   Previous shift: 6 of 7 affected, 10 served"
  )

  rows = player.press("h").lines()
  expect rows[3].ends_with(" 0  practiced") and rows[5].ends_with(" 0  practiced")
}

test "practice that's ignored is the same shift, and the next one has no reminders" {
  var ordinary = Player.new(), practicing = Case.hasty.played()
  opening = ordinary.press("\r")
  _ = practicing.press("hpy")
  var reminders = 0
  for key in Case.hasty.keys().chars {
    (expected, screen) = (ordinary.press("{key}"), practicing.press("{key}"))
    if expected.contains("THE SHIFT IS OVER") { break }
    expect screen.lines()[..20] == expected.lines()[..20]
    expect not expected.contains("before you") and not expected.contains("Practice")
    if screen.contains("at the SINK, before you take clean dishes.") { reminders += 1 }
  }

  expect reminders > 0
  list = practicing.press("")
  expect list.contains(
    "Now: 6 of 7 affected, 10 served   Previous shift: 6 of 7 affected, 10 served"
  )
  expect list.lines().filter(line => is_dish_row(line))
    == ordinary.press("").lines().filter(line => is_dish_row(line))

  expect practicing.press("ny") == opening
  expect not practicing.press("fy").contains("Previous")
}

test "a practice shift looks the same with sesame as without" {
  var with_sesame = Case.hasty.played(), without = Case.hasty.played(lesson_with(no_sesame))
  expect with_sesame.press("h2py") == without.press("h123py")
  for key in Case.hasty.keys().chars {
    if with_sesame.press("{key}").contains("THE SHIFT IS OVER") { break }
    _ = without.press("{key}")
    expect with_sesame.frame().runs() == without.frame().runs()
  }
}

test "p asks first, and only on the habits screen with a habit ticked" {
  var player = Case.hasty.played(lesson_with(no_sesame))
  expect player.press("") == player.press("p")
  expect player.press("h") == player.press("p")
  ticked = player.press("4")
  expect player.press("p").contains("start a practice shift?")
  expect player.press("1n") == ticked
  expect player.press("\r") == player.press("p")
  expect player.press("\x1b") == ticked
  expect player.press("py").contains("Practice: scrub pass\n")
}

test "a second practice is compared with the first" {
  var player = Case.hasty.played()
  expect player.press("h24py")
    .contains("Practice: wash for clean dishes, wash for storeroom, careful wipe, scrub pass")
  _ = player.press("z".repeat(15) + "fy")
  expect player.press("h1pyfy")
    .contains("Now: 0 of 0 affected, 0 served   Previous shift: 0 of 1 affected, 2 served")
}

// --- What the habits screen starts with afterward, and where that leads ---

// Takes the short shift's advice, which is habit 1 alone, and follows that practice to its end.
fn after_first_advice() -> Player {
  var player = Case.short.played()
  expect marks_on(player.press("h")) == Marks { ticked: [1], recommended: [1] }
  _ = player.press("py")
  _ = obey(edit player)
  expect player.press("").contains("Now: 8 of 8 affected")
  player
}

test "taking the advice twice gives a clean shift, and both habits stay ticked" {
  var player = after_first_advice()
  screen = player.press("h")
  expect marks_on(screen) == Marks { ticked: [1, 3], practiced: [1], recommended: [3] }
  expect screen.lines().count(line => line.ends_with(" 0 specks")) == 8

  _ = player.press("py")
  _ = obey(edit player)
  expect player.press("").contains("Now: 0 of 8 affected")
  expect marks_on(player.press("h")) == Marks { ticked: [1, 3], practiced: [1, 3] }
  expect player.press("\r").contains("THE SAME SHIFT, WITH HABITS 1 AND 3")
  _ = player.press("\x1b")
  expect player.press("py").contains("Practice: wash for clean dishes, careful wipe\n")
}

test "a practiced habit can be dropped, but reopening the screen ticks it again" {
  var player = after_first_advice()
  opened = player.press("h")
  expect marks_on(player.press("1")) == Marks { ticked: [3], practiced: [1], recommended: [3] }
  _ = player.press("\x1b")
  expect player.press("h") == opened

  _ = player.press("1py")
  _ = obey(edit player)
  expect marks_on(player.press("h")) == Marks { ticked: [1, 3], practiced: [3], recommended: [1] }
}

test "a habit that she practiced but didn't keep to can have both marks" {
  var player = practicing([:wash_for_dishes, :scrub_pass])
  list = player.work(Case.short.keys())
  expect list.contains("✗ 203 specks")
  expect list.contains("With habit 1, you'd have kept 1 of 1 affected dish clean.")
  screen = player.press("h")
  expect marks_on(screen) == Marks { ticked: [1, 4], practiced: [1, 4], recommended: [1] }
  expect not screen.contains("…")
}

test "the longest title can be read in full beside both marks" {
  var player = practicing(Habit.all)
  _ = player.work(Case.hasty.keys())
  expect player.press("h").lines()[2..8] == [
    "       Habit                                     Misses",
    " 1 [x] Wash before taking clean dishes                6  practiced  recommended",
    " 2 [x] Wash before entering the storeroom             0  practiced",
    " 3 [x] Wipe the pass with washed hands and a          2  practiced  recommended",
    "       fresh cloth",
    " 4 [x] Scrub the pass instead of wiping it            2  practiced",
  ]
}

test "a practiced habit stays ticked even if its replay does harm, and that's marked" {
  var player = practicing([:wipe_pass_cleanly], lesson_with(slow_orders))
  _ = player.work(Case.two_wipes.keys())
  screen = player.press("h")
  expect marks_on(screen) == Marks { ticked: [3], practiced: [3] }
  expect unwrapped(screen).contains("Tomato soup 0 specks 1 speck ▲ worse")
}

test "practiced habits stay ticked when the washer is to blame" {
  var player = practicing([:wash_for_dishes, :wipe_pass_cleanly], lesson_with(weak_washer))
  _ = obey(edit player)
  expect player.press("").contains("Now: 7 of 8 affected")
  expect marks_on(player.press("h")) == Marks { ticked: [1, 3], practiced: [1, 3] }
}

test "whichever habits she practices first, her second practice has none affected" {
  set_time_limit(120s)
  var player = practicing(each(all_sets[1..]))
  _ = obey(edit player)
  _ = player.press("hpy")
  expect obey(edit player).servings.size >= 10
  expect player.press("").contains("Every sesame-free dish that went out was clean.")
}

// How she spends a shift, and what she does on the habits screen afterward.
data Round { work: Case, toggles: List<Habit>, is_next_ordinary: Bool }

fn numbers(habits: [Habit]) -> List<Size> { habits.map(habit => habit.number) }

// The screen has just these marks, and the specks of a replay with the habits that are ticked.
fn check_screen(screen: Str, review: Review, ticked: [Habit], practiced: [Habit]) {
  expect marks_on(screen) == Marks {
    ticked: numbers(ticked),
    practiced: numbers(practiced),
    recommended: numbers(recommend(review).habits),
  }

  expect not screen.contains("…") and screen.contains("Esc back")

  rows = dish_rows(screen)
  replayed = Trial.new(review, ticked).outcomes
    .filter(outcome => outcome.serving.order.recipe is not :sesame)
  expect rows.size == replayed.size
  for i, row in rows {
    expect row.trim_suffix(" ▲ worse").ends_with(" {words.specks(replayed[i].amount)}")
  }
}

test "over any run of shifts, a practiced habit is dropped only if she unticks it" (
  rounds: List<Round>,
) {
  set_time_limit(120s)
  var player = Player.new(), practiced = List<Habit>()
  _ = player.press("\r")
  for round in rounds.first_items(4) {
    _ = player.work(round.work.keys())
    review = Review.new(lesson.standard, round.work.shift())
    recommended = recommend(review).habits
    var ticked = Habit.all.filter(habit => practiced.has(habit) or recommended.has(habit))
    opened = player.press("h")
    check_screen(opened, review, ticked, practiced)

    keys = keys_to_toggle(round.toggles)
    _ = player.press(keys + "\x1b")
    expect player.press("h") == opened
    ticked = Habit.all.filter(
      habit => ticked.has(habit) == (round.toggles.count(other => other == habit) % 2 == 0)
    )
    check_screen(player.press(keys), review, ticked, practiced)

    if round.is_next_ordinary or ticked.is_empty() {
      expect not player.press("ny").contains("Practice")
      practiced = []
    } else {
      labels = ticked.map(habit => habit.label).join(", ")
      expect player.press("py").contains("Practice: {labels}\n")
      practiced = ticked
    }
  }
}
