// The list of dishes. What a limit does to it is tested in limit.tests.
import ./lesson
import ./rules { Percent }
import ./testing/cases { Case }
import ./testing/lessons {
  lesson_with, no_sesame, one_speck_after_a_wash, slow_orders, washer_at, weak_washer,
}
import ./testing/players { after_keys, after_round, practicing }
import ./testing/pupils { obey }
import ./testing/rounds { Errand, careful, careless, nearly_careful, with_detours }
import ./testing/screens { Marks, marks_on, rows_of, unwrapped }

// --- The dishes ---

test "the list shows which dishes were affected" {
  var player = after_round(nearly_careful)
  screen = player.press("")
  expect screen.contains("Sesame reached 7 of 8 dishes") and screen.contains("3 went to a guest")
  expect ["✗", "✓ clean", "in the recipe"].map(mark => screen.count(mark)) == [7, 1, 4]
}

test "each row of the list has its dish's time, guest, plate and specks" {
  var player = after_round(nearly_careful)
  rows = rows_of(player.press(""))
  expect rows[8..11] == [
    "11:00:21 Sesame noodles plate 5 in the recipe",
    "11:01:10 Tomato soup plate 6 ✓ clean",
    "11:03:02 Pea risotto allergic plate 1 ✗ 28 specks",
  ]
}

test "a careful shift is praised, and an empty one isn't" {
  var player = after_round(careful)
  expect player.press("").contains("Every sesame-free dish that went out was clean.")
  expect player.press("ny").contains("10:00 left")
  expect player.press("fy").contains("there's no plate to judge")
}

test "the pace has the slowest dish, if any went out" {
  var hasty = Case.hasty.played(), idle = after_keys("")
  expect hasty.press("").lines().has(" Served: 10   Still waiting: 2   Slowest dish: 3:57")
  expect idle.press("").lines().has(" Served: 0   Still waiting: 1")
}

// --- The line on habits ---

fn list_after(case: Case, changes: [Text] = []) -> Text {
  var player = case.played(lesson_with(changes))
  player.press("")
}

test "the list says how many affected dishes habits would have kept clean" {
  expect list_after(:hasty)
    .contains("With habits 1 and 3, you'd have kept 6 of 6 affected dishes clean.")
  expect list_after(:door).contains("With habit 2, you'd have kept 1 of 1 affected dish clean.")
}

test "a dish that habits would only have lessened isn't counted as kept clean" {
  var player = Case.hasty.played(lesson_with(["clean plate with washer 99%"]))
  expect player.press("").contains("you'd have kept 1 of 6 affected dishes")

  // The soup was clean anyway.
  expect player.press("h").lines().count(line => line.ends_with(" 0 specks")) == 2
}

test "if habits would save no dish, the list doesn't say that they would" {
  screen = list_after(:hasty, weak_washer)
  expect screen.contains("Habits would only have lessened the sesame.")
    and not screen.contains("kept")
}

test "the list says when no further habit was needed, or would have helped" {
  expect list_after(:hasty, no_sesame).contains("No further habit was needed.")
  expect list_after(:two_wipes, slow_orders).contains("No further habit was needed.")

  // Sesame goes only from pan to plate, and the washer removes none.
  rules = """
    source pan 1000
    touch pan -> plate 10%
    shift 10 minutes
    orders every 50 seconds
    order allergy Soup
    """
  var player = after_round(careless, lesson.parse(rules))
  expect player.press("").contains("Further habits wouldn't have helped.")
}

const careful_keys = "ss_wwwaaa_sssssssddddddddddsd_waaas_aaaa_wwwwwwwwcsssssssszz_wwwaaaawwa_sssss_wwwwwwwwddddddd_sddddwd_sd_aaaawczzzzzz"

test "a clean practice is put down to its habits, and care in the next shift isn't dismissed" {
  var player = practicing([:wash_for_dishes, :wipe_pass_cleanly])
  _ = obey(edit player)
  expect player.press("").contains("You practiced habits 1 and 3, and no dish was affected.")

  list = player.work("ny" + careful_keys)
  clean = list.lines().filter(line => line.contains("✓ clean"))
  expect clean.size == 3 and not list.contains("✗")
  for i, dish in ["soup", "risotto", "omelette"] { expect clean[i].contains(dish) }
  expect list.contains("No further habit was needed.")
  expect marks_on(player.press("h")) == Marks {}
}

test "a clean practice names its habit, though she didn't keep to it" {
  var player = practicing([:wipe_pass_cleanly], lesson_with(slow_orders))
  expect player.work(Case.two_wipes.keys())
    .contains("You practiced habit 3, and no dish was affected.")
}

test "a weak washer doesn't make the habits that she practiced sound useless" {
  var player = practicing([:wash_for_dishes, :wipe_pass_cleanly], lesson_with(weak_washer))
  _ = obey(edit player)
  expect player.press("").contains("Further habits wouldn't have helped.")
}

test "a dish that habits would leave with one speck isn't kept clean" {
  var player = Case.short.played(lesson_with(one_speck_after_a_wash))
  expect player.press("").contains("Habits would only have lessened the sesame.")
  screen = player.press("h")
  expect marks_on(screen) == Marks { ticked: [1], recommended: [1] }
  expect unwrapped(screen).contains("Pea risotto allergic 152 specks 1 speck ")
}

test "after any shift, the line speaks only of what she practiced, or of what she could add" (
  ticks: [Bool; 4]?,
  detours: List<(u8, Errand)>?,
  washer: Percent?,
) {
  set_time_limit(120s)
  loaded = lesson_with(washer_at(washer else 100) + ["shift 5 minutes"])
  practiced = Habit.all.filter(habit => ticks is some(chosen) and chosen[Int(habit)])
  round = if detours is some(errands) { with_detours(errands) } else { copy careful }
  var player = after_round(round, loaded, practiced)
  list = player.press("")

  line = list.lines()[21].trim()
  if not list.contains("✗") {
    expect line
      == if practiced.is_empty() {
        "No further habit was needed."
      } else {
        "You practiced {words.habit_list(practiced)}, and no dish was affected."
      }
  } else if marks_on(player.press("h")).recommended.is_empty() {
    expect line == "Further habits wouldn't have helped."
  } else {
    expect line.starts_with("With habit") or line == "Habits would only have lessened the sesame."
  }
}
