// Plays shifts under an instructor's limit.
import ./habits { Habit }
import ./lesson { Lesson }
import ./palette
import ./review { Review }
import ./rules { Percent }
import ./words
import ./testing/cases { Case }
import ./testing/lessons {
  cleaning_at, lesson_with, one_speck_after_a_wash, slow_orders, sources_at, washer_at, weak_washer,
}
import ./testing/players { Player, after_keys, after_round, down, left, practicing }
import ./testing/pupils { obey }
import ./testing/rounds { Errand, with_detours }
import ./testing/screens { Marks, dish_rows, marks_on, unwrapped, verdicts }

// As in the owner's cases, she finishes each job before she reads the line again.
fn after_practice(habits: [Habit], loaded: Lesson) -> Player {
  var player = practicing(habits, loaded)
  _ = obey(edit player, keys: 100)
  player
}

// The text that has the alarm's color, even in the chosen row, which has a style of its own.
fn alarms(edit player: Player) -> Text {
  parts = player.frame().runs().flat_map(row => row)
  parts
    .filter(part => part.style.color == palette.alarm.color)
    .map(part => part.text)
    .join("")
    .trim()
}

const care: List<Habit> = [:wash_for_dishes, :wipe_pass_cleanly]

test "care passes with a weak washer" {
  var player = after_practice(care, lesson_with(weak_washer + ["limit 100 specks"]))
  list = player.press("")
  expect verdicts(list)[0] == "✓ clean"
  expect verdicts(list)[1..] == [10, 38, 15, 87, 4, 11, 90].map(specks => "~ {specks} specks")
  expect list.contains("No dish was over the limit of 100 specks.")
  expect list.contains("Now: 0 of 8 affected, 12 served")
  expect list.contains("You practiced habits 1 and 3, and no dish was affected.")
  expect alarms(edit player).is_empty()
}

test "a dish at the limit isn't affected, and one over it is" {
  var player = after_practice(care, lesson_with(weak_washer + ["limit 87 specks"]))
  list = player.press("")
  expect dish_rows(list)[6].contains("stew") and verdicts(list)[4] == "~ 87 specks"
  expect dish_rows(list)[11].contains("soup") and verdicts(list)[7] == "✗ 90 specks"
  expect list.contains("Sesame was over the limit of 87 specks in 1 of 8 sesame-free dishes.")
  expect list.contains("Further habits wouldn't have helped.") and not list.contains("allergy")

  expect player.press("\r").contains("90 specks in Tomato soup")
  expect player.press("\x1bhpyfy").contains("Previous shift: 1 of 8 affected, 12 served")
}

test "a dish that's within the limit can be followed, and calls for no habit" {
  var player = Case.short.played(lesson_with(["limit 203 specks"])), unlimited = Case.short.played()
  list = player.press("")
  expect verdicts(list) == ["✓ clean", "~ 203 specks"]
  expect list.contains("No further habit was needed.")

  // The noodles and the soup come first, and have nothing to follow.
  expect not list.contains("follow") and not player.press("\r{down}\r").contains("follow")
  expect player.press(down).contains("Enter follow this plate backward")
  expect player.press("\r").contains("203 specks in Pea risotto")
  _ = unlimited.press("\r")
  for key in "{left} {left} {left} {left} r ".repeat(4).words() {
    expect player.press(key) == unlimited.press(key)
  }

  _ = player.press("\x1b")
  expect marks_on(player.press("h")) == Marks {}
}

test "habits that bring a dish within the limit are enough" {
  var player = Case.short.played(lesson_with(one_speck_after_a_wash + ["limit 1 speck"]))
  list = player.press("")
  expect verdicts(list) == ["✓ clean", "✗ 152 specks"]
  expect list.contains("Sesame was over the limit of 1 speck in 1 of 2 sesame-free dishes.")
  expect list.contains("1 went to a guest with a sesame allergy.")
  expect list.contains("With habit 1, you'd have kept 1 of 1 dish within the limit.")
  expect dish_rows(player.press("h"))[1].ends_with("Pea risotto allergic 152 specks ~ 1 speck")
}

test "a limit can call for fewer habits" {
  var player = after_practice([:wash_for_storeroom], lesson_with(["limit 300 specks"]))
  player.session.resize((80, 25))  // In 24 rows, this list scrolls.
  list = player.press("")
  expect verdicts(list)[0] == "~ 8 specks" and list.count("✗") == 7
  expect list.contains("3 went to a guest with a sesame allergy.")
  expect list.contains("With habit 1, you'd have kept 7 of 7 dishes within the limit.")

  screen = player.press("h")
  expect marks_on(screen) == Marks { ticked: [1, 2], practiced: [2], recommended: [1] }
  expect dish_rows(screen)[0].ends_with("Tomato soup ~ 8 specks ~ 8 specks")
  expect dish_rows(screen).map(row => copy row[(row.find_last('~') else 0)..])
    == [8, 14, 13, 62, 147, 149, 201, 277].map(specks => "~ {specks} specks")
  expect alarms(edit player).is_empty()

  var strict = after_practice([:wash_for_storeroom], lesson_with(["limit 0 specks"]))
  expect strict.press("")
    .contains("With habits 1 and 3, you'd have kept 8 of 8 affected dishes clean.")
}

test "habits that leave every affected dish over the limit have only lessened the sesame" {
  var player = Case.hasty.played(lesson_with(weak_washer + ["limit 1 speck"]))
  expect player.press("").contains("Habits would only have lessened the sesame.")
}

test "a shift with no stray sesame is still called clean" {
  var player = after_practice(care, lesson_with(["limit 100 specks"]))
  expect player.press("").contains("Every sesame-free dish that went out was clean.")
}

test "a dish that gets worse is marked, but its specks raise no alarm within the limit" {
  (limit, specks, alarming) = each((0, "1 speck", "1 speck ▲ worse"), (1, "~ 1 speck", "▲ worse"))
  var player = Case.two_wipes.played(lesson_with(slow_orders + ["limit {limit} specks"]))
  expect dish_rows(player.press("h3"))[0].ends_with("Tomato soup 0 specks {specks} ▲ worse")
  expect alarms(edit player) == alarming
}

test "habits that would put a speck in a clean dish aren't recommended, even within the limit" {
  rest = "aaaaaa_ssssssssdddddd_aa_zzzzzz_aaaa_wwwwwwwwddddddsddddwd_saaawaaaacddczzzzzz"
  var player =
    after_keys(Case.two_wipes.keys() + rest, lesson_with(slow_orders + ["limit 10 specks"]))
  list = player.press("")
  expect verdicts(list) == ["✓ clean", "✗ 60 specks"]
  expect list.contains("With habits 2 and 3, you'd have kept 1 of 1 dish within the limit.")

  // Habits 1 and 3 would otherwise have won the tie.
  rows = dish_rows(player.press("h12"))
  expect rows[0].ends_with("0 specks ~ 1 speck ▲ worse") and rows[1].ends_with("~ 10 specks")
}

test "a clean dish comes first, even if that leaves another over the limit" {
  keys = "waaa_sdddsdsssddsss_wdwwwwdwwdasaaaaaaaaa_dddwwxcddddcaasssa_sssss_wwwa__ssszzzz_aa_wddddwwwwwddwddddwd_asaawaaaaaaaa_dssdddddddsssssddsd_awaaawaawawwwwdddddasssssss_aaaa_wwwwwwdwdwxaassssssss_wdwwddwdwwwdaassssasssaaaaaa_wwdwddwwdwwddw_ddsddwd_asaaaa"
  var player = after_keys(keys, lesson_with(slow_orders + ["limit 10 specks"]))
  list = player.press("")
  expect list.contains("With habit 2, you'd have kept 1 of 2 dishes within the limit.")

  rows = dish_rows(player.press("h123"))
  expect rows[0].ends_with("Tomato soup 0 specks ~ 1 speck ▲ worse")
  expect rows[1].ends_with("~ 7 specks") and rows[2].ends_with("~ 5 specks")
}

test "the largest limit fits on the screen, with the dishes that are over it" {
  worst = sources_at(1_000_000_000) + cleaning_at(0) + ["touch pan -> plate 100%"]
  var player = after_round(rounds.careless, lesson_with(worst + ["limit 1000000000 specks"]))
  list = player.press("")
  expect unwrapped(list)
    .contains("Sesame was over the limit of 1,000,000,000 specks in 1 of 8 sesame-free dishes.")
  expect list.contains("✗ 1,105,341,531 specks") and list.contains("q quit")
  expect not list.contains("…") and not player.press("h").contains("…")
}

test "on any shift, the limit changes each dish's mark and the counts, but never its specks" (
  detours: List<(u8, Errand)>,
  washer: Percent?,
  dish: u8,
  is_just_under: Bool,
) {
  set_time_limit(120s)
  changes = washer_at(washer else 100) + ["shift 5 minutes"]
  (round, unlimited) = (with_detours(detours), lesson_with(changes))
  amounts = Review.new(unlimited, rounds.work(round, unlimited.service)).outcomes
    .filter(outcome => outcome.serving.order.recipe is not :sesame)
    .map(outcome => outcome.amount)

  // The limit is at one of the dishes, or one speck under it.
  choices = [1] + amounts.filter(amount => amount > 1)
  limit = max(choices[dish % choices.size] - if is_just_under { 1 } else { 0 }, 1)
  var player = after_round(round, lesson_with(changes + ["limit {limit} specks"]))
  list = player.press("")
  expect verdicts(list) == amounts.map(amount => match amount {
    0 => "✓ clean"
    _ if amount <= limit => "~ {words.specks(amount)}"
    else => "✗ {words.specks(amount)}"
  })

  over = amounts.count(amount => amount > limit)
  expect list.contains("limit of {words.specks(limit)} in {over} of {amounts.size} ") == (over > 0)
  expect list.contains("No dish was over") == (over == 0 and amounts.sum() > 0)

  // With no habit ticked, both columns of the habits screen are the shift as it was served.
  ticked = marks_on(player.press("h")).ticked
  expect over > 0 or ticked.is_empty()
  for i, row in dish_rows(player.press(ticked.map(number => "{number}").join(""))) {
    shown = "{if 0 < amounts[i] <= limit { "~ " } else { "" }}{words.specks(amounts[i])}"
    expect row.ends_with(" {shown} {shown}")
  }
}
