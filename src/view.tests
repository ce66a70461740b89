import ./rules { Percent, Rules }
import ./testing/lessons { cleaning_at, lesson_with, no_sesame, soap_at }
import ./testing/players { Player, after_round, down, key_for, keys_to_repeat, left, right }
import ./testing/rounds { Errand, careful, careless, nearly_careful }
import ./testing/screens { rows_of }

test "the briefing comes first, and can be read again without losing the shift" {
  var player = Player.new()
  expect player.press("").contains("You're the new dishwasher")
  expect player.press("\rz").contains("11:00:05")
  expect player.press("?z").contains("You're the new dishwasher")
  expect player.press("\r").contains("11:00:05")
}

test "the briefing's second page explains the habits, and both pages fit" {
  var player = Player.new()
  first = player.press("")
  second = player.press("h")
  expect first.contains("which takes longer.") and first.contains("h about habits")
  expect Habit.all.all(habit => second.contains("{habit.number} {habit.title}."))
  expect second.contains("the further habits") and second.contains("any that you just practiced")
  expect second.contains("It never stops you.") and second.contains("h about the shift")
  expect not first.contains("…") and not second.contains("…")
  expect player.press("h") == first
  expect player.press("h\r").contains("10:00 left") and player.press("?") == first
}

test "the screen says what Space would do, what it did, and why it can't" {
  var player = Player.new()
  expect player.press("\r\x1b[Aaaa").contains("Space pick up dirty pans 3s")
  screen = player.press(" ")
  expect screen.contains("You pick up dirty pans.") and screen.contains("Next: stack these")
  expect player.press(" ").contains("Your hands are full.")
  expect not player.press("s").contains("Your hands are full.")
}

test "orders pile up, and the cook says why" {
  var player = Player.new()
  screen = player.press("\r" + "z".repeat(80))
  expect ["SESAME ALLERGY", "and 2 more", "Cook: I need a clean pan!"].all(
    part => screen.contains(part)
  )
}

test "quitting is confirmed" {
  var player = Player.new()
  _ = player.press("\rqn")
  expect not player.session.has_quit()
  _ = player.press("qy")
  expect player.session.has_quit()
}

test "the shift waits while the terminal is too small" {
  var player = Player.new()
  _ = player.press("\r")
  player.session.resize((70, 24))
  expect player.press("").contains("Please enlarge")
  _ = player.press("z")
  player.session.resize((80, 24))
  expect player.press("").contains("11:00:00")
}

test "until it's over, a shift looks the same with sesame as without" {
  var with_sesame = Player.new()
  var without = Player.new(lesson_with(no_sesame))
  var key = "\r"
  for command in rounds.commands_to_repeat(careless) {
    expect with_sesame.press(key) == without.press(key)
    expect with_sesame.frame().runs() == without.frame().runs()
    key = key_for(command)
  }

  expect with_sesame.press(key).contains("Sesame reached 8 of 8 dishes")
  expect without.press(key).contains("Every sesame-free dish that went out was clean.")
}

test "no keys show the sesame during the shift" (choices: List<u8>) {
  var with_sesame = Player.new()
  var without = Player.new(Lesson { ..lesson.standard, rules: Rules {} })
  keys = ["w", "a", "s", "d", " ", "c", "x", "v", "r", "n", "?", "\r", "\x1b", left, down]

  // She starts with sesame on her hands, and has too few keys to reach the end of the shift.
  for key in ["\r", "waaa "] + choices.first_items(25).map(choice => keys[choice % keys.size]) {
    expect with_sesame.press(key) == without.press(key)
    expect with_sesame.frame().runs() == without.frame().runs()
    expect not with_sesame.frame().runs().any(row => row.any(part => part.style.reverse))
  }
}

test "the arrows walk as w, a, s and d do" {
  (arrow, letter) = each(("\x1b[A", "w"), (left, "a"), (down, "s"), (right, "d"))
  var by_arrow = Player.new(), by_letter = Player.new()
  expect by_arrow.press("\r{arrow}") == by_letter.press("\r{letter}")
}

test "the list shows which dishes were affected" {
  var player = after_round(nearly_careful)
  screen = player.press("")
  expect screen.contains("Sesame reached 7 of 8 dishes") and screen.contains("3 went to a guest")
  expect ["✗", "✓ clean", "in the recipe"].map(mark => screen.count(mark)) == [7, 1, 4]
}

test "each row of the list has its dish's time, guest, plate and specks" {
  var player = after_round(nearly_careful)
  rows = rows_of(player.press(""))
  expect rows[8..11] == [
    "11:00:21 Sesame noodles plate 5 in the recipe",
    "11:01:10 Tomato soup plate 6 ✓ clean",
    "11:03:02 Pea risotto allergic plate 1 ✗ 28 specks",
  ]
}

// Sesame can only get from the prep counter, by the cloth and the pass counter, onto a plate.
const one_speck_rules = """
  source counter 100
  touch counter -> cloth 100%
  touch cloth -> counter 100%
  touch counter -> plate 1%
  shift 2 minutes
  orders every 50 seconds
  order sesame Halva
  order allergy Leek soup
  """

test "a single speck is listed, and has a route and a fix" {
  var player = after_round(careless, lesson.parse(one_speck_rules))
  screen = player.press("")
  expect screen.contains("Sesame reached 1 of 1 dish ") and screen.contains("1 went to a guest")
  expect screen.contains("✗ 1 speck\n") and screen.count("clean") == 1
  expect screen.contains("you'd have kept 1 of 1 affected dish clean.")
  expect player.press("\r").contains("1 speck in Leek soup  SESAME ALLERGY")
  expect player.press("").contains("the plate stays clean")
}

test "a second shift has the same rules as the first, and none of its sesame" {
  loaded = lesson.parse(one_speck_rules)
  var player = after_round(careless, loaded)
  first = player.press("")
  expect player.press("ny").contains("2:00 left")
  expect player.press(keys_to_repeat(careless, loaded)) == first
}

test "a careful shift is praised, and an empty one isn't" {
  var player = after_round(careful)
  expect player.press("").contains("Every sesame-free dish that went out was clean.")
  expect player.press("ny").contains("10:00 left")
  expect player.press("fy").contains("there's no plate to judge")
}

test "no keys break the review, whatever the shift and the soap" (
  detours: List<(u8, Errand)>,
  soap: Percent,
  choices: List<u8>,
) {
  set_time_limit(120s)
  loaded = lesson_with(cleaning_at(soap) + ["shift 3 minutes"])
  var player = after_round(rounds.with_detours(detours), loaded)
  keys = ["\r", "\r", "\x1b", left, left, right, down, " ", "r", "v"]
  for choice in choices {
    _ = player.press(keys[choice % keys.size])
    screen = player.watch(100ms * (choice / 16))
    expect screen.contains("Esc back") or screen.contains("THE SHIFT IS OVER")
  }
}
