// The briefing, the keys that work everywhere, and going from one screen to another.
import ./rules { Percent }
import ./testing/lessons { cleaning_at, lesson_with }
import ./testing/players { Player, after_round, down, keys_to_repeat, left, right }
import ./testing/rounds { Errand, careless }

test "the briefing comes first, and can be read again without losing the shift" {
  var player = Player.new()
  expect player.press("").contains("You're the new dishwasher")
  expect player.press("\rz").contains("11:00:05")
  expect player.press("?z").contains("You're the new dishwasher")
  expect player.press("\r").contains("11:00:05")
}

test "the briefing's second page explains the habits, and both pages fit" {
  var player = Player.new()
  first = player.press("")
  second = player.press("h")
  expect first.contains("which takes longer.") and first.contains("h about habits")
  expect Habit.all.all(habit => second.contains("{habit.number} {habit.title}."))
  expect second.contains("the further habits") and second.contains("any that you just practiced")
  expect second.contains("It never stops you.") and second.contains("h about the shift")
  expect not first.contains("…") and not second.contains("…")
  expect player.press("h") == first
  expect player.press("h\r").contains("10:00 left") and player.press("?") == first
}

test "quitting is confirmed" {
  var player = Player.new()
  _ = player.press("\rqn")
  expect not player.session.has_quit()
  _ = player.press("qy")
  expect player.session.has_quit()
}

test "the shift waits while the terminal is too small" {
  var player = Player.new()
  _ = player.press("\r")
  player.session.resize((70, 24))
  expect player.press("").contains("Please enlarge")
  _ = player.press("z")
  player.session.resize((80, 24))
  expect player.press("").contains("11:00:00")
}

// Sesame can only get from the prep counter, by the cloth and the pass counter, onto a plate.
const one_speck_rules = """
  source counter 100
  touch counter -> cloth 100%
  touch cloth -> counter 100%
  touch counter -> plate 1%
  shift 2 minutes
  orders every 50 seconds
  order sesame Halva
  order allergy Leek soup
  """

test "a single speck is listed, and has a route and a fix" {
  var player = after_round(careless, lesson.parse(one_speck_rules))
  screen = player.press("")
  expect screen.contains("Sesame reached 1 of 1 dish ") and screen.contains("1 went to a guest")
  expect screen.contains("✗ 1 speck\n") and screen.count("clean") == 1
  expect screen.contains("you'd have kept 1 of 1 affected dish clean.")
  expect player.press("\r").contains("1 speck in Leek soup  SESAME ALLERGY")
  expect player.press("").contains("the plate stays clean")
}

test "a second shift has the same rules as the first, and none of its sesame" {
  loaded = lesson.parse(one_speck_rules)
  var player = after_round(careless, loaded)
  first = player.press("")
  expect player.press("ny").contains("2:00 left")
  expect player.press(keys_to_repeat(careless, loaded)) == first
}

test "no keys break the review, whatever the shift and the soap" (
  detours: List<(u8, Errand)>,
  soap: Percent,
  choices: List<u8>,
) {
  set_time_limit(120s)
  loaded = lesson_with(cleaning_at(soap) + ["shift 3 minutes"])
  var player = after_round(rounds.with_detours(detours), loaded)
  keys = ["\r", "\r", "\x1b", left, left, right, down, " ", "r", "v"]
  for choice in choices {
    _ = player.press(keys[choice % keys.size])
    screen = player.watch(100ms * (choice / 16))
    expect screen.contains("Esc back") or screen.contains("THE SHIFT IS OVER")
  }
}
