import ./rules { Percent, Rules }
import ./testing/lessons { cleaning_at, lesson_with, no_sesame, soap_at }
import ./testing/players { Player, after_round, down, key_for, keys_to_repeat, left, right }
import ./testing/rounds { Errand, careful, careless, nearly_careful }
import ./testing/screens { rows_of }

test "the briefing comes first, and can be read again without losing the shift" {
  var player = Player.new()
  expect player.press("").contains("You're the new dishwasher")
  expect player.press("\rz").contains("11:00:05")
  expect player.press("?z").contains("You're the new dishwasher")
  expect player.press("\r").contains("11:00:05")
}

test "the briefing's second page explains the habits, and both pages fit" {
  var player = Player.new()
  first = player.press("")
  second = player.press("h")
  expect first.contains("which takes longer.") and first.contains("h about habits")
  expect Habit.all.all(habit => second.contains("{habit.number} {habit.title}."))
  expect second.contains("the further habits") and second.contains("any that you just practiced")
  expect second.contains("It never stops you.") and second.contains("h about the shift")
  expect not first.contains("…") and not second.contains("…")
  expect player.press("h") == first
  expect player.press("h\r").contains("10:00 left") and player.press("?") == first
}

test "the screen says what Space would do, what it did, and why it can't" {
  var player = Player.new()
  expect player.press("\r\x1b[Aaaa").contains("Space pick up dirty pans 3s")
  screen = player.press(" ")
  expect screen.contains("You pick up dirty pans.") and screen.contains("Next: stack these")
  expect player.press(" ").contains("Your hands are full.")
  expect not player.press("s").contains("Your hands are full.")
}

test "orders pile up, and the cook says why" {
  var player = Player.new()
  screen = player.press("\r" + "z".repeat(80))
  expect ["SESAME ALLERGY", "and 2 more", "Cook: I need a clean pan!"].all(
    part => screen.contains(part)
  )
}

test "quitting is confirmed" {
  var player = Player.new()
  _ = player.press("\rqn")
  expect not player.session.has_quit()
  _ = player.press("qy")
  expect player.session.has_quit()
}

test "the shift waits while the terminal is too small" {
  var player = Player.new()
  _ = player.press("\r")
  player.session.resize((70, 24))
  expect player.press("").contains("Please enlarge")
  _ = player.press("z")
  player.session.resize((80, 24))
  expect player.press("").contains("11:00:00")
}

test "until it's over, a shift looks the same with sesame as without" {
  var with_sesame = Player.new()
  var without = Player.new(lesson_with(no_sesame))
  var key = "\r"
  for command in rounds.commands_to_repeat(careless) {
    expect with_sesame.press(key) == without.press(key)
    expect with_sesame.frame().runs() == without.frame().runs()
    key = key_for(command)
  }

  expect with_sesame.press(key).contains("Sesame reached 8 of 8 dishes")
  expect without.press(key).contains("Every sesame-free dish that went out was clean.")
}

test "no keys show the sesame during the shift" (choices: List<u8>) {
  var with_sesame = Player.new()
  var without = Player.new(Lesson { ..lesson.standard, rules: Rules {} })
  keys = ["w", "a", "s", "d", " ", "c", "x", "v", "r", "n", "?", "\r", "\x1b", left, down]

  // She starts with sesame on her hands, and has too few keys to reach the end of the shift.
  for key in ["\r", "waaa "] + choices.first_items(25).map(choice => keys[choice % keys.size]) {
    expect with_sesame.press(key) == without.press(key)
    expect with_sesame.frame().runs() == without.frame().runs()
    expect not with_sesame.frame().runs().any(row => row.any(part => part.style.reverse))
  }
}

test "the arrows walk as w, a, s and d do" {
  (arrow, letter) = each(("\x1b[A", "w"), (left, "a"), (down, "s"), (right, "d"))
  var by_arrow = Player.new(), by_letter = Player.new()
  expect by_arrow.press("\r{arrow}") == by_letter.press("\r{letter}")
}

test "the list shows which dishes were affected" {
  var player = after_round(nearly_careful)
  screen = player.press("")
  expect screen.contains("Sesame reached 7 of 8 dishes") and screen.contains("3 went to a guest")
  expect ["✗", "✓ clean", "in the recipe"].map(mark => screen.count(mark)) == [7, 1, 4]
}

test "each row of the list has its dish's time, guest, plate and specks" {
  var player = after_round(nearly_careful)
  rows = rows_of(player.press(""))
  expect rows[8..11] == [
    "11:00:21 Sesame noodles plate 5 in the recipe",
    "11:01:10 Tomato soup plate 6 ✓ clean",
    "11:03:02 Pea risotto allergic plate 1 ✗ 28 specks",
  ]
}

// Sesame can only get from the prep counter, by the cloth and the pass counter, onto a plate.
const one_speck_rules = """
  source counter 100
  touch counter -> cloth 100%
  touch cloth -> counter 100%
  touch counter -> plate 1%
  shift 2 minutes
  orders every 50 seconds
  order sesame Halva
  order allergy Leek soup
  """

test "a single speck is listed, and has a route and a fix" {
  var player = after_round(careless, lesson.parse(one_speck_rules))
  screen = player.press("")
  expect screen.contains("Sesame reached 1 of 1 dish ") and screen.contains("1 went to a guest")
  expect screen.contains("✗ 1 speck\n") and screen.count("clean") == 1
  expect screen.contains("you'd have kept 1 of 1 affected dish clean.")
  expect player.press("\r").contains("1 speck in Leek soup  SESAME ALLERGY")
  expect player.press("").contains("the plate stays clean")
}

test "a second shift has the same rules as the first, and none of its sesame" {
  loaded = lesson.parse(one_speck_rules)
  var player = after_round(careless, loaded)
  first = player.press("")
  expect player.press("ny").contains("2:00 left")
  expect player.press(keys_to_repeat(careless, loaded)) == first
}

test "a careful shift is praised, and an empty one isn't" {
  var player = after_round(careful)
  expect player.press("").contains("Every sesame-free dish that went out was clean.")
  expect player.press("ny").contains("10:00 left")
  expect player.press("fy").contains("there's no plate to judge")
}

test "the whole shift plays back with the sesame in color" {
  var player = after_round(careless)
  expect player.press("v").contains("20,000")
  expect not player.text_in(palette.heat(1000)).contains("your hands")
  expect player.watch(1200ms).contains("You picked up pan 4.")
  expect player.text_in(palette.heat(1000)).contains("your hands")

  paused = player.press(" ")
  expect player.watch(1s) == paused
  expect player.press(right.repeat(200)).contains("11:10:00")
  expect player.press("\x1b").contains("THE SHIFT IS OVER")
}

test "the rewind steps back through each contact to the source" {
  var player = after_round(nearly_careful)
  expect player.press("\r").contains("The sesame is on plate 1.")
  for (told, carrier) in [
    ("You picked up plate 1.", "plate 1"),
    ("(30%) passed from the washer handle to your hands.", "your hands"),
    ("(15%) passed from your hands to the washer handle.", "washer handle"),
    ("2,880 specks (20%) passed from pan 2 to your hands.", "your hands"),
    ("That left 20,000 specks. This is the source.", "pan 2"),
    ("That left 20,000 specks. This is the source.", "pan 2"),
  ] {
    expect player.press(left).contains(told)
    expect player.text_in(palette.followed).contains(carrier)
  }

  expect player.press(right).contains("You put down pan 2.")
  expect player.press("rr").contains("The cook tipped the food from pan 1 onto plate 1.")
  expect player.press("r").contains("ROUTE 1 OF 3")
}

test "the rewind plays by itself, retracing her steps" {
  var player = after_round(nearly_careful)
  _ = player.press("\r")
  expect player.watch(6s).contains("•")
  screen = player.watch(40s)
  expect screen.contains("This is the source.") and screen.contains("Space play")
  expect player.press(" ").contains("The sesame is on plate 1.")
}

test "a plate that wasn't affected has no rewind" {
  var player = after_round(careful)
  expect player.press("\r{down}\r").contains("THE SHIFT IS OVER")
}

test "a fix is marked on the route, and can be watched" {
  var player = after_round(nearly_careful)
  screen = player.press("\r{down}")
  expect screen.contains("FIX 2 OF 3") and screen.contains("2. 11:00:55 scrub the washer handle")
  expect screen.contains("✂ 11:00:55") and screen.count("✂") == 1

  expect not player.press("\r").contains("This time")
  ending = player.watch(20s)
  expect ending.contains("This time, you scrub the washer handle.")
  expect ending.contains("Now plate 1 goes out with 0 specks, in place of 28.")
  expect player.press("\x1b").contains("FIX 2 OF 3")
}

test "fixes that only work together are listed together" {
  var player = after_round(careless)
  screen = player.press("\r{down}")
  expect screen.contains("these 2 changes in order")
    and screen.contains("change your cloth before you wiped the pass counter")
}

test "if the rules let nothing work, no fix is shown" {
  var player = after_round(careless, lesson_with(soap_at(0)))
  screen = player.press("\r\r")
  expect screen.contains("No fix was found") and not screen.contains("✂")
}

test "no keys break the review, whatever the shift and the soap" (
  detours: List<(u8, Errand)>,
  soap: Percent,
  choices: List<u8>,
) {
  set_time_limit(120s)
  loaded = lesson_with(cleaning_at(soap) + ["shift 3 minutes"])
  var player = after_round(rounds.with_detours(detours), loaded)
  keys = ["\r", "\r", "\x1b", left, left, right, down, " ", "r", "v"]
  for choice in choices {
    _ = player.press(keys[choice % keys.size])
    screen = player.watch(100ms * (choice / 16))
    expect screen.contains("Esc back") or screen.contains("THE SHIFT IS OVER")
  }
}
