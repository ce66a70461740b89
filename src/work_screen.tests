// The screen of an ordinary shift.
import ./lesson { Lesson }
import ./rules { Rules }
import ./testing/cases { Case }
import ./testing/lessons { lesson_with, no_sesame }
import ./testing/players { Player, down, key_for, left, right }
import ./testing/rounds { careless }
import ./testing/screens { next_line_on }

test "the screen says what Space would do, what it did, and why it can't" {
  var player = Player.new()
  expect player.press("\r\x1b[Aaaa").contains("Space pick up dirty pans 3s")
  screen = player.press(" ")
  expect screen.contains("You pick up dirty pans.") and screen.contains("Next: stack these")
  expect player.press(" ").contains("Your hands are full.")
  expect not player.press("s").contains("Your hands are full.")
}

test "each messy counter is marked, shouted about and named in the line, until it's wiped" {
  var player = Player.new()
  both = player.press("\r" + Case.short.keys())
  expect both.count("MESSY") == 2
  expect both.contains("Wipe my PREP!") and both.contains("Wipe the PASS!")
  expect next_line_on(both) == "wipe the PREP counter."

  one = player.press("saaaaaaawc")
  expect one.count("MESSY") == 1
  expect not one.contains("Wipe my PREP!") and one.contains("Wipe the PASS!")
  expect next_line_on(one) == "wipe the PASS."
}

test "news of a dish stays while she walks, but a step clears a refusal" {
  (ding, refusal) = ("Ding! Sesame noodles goes out.", "Walk into the door to open it.")
  var player = Player.new()
  served = player.press("\rzzzzz")
  expect served.contains(ding) and served.contains("All caught up.")

  walked = player.press("ddddd")
  expect walked.contains(ding) and walked.contains("11:00:30")
  refused = player.press("_")
  expect refused.contains(refusal) and refused.contains("11:00:30")
  cleared = player.press("a")
  expect not cleared.contains(refusal) and cleared.contains("11:00:31")
}

test "orders pile up, and the cook says why" {
  var player = Player.new()
  screen = player.press("\r" + "z".repeat(80))
  expect ["SESAME ALLERGY", "and 2 more", "Cook: I need a clean pan!"].all(
    part => screen.contains(part)
  )
}

test "the arrows walk as w, a, s and d do" {
  (arrow, letter) = each(("\x1b[A", "w"), (left, "a"), (down, "s"), (right, "d"))
  var by_arrow = Player.new(), by_letter = Player.new()
  expect by_arrow.press("\r{arrow}") == by_letter.press("\r{letter}")
}

test "until it's over, a shift looks the same with sesame as without" {
  var with_sesame = Player.new()
  var without = Player.new(lesson_with(no_sesame))
  var key = "\r"
  for command in rounds.commands_to_repeat(careless) {
    expect with_sesame.press(key) == without.press(key)
    expect with_sesame.frame().runs() == without.frame().runs()
    key = key_for(command)
  }

  expect with_sesame.press(key).contains("Sesame reached 8 of 8 dishes")
  expect without.press(key).contains("Every sesame-free dish that went out was clean.")
}

test "no keys show the sesame during the shift" (choices: List<u8>) {
  var with_sesame = Player.new()
  var without = Player.new(Lesson { ..lesson.standard, rules: Rules {} })
  keys = ["w", "a", "s", "d", " ", "c", "x", "v", "r", "n", "?", "\r", "\x1b", left, down]

  // She starts with sesame on her hands, and has too few keys to reach the end of the shift.
  for key in ["\r", "waaa "] + choices.first_items(25).map(choice => keys[choice % keys.size]) {
    expect with_sesame.press(key) == without.press(key)
    expect with_sesame.frame().runs() == without.frame().runs()
    expect not with_sesame.frame().runs().any(row => row.any(part => part.style.reverse))
  }
}
