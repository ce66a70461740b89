// What a rewind says when it has no fix to show.
import ./cases { Case }
import ./lesson { Lesson, Limit }
import ./players { Player, down }

const no_fix: Text = "No fix was found that removes every speck."
const with_habit: Text = "With habit 1, this dish would have had 2 specks, in place of 205."

// The lines between the rewind's narration and its keys.
fn lines_below(screen: Str) -> List<Text> {
  screen.lines()[19..23].filter(line => not line.is_blank()).map(line => "{line.trim()}")
}

// The short shift with a weak washer, on the list with the risotto chosen.
fn at_the_risotto(limit: Limit) -> Player {
  var player = Player.new(Lesson { ..Case.weak_washer.lesson(), limit })
  _ = player.work("\r" + Case.two_trips.keys())
  _ = player.press(down.repeat(2))
  player
}

test "with no fix, the rewind says that a habit would have kept the dish within the limit" {
  limit = each(100, 2)
  var player = at_the_risotto(limit)
  screen = player.press("\r")
  expect lines_below(screen) == [no_fix, with_habit, "That's within the limit of {limit} specks."]
  expect not screen.contains("✂") and player.press("\r") == screen
}

test "a dish that would still be affected isn't said to be within the limit" {
  var player = at_the_risotto(each(1, 0))
  expect lines_below(player.press("\r")) == [no_fix, with_habit]
}

test "if no habit is recommended, the rewind names none" {
  var player = at_the_risotto(205)
  expect player.press("").contains("~ 205 specks")
  expect lines_below(player.press("\r")) == [no_fix]
}
