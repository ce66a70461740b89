// What the habits screen starts with after a practice shift, and where that leads.
import ./cases { Case }
import ./players { Marks, Player, marks_on, practicing }
import ./pupils { obey }

// Takes the short shift's advice, which is habit 1 alone, and follows that practice to its end.
fn after_first_advice() -> Player {
  var player = Case.two_trips.played()
  expect marks_on(player.press("h")) == Marks { ticked: [1], recommended: [1] }
  _ = player.press("py")
  _ = obey(edit player)
  expect player.press("").contains("Now: 8 of 8 affected")
  player
}

test "taking the advice twice gives a clean shift, and both habits stay ticked" {
  var player = after_first_advice()
  screen = player.press("h")
  expect marks_on(screen) == Marks { ticked: [1, 3], practiced: [1], recommended: [3] }
  expect screen.lines().count(line => line.ends_with(" 0 specks")) == 8

  _ = player.press("py")
  _ = obey(edit player)
  expect player.press("").contains("Now: 0 of 8 affected")
  expect marks_on(player.press("h")) == Marks { ticked: [1, 3], practiced: [1, 3] }
  expect player.press("\r").contains("THE SAME SHIFT, WITH HABITS 1 AND 3")
  _ = player.press("\x1b")
  expect player.press("py").contains("Practice: wash for clean dishes, careful wipe\n")
}

test "a practiced habit can be dropped, but reopening the screen ticks it again" {
  var player = after_first_advice()
  opened = player.press("h")
  expect marks_on(player.press("1")) == Marks { ticked: [3], practiced: [1], recommended: [3] }
  _ = player.press("\x1b")
  expect player.press("h") == opened

  _ = player.press("1py")
  _ = obey(edit player)
  expect marks_on(player.press("h")) == Marks { ticked: [1, 3], practiced: [3], recommended: [1] }
}

test "a habit that she practiced but didn't keep to can have both marks" {
  var player = practicing([:wash_for_dishes, :scrub_pass])
  list = player.work(Case.two_trips.keys())
  expect list.contains("✗ 203 specks")
  expect list.contains("With habit 1, you'd have kept 1 of 1 affected dish clean.")
  screen = player.press("h")
  expect marks_on(screen) == Marks { ticked: [1, 4], practiced: [1, 4], recommended: [1] }
  expect not screen.contains("…")
}

test "a practiced habit stays ticked even if its replay does harm, and that's marked" {
  var player = practicing([:wipe_pass_cleanly], Case.harm.lesson())
  _ = player.work(Case.harm.keys())
  screen = player.press("h")
  expect marks_on(screen) == Marks { ticked: [3], practiced: [3] }
  expect screen.words().list().join(" ").contains("Tomato soup 0 specks 1 speck ▲ worse")
}

test "practiced habits stay ticked when the washer is to blame" {
  var player = practicing([:wash_for_dishes, :wipe_pass_cleanly], Case.weak_washer.lesson())
  _ = obey(edit player)
  expect player.press("").contains("Now: 7 of 8 affected")
  expect marks_on(player.press("h")) == Marks { ticked: [1, 3], practiced: [1, 3] }
}
