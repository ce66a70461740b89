// The films of the whole shift, of a fix and of habits.
import ./investigation { investigate }
import ./lesson
import ./testing/cases { Case }
import ./testing/lessons { lesson_with, no_sesame }
import ./testing/players { after_round, down, left, right }
import ./testing/rounds { careless, work }
import ./testing/screens { side_panel }

test "the whole shift plays back with the sesame in color" {
  var player = after_round(careless)
  expect player.press("v").contains("20,000")
  expect not player.text_in(palette.heat(1000)).contains("your hands")
  expect player.watch(1200ms).contains("You picked up pan 4.")
  expect player.text_in(palette.heat(1000)).contains("your hands")

  paused = player.press(" ")
  expect player.watch(1s) == paused
  expect player.press(right.repeat(200)).contains("11:10:00")
  expect player.press("\x1b").contains("THE SHIFT IS OVER")
}

test "the film of the shift counts the specks on the things that have the most" {
  worked = work(careless)
  var player = after_round(careless)
  _ = player.press("v")
  for skips in 1..40 {
    scene = worked.scenes[5 * skips]
    levels = sesame.replay(lesson.standard.rules, worked.effects()[..scene.count])
    heaviest = levels.carriers().sorted_by(thing => -levels.on(thing)).first_items(14)
    screen = player.press(right)
    expect screen.contains("THE WHOLE SHIFT  {words.clock(scene.kitchen.clock)}")
    expect side_panel(screen)[1..=heaviest.size]
      == heaviest.map(thing => "{words.label(thing)} {levels.on(thing).with_commas()}")
  }
}

test "at its end, a film has the last tally, and can be stepped back or started again" {
  var player = Case.hasty.played()
  end = player.press("v" + right.repeat(200))
  expect end.contains("THE WHOLE SHIFT  11:10:00")
  expect side_panel(end)[1] == "plate 2 18,879"
  expect side_panel(end)[14..] == ["pan 2 929", "and 7 more"]

  expect player.press(left).contains("THE WHOLE SHIFT  11:09:52")
  expect player.press(right) == end
  again = player.press("_")
  expect again.contains("THE WHOLE SHIFT  11:00:00") and again.contains("Space pause")
}

test "the film of a suggestion makes each of its changes in its turn, and ends clean" {
  review = Review.new(lesson.standard, work(careless))
  [first, changes] =
    investigate(review, review.shift.servings[5]).suggestions else panic("two ways")
  expect changes.size == 5

  var player = after_round(careless)
  _ = player.open_rewind(5)
  var screen = player.press(down.repeat(first.size) + "\r")
  for _ in 0..60 {
    now = screen.lines()[0].words().last() else panic("the title has a clock")
    made = changes.filter(fix => words.clock(fix.time) < now)
    expect screen.lines().filter(line => line.contains("This time")).map(line => "{line.trim()}")
      == made.last_items(3)
        .map(fix => "{words.clock(fix.time)} This time, you {words.remedy(fix.remedy)}.")
    screen = player.press(right)
  }

  expect screen.contains("WITH THE FIX  11:04:30")
  expect screen.contains("Now plate 4 goes out with 0 specks, in place of 514.")
}

test "the film of habits names each added step as it comes, through the whole shift" {
  var player = Case.hasty.played()
  var screen = player.press("h\r")
  expect screen.contains("WITH HABITS 1 AND 3  11:00:00") and not screen.contains("This time")
  expect screen.contains("The time that the added steps take is left out.")

  var named = List<Text>()
  while screen.contains("Space pause") {
    screen = player.watch(100ms)
    for line in screen.lines().filter(shown => shown.contains("This time")) {
      if named.has("{line.trim()}") { continue }
      expect line.trim().first_bytes(8) < (screen.lines()[0].words().last() else "")
      named.push(line.trim())
    }
  }

  expect named[1..3] == [
    "11:02:44 This time, you wash hands and red tray.",
    "11:02:44 This time, you change your cloth.",
  ]
  expect ["wash hands", "change your cloth"].map(step => named.join("").count(step)) == [8, 2]
  expect screen.contains("11:10:00")
  expect player.press("\x1b").contains("1 [x]")
}

test "the film of habits counts the specks of the shift with just the ticked ones" {
  worked = Case.hasty.shift()
  replayed = Rerun.new(worked, [:wash_for_dishes, :scrub_pass])
  var player = Case.hasty.played()
  _ = player.press("h34\r")
  for skips in 1..worked.scenes.size / 5 {
    count = replayed.counts[worked.scenes[5 * skips].count]
    levels = sesame.replay(lesson.standard.rules, replayed.effects[..count])
    heaviest = levels.carriers().sorted_by(thing => -levels.on(thing)).first_items(14)
    expect side_panel(player.press(right))[1..=heaviest.size]
      == heaviest.map(thing => "{words.label(thing)} {levels.on(thing).with_commas()}")
  }

  expect player.press("").contains("This time, you scrub the pass counter.")
  expect player.text_in(palette.heat(1000)).contains("∴")
}

test "with no habit ticked, there's no film" {
  var player = Case.hasty.played(lesson_with(no_sesame))
  expect player.press("h") == player.press("\r")
  expect player.press("2\r").contains("WITH HABIT 2")
}
