// Checks the rewind and the films against what the review worked out.
import ./lesson
import ./palette
import ./rerun { Rerun }
import ./review { Review }
import ./sesame
import ./words
import ./testing/cases { Case }
import ./testing/lessons { lesson_with, no_sesame }
import ./testing/players { after_round, down, left, right }
import ./testing/rounds { careless, nearly_careful, work }
import ./testing/screens { side_panel }

test "the rewind tells each contact of each route, with its time and its specks" {
  round = each(careless, nearly_careful)
  review = Review.new(lesson.standard.rules, work(round))
  row = each(2, 11)
  routes = review.investigate(review.shift.servings[row]).routes
  expect routes.size > 1

  var player = after_round(round)
  _ = player.open_rewind(row)
  for number, route in routes {
    for depth, leg in route {
      // A route opens as the dish goes out, so it's already at a contact that the cook made then.
      entry = review.shift.log[leg.since]
      is_showing = depth == 0 and entry.time == review.shift.servings[row].time
      screen = player.press(if is_showing { "" } else { left })
      time = words.clock(entry.time)
      expect screen.contains("REWIND  {time}") and screen.contains(words.event(entry.event))
      expect screen.contains(
        if leg.giver is some(giver) {
          percent = lesson.standard.rules.transfer(giver, leg.carrier)
          "{words.specks(leg.amount)} ({percent}%) passed from {words.name(giver)} to {words.name(leg.carrier)}."
        } else {
          "That left {words.specks(leg.amount)}. This is the source."
        }
      )

      panel = side_panel(screen).filter(line => not line.starts_with("✂")).join("\n")
      mark = if leg.giver is none { "*" } else { "↑" }
      expect panel.starts_with("ROUTE {number + 1} OF {routes.size}")
      expect panel.contains("{words.label(leg.carrier)}\n{mark} {time} +{leg.amount.with_commas()}")
    }

    _ = player.press("r")
  }
}

test "at a contact, the rewind shows the kitchen just after it" {
  // Her hands give all that they have to the first thing that they touch.
  var player = after_round(nearly_careful, lesson_with(["touch hands -> plate 100%"]))
  expect player.press("\r{left}").contains("(100%) passed from your hands to plate 1.")
  expect [1, 10, 100, 1000].all(specks => not player.text_in(palette.heat(specks)).contains("@"))
}

test "the film of the shift counts the specks on the things that have the most" {
  worked = work(careless)
  var player = after_round(careless)
  _ = player.press("v")
  for skips in 1..40 {
    scene = worked.scenes[5 * skips]
    levels = sesame.replay(lesson.standard.rules, worked.effects()[..scene.count])
    heaviest = levels.carriers().sorted_by(thing => -levels.on(thing)).first_items(14)
    screen = player.press(right)
    expect screen.contains("THE WHOLE SHIFT  {words.clock(scene.kitchen.clock)}")
    expect side_panel(screen)[1..=heaviest.size]
      == heaviest.map(thing => "{words.label(thing)} {levels.on(thing).with_commas()}")
  }
}

test "the film of a suggestion makes each of its changes in its turn, and ends clean" {
  review = Review.new(lesson.standard.rules, work(careless))
  [first, changes] = review.investigate(review.shift.servings[5]).suggestions else panic("two ways")
  expect changes.size == 5

  var player = after_round(careless)
  _ = player.open_rewind(5)
  var screen = player.press(down.repeat(first.size) + "\r")
  for _ in 0..60 {
    now = screen.lines()[0].words().last() else panic("the title has a clock")
    made = changes.filter(fix => words.clock(fix.time) < now)
    expect screen.lines().filter(line => line.contains("This time")).map(line => "{line.trim()}")
      == made.last_items(3)
        .map(fix => "{words.clock(fix.time)} This time, you {words.remedy(fix.remedy)}.")
    screen = player.press(right)
  }

  expect screen.contains("WITH THE FIX  11:04:30")
  expect screen.contains("Now plate 4 goes out with 0 specks, in place of 514.")
}

test "the film of habits names each added step as it comes, through the whole shift" {
  var player = Case.hasty.played()
  var screen = player.press("h\r")
  expect screen.contains("WITH HABITS 1 AND 3  11:00:00") and not screen.contains("This time")
  expect screen.contains("The time that the added steps take is left out.")

  var named = List<Text>()
  while screen.contains("Space pause") {
    screen = player.watch(100ms)
    for line in screen.lines().filter(shown => shown.contains("This time")) {
      if named.has("{line.trim()}") { continue }
      expect line.trim().first_bytes(8) < (screen.lines()[0].words().last() else "")
      named.push(line.trim())
    }
  }

  expect named[1..3] == [
    "11:02:44 This time, you wash hands and red tray.",
    "11:02:44 This time, you change your cloth.",
  ]
  expect ["wash hands", "change your cloth"].map(step => named.join("").count(step)) == [8, 2]
  expect screen.contains("11:10:00")
  expect player.press("\x1b").contains("1 [x]")
}

test "the film of habits counts the specks of the shift with just the ticked ones" {
  worked = Case.hasty.shift()
  replayed = Rerun.new(worked, [:wash_for_dishes, :scrub_pass])
  var player = Case.hasty.played()
  _ = player.press("h34\r")
  for skips in 1..worked.scenes.size / 5 {
    count = replayed.counts[worked.scenes[5 * skips].count]
    levels = sesame.replay(lesson.standard.rules, replayed.effects[..count])
    heaviest = levels.carriers().sorted_by(thing => -levels.on(thing)).first_items(14)
    expect side_panel(player.press(right))[1..=heaviest.size]
      == heaviest.map(thing => "{words.label(thing)} {levels.on(thing).with_commas()}")
  }

  expect player.press("").contains("This time, you scrub the pass counter.")
  expect player.text_in(palette.heat(1000)).contains("∴")
}

test "with no habit ticked, there's no film" {
  var player = Case.hasty.played(lesson_with(no_sesame))
  expect player.press("h") == player.press("\r")
  expect player.press("2\r").contains("WITH HABIT 2")
}

fn clock_on(screen: Str) -> Text {
  (_, some(rest)) = screen.cut_text("REWIND  ") else panic("this isn't the rewind")
  rest.first_bytes(8)
}

test "the key for later goes back to the dish as it's served, and no further" {
  var player = after_round(nearly_careful)
  expect clock_on(player.press("\r")) == "11:03:02"
  expect [right, left, right].map(key => clock_on(player.press(key)))
    == ["11:03:02", "11:02:13", "11:03:02"]
}

test "the rewind's clock only runs back, unless she asks for later" (choices: List<u8>) {
  set_time_limit(120s)
  short = lesson_with(["shift 4 minutes"])
  var player = after_round(each(careless, nearly_careful), short)
  var before = clock_on(player.press("\r"))
  for choice in choices.first_items(8) {
    // It plays for a while before each key. That stops it, and Space sets it going again.
    for _ in 0..choice / 4 {
      now = clock_on(player.watch(100ms))
      expect now <= before
      before = now
    }

    key = if choice % 2 == 0 { left } else { right }
    now = clock_on(player.press(key))
    expect if key == left { now <= before } else { now >= before }
    before = if player.press("").contains("This is the source") {
      now
    } else {
      clock_on(player.press(" "))
    }
  }
}

test "left to play, the rewind's clock never runs forward" {
  var player = after_round(each(careless, nearly_careful))
  _ = player.press("\r")
  times = List.filled_by(400, _ => clock_on(player.watch(100ms)))
  expect times.reversed().is_sorted() and player.press("").contains("This is the source")
}
