// What the rewind shows: a dish's routes, its fixes, and what's said when it has none. Whether the
// fixes work as they're worded is checked in advice_model.tests.
import ./lesson
import ./rules { Percent }
import ./testing/cases { Case }
import ./testing/lessons { lesson_with, soap_at, washer_at, weak_washer }
import ./testing/players { Player, after_keys, after_round, down, left, right }
import ./testing/rounds { Errand, careful, careless, nearly_careful, with_detours, work }
import ./testing/screens { dish_rows, marks_on, side_panel, suggestions_on }

// --- The route ---

test "the rewind steps back through each contact to the source" {
  var player = after_round(nearly_careful)
  expect player.press("\r").contains("The sesame is on plate 1.")
  for (told, carrier) in [
    ("You picked up plate 1.", "plate 1"),
    ("(30%) passed from the washer handle to your hands.", "your hands"),
    ("(15%) passed from your hands to the washer handle.", "washer handle"),
    ("2,880 specks (20%) passed from pan 2 to your hands.", "your hands"),
    ("That left 20,000 specks. This is the source.", "pan 2"),
    ("That left 20,000 specks. This is the source.", "pan 2"),
  ] {
    expect player.press(left).contains(told)
    expect player.text_in(palette.followed).contains(carrier)
  }

  expect player.press(right).contains("You put down pan 2.")
  expect player.press("rr").contains("The cook tipped the food from pan 1 onto plate 1.")
  expect player.press("r").contains("ROUTE 1 OF 3")
}

test "the rewind plays by itself, retracing her steps" {
  var player = after_round(nearly_careful)
  _ = player.press("\r")
  expect player.watch(6s).contains("•")
  screen = player.watch(40s)
  expect screen.contains("This is the source.") and screen.contains("Space play")
  expect player.press(" ").contains("The sesame is on plate 1.")
}

test "a plate that wasn't affected has no rewind" {
  var player = after_round(careful)
  expect player.press("\r{down}\r").contains("THE SHIFT IS OVER")
}

test "the rewind tells each contact of each route, with its time and its specks" {
  round = each(careless, nearly_careful)
  review = Review.new(lesson.standard, work(round))
  row = each(2, 11)
  routes = investigate(review, review.shift.servings[row]).routes
  expect routes.size > 1

  var player = after_round(round)
  _ = player.open_rewind(row)
  for number, route in routes {
    for depth, leg in route {
      // A route opens as the dish goes out, so it's already at a contact that the cook made then.
      entry = review.shift.log[leg.since]
      is_showing = depth == 0 and entry.time == review.shift.servings[row].time
      screen = player.press(if is_showing { "" } else { left })
      time = words.clock(entry.time)
      expect screen.contains("REWIND  {time}") and screen.contains(words.event(entry.event))
      expect screen.contains(
        if leg.giver is some(giver) {
          percent = lesson.standard.rules.transfer(giver, leg.carrier)
          "{words.specks(leg.amount)} ({percent}%) passed from {words.name(giver)} to {words.name(leg.carrier)}."
        } else {
          "That left {words.specks(leg.amount)}. This is the source."
        }
      )

      panel = side_panel(screen).filter(line => not line.starts_with("✂")).join("\n")
      mark = if leg.giver is none { "*" } else { "↑" }
      expect panel.starts_with("ROUTE {number + 1} OF {routes.size}")
      expect panel.contains("{words.label(leg.carrier)}\n{mark} {time} +{leg.amount.with_commas()}")
    }

    _ = player.press("r")
  }
}

test "at a contact, the rewind shows the kitchen just after it" {
  // Her hands give all that they have to the first thing that they touch.
  var player = after_round(nearly_careful, lesson_with(["touch hands -> plate 100%"]))
  expect player.press("\r{left}").contains("(100%) passed from your hands to plate 1.")
  expect [1, 10, 100, 1000].all(specks => not player.text_in(palette.heat(specks)).contains("@"))
}

fn clock_on(screen: Str) -> Text {
  (_, some(rest)) = screen.cut_text("REWIND  ") else panic("this isn't the rewind")
  rest.first_bytes(8)
}

test "the key for later goes back to the dish as it's served, and no further" {
  var player = after_round(nearly_careful)
  expect clock_on(player.press("\r")) == "11:03:02"
  expect [right, left, right].map(key => clock_on(player.press(key)))
    == ["11:03:02", "11:02:13", "11:03:02"]
}

test "the rewind's clock only runs back, unless she asks for later" (choices: List<u8>) {
  set_time_limit(120s)
  short = lesson_with(["shift 4 minutes"])
  var player = after_round(each(careless, nearly_careful), short)
  var before = clock_on(player.press("\r"))
  for choice in choices.first_items(8) {
    // It plays for a while before each key. That stops it, and Space sets it going again.
    for _ in 0..choice / 4 {
      now = clock_on(player.watch(100ms))
      expect now <= before
      before = now
    }

    key = if choice % 2 == 0 { left } else { right }
    now = clock_on(player.press(key))
    expect if key == left { now <= before } else { now >= before }
    before = if player.press("").contains("This is the source") {
      now
    } else {
      clock_on(player.press(" "))
    }
  }
}

test "left to play, the rewind's clock never runs forward" {
  var player = after_round(each(careless, nearly_careful))
  _ = player.press("\r")
  times = List.filled_by(400, _ => clock_on(player.watch(100ms)))
  expect times.reversed().is_sorted() and player.press("").contains("This is the source")
}

// --- The fixes ---

test "a fix is marked on the route, and can be watched" {
  var player = after_round(nearly_careful)
  screen = player.press("\r{down}")
  expect screen.contains("FIX 2 OF 3") and screen.contains("2. 11:00:55 scrub the washer handle")
  expect screen.contains("✂ 11:00:55") and screen.count("✂") == 1

  expect not player.press("\r").contains("This time")
  ending = player.watch(20s)
  expect ending.contains("This time, you scrub the washer handle.")
  expect ending.contains("Now plate 1 goes out with 0 specks, in place of 28.")
  expect player.press("\x1b").contains("FIX 2 OF 3")
}

test "fixes that only work together are listed together" {
  var player = after_round(careless)
  screen = player.press("\r{down}")
  expect screen.contains("these 2 changes in order")
    and screen.contains("change your cloth before you wiped the pass counter")
}

test "a counter has to be scrubbed before the cook uses it, and not before her next chore" {
  var player = after_round(careless)
  expect player.press("\r")
    .contains("1. 11:01:09 scrub the pass counter before the cook served plate 6")
}

test "on the smallest screen, she can scroll to each change of a long suggestion" {
  var player = after_round(careless)
  var seen = player.open_rewind(5)
  for _ in 0..8 { seen += player.press(down) }
  for row in [
    "2. 11:01:06 wash your hands",
    "+ 11:01:06 change your cloth",
    "+ 11:01:36 wash hands and red tray",
    "+ 11:03:24 wash your hands",
    "+ 11:03:24 change your cloth",
  ] {
    expect seen.contains(row)
  }
}

// --- A fix for one dish mustn't harm another ---

const soup_first = "zzzzzwcssaaaa_wwdddddddczxaaaaaa_ssssssssdddddd_aa_wwwaaaawwa_sssssddd_wwwaawwa_sssss_wwwwwwwdddddddddddwd_zzzz"
const omelette_last = "ssd_wwwaaaa_sssssssddddddddddsd_waaas_aaaa_wwwwwwaaaaa_ddddddd_wwaacssssssss_wwwaaaawwa_sssss_wwwwwwwwddddddd_sddddwd_saaasaaaaaaaaa_wdddddddddddwdsaaawacssaaaaaaaa_ssssss_wwwwwwwdddddddddddwd_zzzz"

test "a fix that would put sesame in a later dish isn't suggested" {
  var player = after_keys(soup_first)
  player.enlarge()
  screen = player.open_rewind(1)
  expect screen.contains("38 specks in Tomato soup")
  expect suggestions_on(screen).map(rows => rows.map(row => (row.clock, row.advice))) == [
    [("11:01:07", "scrub the pass counter")],
    [("11:00:26", "scrub the prep counter")],
    [("11:01:04", "change your cloth")],
  ]
  expect screen.contains("FIX 1 OF 3")
}

test "a fix that would put sesame in an earlier dish isn't suggested, even within the limit" {
  var player = after_keys(omelette_last, lesson_with(["limit {each(0, 100)} specks"]))
  player.enlarge()
  screen = player.open_rewind(3)
  expect screen.contains("38 specks in Herb omelette")
  expect suggestions_on(screen).map(rows => rows.map(row => (row.clock, row.advice))) == [
    [("11:04:05", "scrub the pass counter")],
    [("11:00:50", "scrub the prep counter")],
    [("11:03:52", "change your cloth")],
  ]
}

test "a fix may add a speck to a dish that had one, unless that takes it over the limit" {
  (limit, is_suggested) = each((0, true), (1, false), (2, true))
  loaded = lesson_with(["clean hands with soap 99%", "limit {limit} specks"])
  var player = after_keys(omelette_last, loaded)
  player.enlarge()
  expect dish_rows(player.press(""))
    .any(row => row.contains("risotto") and row.contains(" 1 speck"))
  screen = player.open_rewind(3)
  expect screen.contains("2. 11:01:46 change your cloth before") == is_suggested
  expect suggestions_on(screen).sum(rows => rows.size) == if is_suggested { 4 } else { 3 }
}

// --- When there is no fix ---

test "if the rules let nothing work, no fix is shown" {
  var player = after_round(careless, lesson_with(soap_at(0)))
  screen = player.press("\r\r")
  expect screen.contains("No fix was found") and not screen.contains("✂")
}

const no_fix: Text = "No fix was found that removes every speck."
const with_habit: Text = "With habit 1, this dish would have had 2 specks, in place of 205."

// The lines between the rewind's narration and its keys.
fn lines_below(screen: Str) -> List<Text> {
  screen.lines()[19..23].filter(line => not line.is_blank()).map(line => "{line.trim()}")
}

const risotto = 2  // This is its row in the short shift's list.

test "with no fix, the rewind says that a habit would have kept the dish within the limit" {
  limit = each(100, 2)
  var player = Case.short.played(lesson_with(weak_washer + ["limit {limit} specks"]))
  screen = player.open_rewind(risotto)
  expect lines_below(screen) == [no_fix, with_habit, "That's within the limit of {limit} specks."]
  expect not screen.contains("✂") and player.press("\r") == screen
}

test "a dish that would still be affected isn't said to be within the limit" {
  var player = Case.short.played(lesson_with(weak_washer + ["limit {each(1, 0)} specks"]))
  expect lines_below(player.open_rewind(risotto)) == [no_fix, with_habit]
}

test "a dish that's already within the limit isn't said to be brought within it" {
  var player = Case.hasty.played(lesson_with(weak_washer + ["limit 400 specks"]))
  expect dish_rows(player.press(""))[2].contains("Pea risotto")
  expect dish_rows(player.press(""))[2].ends_with("~ 362 specks")
  expect lines_below(player.open_rewind(2))
    == [no_fix, "With habit 1, this dish would have had 2 specks, in place of 362."]

  _ = player.press("\x1b")
  expect lines_below(player.open_rewind(3)) == [
    no_fix,
    "With habit 1, this dish would have had 77 specks, in place of 906.",
    "That's within the limit of 400 specks.",
  ]
}

test "if no habit is recommended, the rewind names none" {
  var player = Case.short.played(lesson_with(weak_washer + ["limit 205 specks"]))
  expect player.press("").contains("~ 205 specks")
  expect lines_below(player.open_rewind(risotto)) == [no_fix]
}

test "a habit's one speck is worded as one, and so is the limit's" {
  var player = Case.short.played(lesson_with(weak_washer + ["source pan 15000", "limit 1 speck"]))
  expect player.press("").contains("✗ 154 specks")
  expect lines_below(player.press("\r"))[1..] == [
    "With habit 1, this dish would have had 1 speck, in place of 154.",
    "That's within the limit of 1 speck.",
  ]
}

test "with the most sesame, all three lines can still be read on the smallest screen" {
  loaded = lesson_with(weak_washer + ["source pan 1000000000", "limit 10000000 specks"])
  var player = after_round(careless, loaded)
  screen = player.press("\r")
  expect lines_below(screen) == [
    no_fix,
    "With habit 1, this dish would have had 1,122,602 specks, in place of",
    "13,629,091.",
    "That's within the limit of 10,000,000 specks.",
  ]
  expect screen.contains("Esc back")
}

// A sesame-free dish's two figures on the habits screen.
data Figures { served: Size, with_habits: Size }

// Reads the habits screen with just the recommended habits ticked, and goes back to the list.
fn read_recommendation(edit player: Player) -> (List<Habit>, List<Figures>) {
  marks = marks_on(player.press("h"))
  others = marks.ticked.filter(number => not marks.recommended.has(number))
  screen = player.press(others.map(number => "{number}").join(""))
  _ = player.press("\x1b")
  figures = dish_rows(screen).map(line => {
    [served, with_habits] = line.replace(",", "").words().filter_map(word => word.to_int()) else {
      panic("two figures in '{line}'")
    }

    Figures { served, with_habits }
  })

  (Habit.all.filter(habit => marks.recommended.has(habit.number)), figures)
}

fn due_with_no_fix(habits: [Habit], dish: Figures, limit: Limit) -> Text {
  if dish.with_habits >= dish.served { return no_fix }
  told = "{no_fix} With {words.habit_list(habits)}, this dish would have had {words.specks(dish.with_habits)}, in place of {dish.served.with_commas()}."
  if limit == 0 or dish.served <= limit or dish.with_habits > limit { return told }
  "{told} That's within the limit of {words.specks(limit)}."
}

test "on any shift, a rewind has a fix, or else all that the habits screen shows to have helped" (
  detours: List<(u8, Errand)>,
  ticks: [Bool; 4],
  washer: Percent?,
  soap: Percent?,
  limit_digits: u8,
  has_most_sesame: Bool,
) {
  set_time_limit(120s)
  limit: Limit = 10.pow(limit_digits % 10) - 1
  var changes = washer_at(washer else 99) + soap_at(soap else 100)
  changes += ["shift 5 minutes", "limit {limit} specks"]

  // This makes the lines too long for one row.
  if has_most_sesame { changes.push("source pan 1000000000") }
  loaded = lesson_with(changes)

  // After a practice, the habits screen starts with more than the recommended habits ticked.
  practiced = Habit.all.filter(habit => ticks[Int(habit)])
  var player = after_round(with_detours(detours), loaded, practiced)
  rows = dish_rows(player.press(""))
  (habits, figures) = read_recommendation(edit player)

  var dishes_seen = 0
  for row, line in rows {
    if line.contains("in the recipe") { continue }
    dish = figures[dishes_seen]
    dishes_seen += 1
    if dish.served == 0 { continue }

    screen = player.open_rewind(row)
    if screen.contains("FIX 1 OF") {
      expect not ["No fix", "habit", "limit"].any(part => screen.contains(part))
    } else {
      expect lines_below(screen).join(" ") == due_with_no_fix(habits, dish, limit)
      expect not screen.contains("✂") and player.press("\r") == screen
    }

    _ = player.press("\x1b")
  }
}
