// What a rewind says when it has no fix to show.
import ./habits { Habit }
import ./lesson { Limit }
import ./rules { Percent }
import ./words
import ./testing/cases { Case }
import ./testing/lessons { lesson_with, soap_at, washer_at, weak_washer }
import ./testing/players { Player, after_round }
import ./testing/rounds { Errand, careless, with_detours }
import ./testing/screens { dish_rows, marks_on }

const no_fix: Text = "No fix was found that removes every speck."
const with_habit: Text = "With habit 1, this dish would have had 2 specks, in place of 205."

// The lines between the rewind's narration and its keys.
fn lines_below(screen: Str) -> List<Text> {
  screen.lines()[19..23].filter(line => not line.is_blank()).map(line => "{line.trim()}")
}

const risotto = 2  // This is its row in the short shift's list.

test "with no fix, the rewind says that a habit would have kept the dish within the limit" {
  limit = each(100, 2)
  var player = Case.short.played(lesson_with(weak_washer + ["limit {limit} specks"]))
  screen = player.open_rewind(risotto)
  expect lines_below(screen) == [no_fix, with_habit, "That's within the limit of {limit} specks."]
  expect not screen.contains("✂") and player.press("\r") == screen
}

test "a dish that would still be affected isn't said to be within the limit" {
  var player = Case.short.played(lesson_with(weak_washer + ["limit {each(1, 0)} specks"]))
  expect lines_below(player.open_rewind(risotto)) == [no_fix, with_habit]
}

test "if no habit is recommended, the rewind names none" {
  var player = Case.short.played(lesson_with(weak_washer + ["limit 205 specks"]))
  expect player.press("").contains("~ 205 specks")
  expect lines_below(player.open_rewind(risotto)) == [no_fix]
}

test "a habit's one speck is worded as one, and so is the limit's" {
  var player = Case.short.played(lesson_with(weak_washer + ["source pan 15000", "limit 1 speck"]))
  expect player.press("").contains("✗ 154 specks")
  expect lines_below(player.press("\r"))[1..] == [
    "With habit 1, this dish would have had 1 speck, in place of 154.",
    "That's within the limit of 1 speck.",
  ]
}

test "with the most sesame, all three lines can still be read on the smallest screen" {
  loaded = lesson_with(weak_washer + ["source pan 1000000000", "limit 10000000 specks"])
  var player = after_round(careless, loaded)
  screen = player.press("\r")
  expect lines_below(screen) == [
    no_fix,
    "With habit 1, this dish would have had 1,122,602 specks, in place of",
    "13,629,091.",
    "That's within the limit of 10,000,000 specks.",
  ]
  expect screen.contains("Esc back")
}

// A sesame-free dish's two figures on the habits screen.
data Figures { served: Size, with_habits: Size }

// Reads the habits screen with just the recommended habits ticked, and goes back to the list.
fn read_recommendation(edit player: Player) -> (List<Habit>, List<Figures>) {
  marks = marks_on(player.press("h"))
  others = marks.ticked.filter(number => not marks.recommended.has(number))
  screen = player.press(others.map(number => "{number}").join(""))
  _ = player.press("\x1b")
  figures = dish_rows(screen).map(line => {
    [served, with_habits] = line.replace(",", "").words().filter_map(word => word.to_int()) else {
      panic("two figures in '{line}'")
    }

    Figures { served, with_habits }
  })

  (Habit.all.filter(habit => marks.recommended.has(habit.number)), figures)
}

fn due_with_no_fix(habits: [Habit], dish: Figures, limit: Limit) -> Text {
  if dish.with_habits >= dish.served { return no_fix }
  told = "{no_fix} With {words.habit_list(habits)}, this dish would have had {words.specks(dish.with_habits)}, in place of {dish.served.with_commas()}."
  if limit == 0 or dish.served <= limit or dish.with_habits > limit { return told }
  "{told} That's within the limit of {words.specks(limit)}."
}

test "on any shift, a rewind has a fix, or else all that the habits screen shows to have helped" (
  detours: List<(u8, Errand)>,
  ticks: [Bool; 4],
  washer: Percent?,
  soap: Percent?,
  limit_digits: u8,
  has_most_sesame: Bool,
) {
  set_time_limit(120s)
  limit: Limit = 10.pow(limit_digits % 10) - 1
  var changes = washer_at(washer else 99) + soap_at(soap else 100)
  changes += ["shift 5 minutes", "limit {limit} specks"]

  // This makes the lines too long for one row.
  if has_most_sesame { changes.push("source pan 1000000000") }
  loaded = lesson_with(changes)

  // After a practice, the habits screen starts with more than the recommended habits ticked.
  practiced = Habit.all.filter(habit => ticks[Int(habit)])
  var player = after_round(with_detours(detours), loaded, practiced)
  rows = dish_rows(player.press(""))
  (habits, figures) = read_recommendation(edit player)

  var dishes_seen = 0
  for row, line in rows {
    if line.contains("in the recipe") { continue }
    dish = figures[dishes_seen]
    dishes_seen += 1
    if dish.served == 0 { continue }

    screen = player.open_rewind(row)
    if screen.contains("FIX 1 OF") {
      expect not ["No fix", "habit", "limit"].any(part => screen.contains(part))
    } else {
      expect lines_below(screen).join(" ") == due_with_no_fix(habits, dish, limit)
      expect not screen.contains("✂") and player.press("\r") == screen
    }

    _ = player.press("\x1b")
  }
}
