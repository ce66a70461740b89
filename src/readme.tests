// Works the examples in README.md, which are written out here. Change both together.
import ./lesson
import ./testing/cases { Case }
import ./testing/players { after_keys }
import ./testing/screens { dish_rows, rows_of, side_panel }

test "the short shift leads to the risotto's specks, its route, its fix and a habit" {
  var player = Case.short.played()
  list = player.press("")
  expect dish_rows(list) == [
    "11:00:21 Sesame noodles plate 5 in the recipe",
    "11:01:10 Tomato soup plate 6 ✓ clean",
    "11:02:22 Pea risotto allergic plate 7 ✗ 203 specks",
  ]
  expect list.contains("With habit 1, you'd have kept 1 of 1 affected dish clean.")

  rewind = player.press("\r")
  expect side_panel(rewind)[1..10] == [
    "plate 7",
    "↑ 11:02:22 +203",
    "pan 1",
    "↑ 11:01:38 +342",
    "your hands",
    "✂ 11:00:38 break here",
    "↑ 11:00:04 +4,000",
    "pan 2",
    "* 11:00:00 +20,000",
  ]
  expect rewind.contains("FIX 1 OF 1  Replayed with this one change, the plate stays clean.")
  expect rewind.contains("1. 11:00:38 wash your hands before you picked up pan 3")

  _ = player.press("\x1b")
  habits = player.press("h")
  expect rows_of(habits).has("1 [x] Wash before taking clean dishes 1 recommended")
  expect dish_rows(habits)[1].ends_with("203 specks 0 specks")
  expect player.press("py").contains("Practice: wash for clean dishes\n")
}

test "the instructor's file loads, and lets sesame reach a dish" {
  file = """
    source pan 20000
    touch pan -> hands 20%
    touch hands -> pan 10%
    touch pan -> plate 40%
    clean hands with soap 100%
    clean pan with washer 99%
    limit 100 specks
    shift 10 minutes
    orders every 50 seconds
    order allergy Pea risotto
    """
  var player = after_keys(Case.short.keys(), lesson.parse(file))
  expect player.press("").contains("Sesame was over the limit of 100 specks in 1 of 3")
}
