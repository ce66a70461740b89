import ./cases { Case }
import ./helpers { hasty }
import ./lesson
import ./players { Player, after_shift }

fn list_after(case: Case) -> Text {
  var player = case.played()
  player.press("")
}

test "the list says how many affected dishes habits would have kept clean" {
  expect list_after(:hasty)
    .contains("With habits 1 and 3, you'd have kept 6 of 6 affected dishes clean.")
  expect list_after(:door).contains("With habit 2, you'd have kept 1 of 1 affected dish clean.")
}

test "a dish that habits would only have lessened isn't counted as kept clean" {
  text = lesson.standard_text.replace("plate   with washer  100%", "plate with washer 99%")
  var player = Player.new(lesson.parse(text))
  expect player.press("\r" + Case.hasty.keys()).contains("you'd have kept 1 of 6 affected dishes")

  // The soup was clean anyway.
  expect player.press("h").lines().count(line => line.ends_with(" 0 specks")) == 2
}

test "if habits would save no dish, the list doesn't say that they would" {
  screen = list_after(:weak_washer)
  expect screen.contains("Habits would only have lessened the sesame.")
    and not screen.contains("kept")
}

test "the list says when no habit was needed, or would have helped" {
  expect list_after(each(Case.no_sesame, :harm)).contains("No habit was needed.")

  // Sesame goes only from pan to plate, and the washer removes none.
  rules = """
    source pan 1000
    touch pan -> plate 10%
    shift 10 minutes
    orders every 50 seconds
    order allergy Soup
    """
  var player = after_shift(hasty, lesson.parse(rules))
  expect player.press("").contains("Habits wouldn't have helped.")
}
