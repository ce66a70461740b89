import ./lesson
import ./testing/rounds { careful, work }

test "with the built-in rules, a careful shift has nothing to answer for" {
  review = Review.new(lesson.standard, work(careful))
  expect review.outcomes.map(outcome => outcome.amount > 0)
    == review.outcomes.map(outcome => outcome.serving.order.recipe is :sesame)
  expect review.outcomes.size == 11 and review.shift.orders_waiting() == 1
}
