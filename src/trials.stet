// What a set of habits would have done to a shift's dishes.
import ./habits { Habit, find_misses }
import ./rerun { Rerun, retold }
import ./review { Outcome, Review }
import ./sesame { Probe, specks }
import ./shift { Serving }

// `outcomes` has the review's dishes, as they'd have gone out with these habits.
pub type Trial { pub readonly habits: List<Habit>, pub readonly outcomes: List<Outcome> }

// The specks on a dish as it goes out, in the review's shift and rules, with just these habits.
spec fn specks_with(review: Review, habits: [Habit], serving: Serving) -> Int {
  log = review.shift.log
  misses = find_misses(review.shift.scenes, habits)
  moment = retold(log, habits, misses, serving.count).size
  specks(review.rules, retold(log, habits, misses, log.size), moment, serving.plate)
}

pub fn Trial.new(review: Review, habits: [Habit]) -> Trial {
  claim result.habits == habits and result.outcomes.size == review.outcomes.size
  claim every i, served in review.outcomes {
    result.outcomes[i].serving == served.serving
      and result.outcomes[i].amount == specks_with(review, habits, served.serving)
  }

  replayed = Rerun.new(review.shift, habits)
  servings = review.shift.servings
  probes =
    servings.map(serving => Probe { thing: serving.plate, count: replayed.counts[serving.count] })
  amounts = sesame.readings(review.rules, replayed.effects, probes)
  outcomes =
    List.filled_by(servings.size, i => Outcome { serving: servings[i], amount: amounts[i] })
  Trial { habits, outcomes }
}
