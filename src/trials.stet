// What each set of habits would have done to a shift's dishes, and which set to recommend.
import ./habits { Habit, all_sets, find_misses }
import ./harm
import ./lesson { Limit }
import ./rerun { Rerun, retold }
import ./review { Outcome, Review }
import ./sesame { Probe, specks }
import ./shift { Serving }

// `outcomes` has the review's dishes, as they'd have gone out with these habits.
pub type Trial { pub readonly habits: List<Habit>, pub readonly outcomes: List<Outcome> }

// The specks on a dish as it goes out, in the review's shift and rules, with just these habits.
pub spec fn specks_with_habits(review: Review, habits: [Habit], serving: Serving) -> Int {
  log = review.shift.log
  misses = find_misses(review.shift.scenes, habits)
  moment = retold(log, habits, misses, serving.count).size
  specks(review.rules, retold(log, habits, misses, log.size), moment, serving.plate)
}

// Each of the trial's results comes from replaying this review's shift with the trial's habits.
pub spec fn Trial.is_replay_of(self, review: Review) -> Bool {
  @outcomes.size == review.outcomes.size and every i, served in review.outcomes {
    @outcomes[i].serving == served.serving
      and @outcomes[i].amount == specks_with_habits(review, @habits, served.serving)
  }
}

pub fn Trial.new(review: Review, habits: [Habit]) -> Trial {
  claim result.habits == habits and result.is_replay_of(review)

  replayed = Rerun.new(review.shift, habits)
  servings = review.shift.servings
  probes =
    servings.map(serving => Probe { thing: serving.plate, count: replayed.counts[serving.count] })
  amounts = sesame.readings(review.rules, replayed.effects, probes)
  outcomes =
    List.filled_by(servings.size, i => Outcome { serving: servings[i], amount: amounts[i] })
  Trial { habits, outcomes }
}

fn Trial.is_harmless(self, review: Review) -> Bool {
  require @outcomes.size == review.outcomes.size

  claim result == every i, served in review.outcomes {
    not harm.is_harmed(served, @outcomes[i].amount, review.limit)
  }

  harm.spares_all(review.outcomes, @outcomes.map(outcome => outcome.amount), review.limit)
}

// The lowest is the best.
fn Trial.rank(self, limit: Limit) -> (Size, Size, Int, Size, List<Size>) {
  affected = @outcomes.filter(outcome => outcome.is_affected(limit))
  (
    affected.count(outcome => outcome.serving.order.recipe is :allergy),
    affected.size,
    affected.sum(outcome => outcome.amount),
    @habits.size,
    @habits.map(habit => habit.number),
  )
}

pub fn recommend(review: Review) -> Trial {
  claim result.is_replay_of(review)

  // Recommended habits never put sesame in a dish that was clean.
  claim every served in review.outcomes {
    if served.amount == 0 and served.serving.order.recipe is not :sesame {
      specks_with_habits(review, result.habits, served.serving) == 0
    }
  }

  // Nor do they take a dish over the limit that wasn't over it.
  claim every served in review.outcomes {
    if served.amount <= review.limit and served.serving.order.recipe is not :sesame {
      specks_with_habits(review, result.habits, served.serving) <= review.limit
    }
  }

  best_of(review, all_sets.map(habits => Trial.new(review, habits)))
}

fn best_of(review: Review, tried: [Trial]) -> Trial {
  claim tried.has(result) and result.is_harmless(review)
  claim every other in tried {
    not other.is_harmless(review) or result.rank(review.limit) <= other.rank(review.limit)
  }

  harmless = tried.filter(trial => trial.is_harmless(review))
  ranks = harmless.map(trial => trial.rank(review.limit))
  harmless[ranks.find_min_by(rank => rank) else panic("having no habits changes nothing")]
}

// How many of the dishes that were affected no longer are in this trial.
pub fn Trial.rescued(self, review: Review) -> Size {
  var count = 0
  for i, served in review.outcomes {
    if served.is_affected(review.limit) and not @outcomes[i].is_affected(review.limit) {
      count += 1
    }
  }

  count
}
