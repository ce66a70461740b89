// What a finished shift did to its dishes.
import ./lesson { Lesson, Limit }
import ./rules { Rules }
import ./sesame { Effect, specks }
import ./shift { Serving, Shift }

pub data Outcome { serving: Serving, amount: Size }

// Whether the dish went out with sesame that its recipe doesn't have.
pub fn Outcome.has_stray_sesame(self) -> Bool {
  claim result == (@amount != 0 and @serving.order.recipe is :plain | :allergy)

  @amount > 0 and @serving.order.recipe is not :sesame
}

pub fn Outcome.is_affected(self, limit: Limit) -> Bool {
  // A dish that's just at the limit isn't affected, and the limit is the same for every guest.
  claim result == (@amount >= limit + 1 and @serving.order.recipe is :plain | :allergy)

  @has_stray_sesame() and @amount > limit
}

pub type Review {
  pub readonly rules: Rules,
  pub readonly limit: Limit,
  pub readonly shift: Shift,
  pub readonly effects: List<Effect>,
  pub readonly outcomes: List<Outcome>,
}
  // What's replayed is the shift that she worked, entry for entry.
  claim @effects.size == @shift.log.size
    and every i, entry in @shift.log { @effects[i] == entry.event.effect() }

  // Each dish that went out is judged, by the specks that were on its plate at that moment.
  claim @outcomes.size == @shift.servings.size and every i, serving in @shift.servings {
    @outcomes[i].serving == serving
      and serving.count <= @effects.size
      and @outcomes[i].amount == specks_served(@rules, @effects, serving)
  }

pub spec fn specks_served(rules: Rules, effects: [Effect], serving: Serving) -> Int {
  if serving.count > effects.size { return 0 }
  specks(rules, effects[..serving.count], serving.count, serving.plate)
}

pub fn Review.new(lesson: Lesson, shift: Shift) -> Review {
  claim identical(result.rules, lesson.rules) and result.limit == lesson.limit
  claim identical(result.shift, shift)

  // If even one speck over the limit reached a guest who's allergic, she's told.
  claim every i, serving in shift.servings {
    if serving.order.recipe is :allergy
        and specks_served(lesson.rules, result.effects, serving) > lesson.limit {
      result.outcomes[i].is_affected(result.limit)
    }
  }

  effects = shift.effects()
  outcomes = shift.servings.map(serving => judge(lesson.rules, effects, serving))
  Review { rules: lesson.rules, limit: lesson.limit, shift, effects, outcomes }
}

fn judge(rules: Rules, effects: [Effect], serving: Serving) -> Outcome {
  claim result.serving == serving and result.amount == specks_served(rules, effects, serving)

  Outcome { serving, amount: sesame.replay(rules, effects[..serving.count]).on(serving.plate) }
}

// The first scene that comes after this entry of the log.
pub fn Review.scene_after(self, entry: Size) -> Size {
  @shift.scenes.partition_point(scene => scene.count <= entry)
}
