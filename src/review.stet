// What a finished shift did to its dishes.
import ./chains { Chain, is_unbroken }
import ./chances { find_chances, was_possible }
import ./fixes { Fix, Search, Suggestion, are_in_order, keeps_clean }
import ./harm
import ./lesson { Limit }
import ./reel { Reel, specks_with_fixes }
import ./rules { Rules }
import ./sesame { Effect, Probe, specks }
import ./shift { Serving, Shift }

pub data Outcome { serving: Serving, amount: Size }

// Whether the dish went out with sesame that its recipe doesn't have.
pub fn Outcome.has_stray_sesame(self) -> Bool {
  claim result == (@amount != 0 and @serving.order.recipe is :plain | :allergy)

  @amount > 0 and @serving.order.recipe is not :sesame
}

pub fn Outcome.is_affected(self, limit: Limit) -> Bool {
  // A dish that's just at the limit isn't affected, and the limit is the same for every guest.
  claim result == (@amount >= limit + 1 and @serving.order.recipe is :plain | :allergy)

  @has_stray_sesame() and @amount > limit
}

pub type Review {
  pub readonly rules: Rules,
  pub readonly limit: Limit,
  pub readonly shift: Shift,
  pub readonly effects: List<Effect>,
  pub readonly outcomes: List<Outcome>,
}
  // What's replayed is the shift that she worked, entry for entry.
  claim @effects.size == @shift.log.size
    and every i, entry in @shift.log { @effects[i] == entry.event.effect() }

  // Each dish that went out is judged, by the specks that were on its plate at that moment.
  claim @outcomes.size == @shift.servings.size and every i, serving in @shift.servings {
    @outcomes[i].serving == serving
      and serving.count <= @effects.size
      and @outcomes[i].amount == specks_served(@rules, @effects, serving)
  }

spec fn specks_served(rules: Rules, effects: [Effect], serving: Serving) -> Int {
  if serving.count > effects.size { return 0 }
  specks(rules, effects[..serving.count], serving.count, serving.plate)
}

pub fn Review.new(rules: Rules, shift: Shift, limit: Limit = 0) -> Review {
  claim identical(result.rules, rules) and identical(result.shift, shift) and result.limit == limit

  // If even one speck over the limit reached a guest who's allergic, she's told.
  claim every i, serving in shift.servings {
    if serving.order.recipe is :allergy and specks_served(rules, result.effects, serving) > limit {
      result.outcomes[i].is_affected(result.limit)
    }
  }

  effects = shift.effects()
  outcomes = shift.servings.map(serving => judge(rules, effects, serving))
  Review { rules, limit, shift, effects, outcomes }
}

fn judge(rules: Rules, effects: [Effect], serving: Serving) -> Outcome {
  claim result.serving == serving and result.amount == specks_served(rules, effects, serving)

  Outcome { serving, amount: sesame.replay(rules, effects[..serving.count]).on(serving.plate) }
}

// The first scene that comes after this entry of the log.
pub fn Review.scene_after(self, entry: Size) -> Size {
  @shift.scenes.partition_point(scene => scene.count <= entry)
}

// How sesame reached one plate, heaviest route first, and what would have stopped it.
pub data Findings { routes: List<Chain>, suggestions: List<Suggestion> }

// With these fixes in the whole shift, each sesame-free dish that was clean still is, and each that
// wasn't over the limit still isn't.
spec fn Review.harms_no_dish(self, fixes: [Fix]) -> Bool {
  every served in @outcomes {
    moment = Probe { thing: served.serving.plate, count: served.serving.count }
    replayed = specks_with_fixes(@rules, @effects, fixes, moment)
    served.serving.order.recipe is :sesame
      or (if served.amount == 0 { replayed == 0 })
        and (if served.amount <= @limit { replayed <= @limit })
  }
}

pub spec fn Review.explains(
  self,
  serving: Serving,
  routes: [Chain],
  suggestions: [Suggestion],
) -> Bool {
  if serving.count > @effects.size { return false }
  effects = @effects[..serving.count]
  routes.is_empty() == (specks_served(@rules, @effects, serving) == 0)
    and (every route in routes { is_unbroken(@rules, effects, serving.plate, route) })
    and every suggestion in suggestions {
      keeps_clean(@rules, effects, suggestion, serving.plate) and @harms_no_dish(suggestion)
    }
}

pub fn Review.investigate(self, serving: Serving) -> Findings {
  require serving.count <= @effects.size

  claim @explains(serving, result.routes, result.suggestions)

  // By the kitchen's clock, each route only goes back in time. The heaviest comes first.
  claim every route in result.routes {
    every i in 1..route.size {
      @shift.log[route[i].since].time <= @shift.log[route[i - 1].since].time
    }
  }

  claim every i in 1..result.routes.size {
    result.routes[i - 1][0].remaining >= result.routes[i][0].remaining
  }

  // She's never told to do something at a moment when her hands were full, or to scrub a counter
  // that she couldn't reach in time. Each replay has the door that's on her way.
  claim every suggestion in result.suggestions {
    suggestion.size > 0
      and are_in_order(suggestion)
      and every fix in suggestion { was_possible(@shift, fix) }
  }

  effects = @effects[..serving.count]
  played = Reel.new(@rules, effects)
  found = Search { reel: played, plate: serving.plate, chances: find_chances(@shift) }.suggestions()
  whole = Reel.new(@rules, @effects)
  Findings {
    routes: chains.trace_back(@rules, effects, serving.plate)
      .sorted_by(route => -route[0].remaining),
    suggestions: found.filter(fixes => @is_harmless(whole, fixes)),
  }
}

// Cleaning harms no dish, but pulling the storeroom door for a fresh cloth can.
fn Review.is_harmless(self, whole: Reel, fixes: [Fix]) -> Bool {
  proved require identical(whole.rules, @rules) and whole.effects == @effects

  claim result == @harms_no_dish(fixes)

  at_risk = @outcomes.filter(served => not served.is_affected(@limit))
  probes = at_risk.map(served => Probe { thing: served.serving.plate, count: served.serving.count })
  harm.spares_all(at_risk, whole.readings(fixes, probes), @limit)
}
