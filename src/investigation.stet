// How sesame reached one dish, and which fixes would have stopped it without harming another.
import ./chains { Chain, is_unbroken }
import ./chances { find_chances, was_possible }
import ./fixes { Fix, Search, Suggestion, are_in_order, keeps_clean }
import ./harm
import ./reel { Reel, specks_with_fixes }
import ./review { Review, specks_served }
import ./sesame { Probe }
import ./shift { Serving }

// The heaviest route comes first.
pub data Findings { routes: List<Chain>, suggestions: List<Suggestion> }

// With these fixes in the whole shift, each sesame-free dish that was clean still is, and each that
// wasn't over the limit still isn't.
spec fn harms_no_dish(review: Review, fixes: [Fix]) -> Bool {
  every served in review.outcomes {
    moment = Probe { thing: served.serving.plate, count: served.serving.count }
    replayed = specks_with_fixes(review.rules, review.effects, fixes, moment)
    served.serving.order.recipe is :sesame
      or (if served.amount == 0 { replayed == 0 })
        and (if served.amount <= review.limit { replayed <= review.limit })
  }
}

pub spec fn explains(
  review: Review,
  serving: Serving,
  routes: [Chain],
  suggestions: [Suggestion],
) -> Bool {
  if serving.count > review.effects.size { return false }
  effects = review.effects[..serving.count]
  routes.is_empty() == (specks_served(review.rules, review.effects, serving) == 0)
    and (every route in routes { is_unbroken(review.rules, effects, serving.plate, route) })
    and every suggestion in suggestions {
      keeps_clean(review.rules, effects, suggestion, serving.plate)
        and harms_no_dish(review, suggestion)
    }
}

pub fn investigate(review: Review, serving: Serving) -> Findings {
  require serving.count <= review.effects.size

  claim explains(review, serving, result.routes, result.suggestions)

  // By the kitchen's clock, each route only goes back in time. The heaviest comes first.
  claim every route in result.routes {
    every i in 1..route.size {
      review.shift.log[route[i].since].time <= review.shift.log[route[i - 1].since].time
    }
  }

  claim every i in 1..result.routes.size {
    result.routes[i - 1][0].remaining >= result.routes[i][0].remaining
  }

  // She's never told to do something at a moment when her hands were full, or to scrub a counter
  // that she couldn't reach in time. Each replay has the door that's on her way.
  claim every suggestion in result.suggestions {
    suggestion.size > 0
      and are_in_order(suggestion)
      and every fix in suggestion { was_possible(review.shift, fix) }
  }

  // The search judges the plate at the end of its reel. That has to be as the dish goes out, since
  // the plate is washed and used again.
  effects = review.effects[..serving.count]
  until_served = Reel.new(review.rules, effects)
  search = Search { reel: until_served, plate: serving.plate, chances: find_chances(review.shift) }

  // A fix can harm a dish that goes out later, so that check needs a reel of the whole shift.
  whole = Reel.new(review.rules, review.effects)
  Findings {
    routes: chains.trace_back(review.rules, effects, serving.plate)
      .sorted_by(route => -route[0].remaining),
    suggestions: search.suggestions().filter(fixes => is_harmless(review, whole, fixes)),
  }
}

// Cleaning harms no dish, but pulling the storeroom door for a fresh cloth can.
fn is_harmless(review: Review, whole: Reel, fixes: [Fix]) -> Bool {
  proved require identical(whole.rules, review.rules) and whole.effects == review.effects

  claim result == harms_no_dish(review, fixes)

  at_risk = review.outcomes.filter(served => not served.is_affected(review.limit))
  probes = at_risk.map(served => Probe { thing: served.serving.plate, count: served.serving.count })
  harm.spares_all(at_risk, whole.readings(fixes, probes), review.limit)
}
