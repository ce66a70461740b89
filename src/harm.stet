// What a fix or a set of habits must never do to a dish. Both are held to this one rule.
import ./lesson { Limit }
import ./review { Outcome }

// A dish is harmed if it goes over the limit, or if it was clean and gets any sesame at all.
pub fn is_harmed(served: Outcome, replayed_amount: Size, limit: Limit) -> Bool {
  replayed = Outcome { ..served, amount: replayed_amount }
  (replayed.is_affected(limit) and not served.is_affected(limit))
    or (replayed.has_stray_sesame() and not served.has_stray_sesame())
}

// `amounts` has the specks that each of these dishes gets in a replay.
pub fn spares_all(dishes: [Outcome], amounts: [Size], limit: Limit) -> Bool {
  require amounts.size == dishes.size

  claim result == every i, served in dishes { not is_harmed(served, amounts[i], limit) }

  for i, served in dishes {
    if is_harmed(served, amounts[i], limit) { return false }
  }

  true
}
