import ./testing/cases { Case }

test "with a limit, a dish may gain specks only if it had some, and doesn't go over" {
  serving = Case.hasty.shift().servings[1]
  for (before, after, is_harm) in [
    (0, 0, false),
    (0, 1, true),
    (1, 10, false),
    (1, 11, true),
    (10, 11, true),
    (11, 12, false),
  ] {
    expect is_harmed(Outcome { serving, amount: before }, after, 10) == is_harm
  }
}
