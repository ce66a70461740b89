import ./chores
import ./lesson
import ./testing/lessons { lesson_with, no_sesame, soap_at }
import ./testing/rounds { Errand, careless, nearly_careful, with_detours, work }

fn findings_for(round: [Errand], changes: [Text] = []) -> List<Findings> {
  review = Review.new(lesson_with(changes), work(round))
  review.outcomes
    .filter(outcome => outcome.has_stray_sesame())
    .map(outcome => investigate(review, outcome.serving))
}

test "washing after she starts the washer leaves sesame waiting on its handle" {
  first = findings_for(nearly_careful)[0]
  carriers = first.routes[0].map(leg => leg.carrier)
  expect carriers[1..4] == [:hands, :handle(:washer), :hands]
  expect first.suggestions[0].map(fix => fix.remedy) == [:wash_tray(:blue)]
}

test "the instructor's rules decide what's affected, and what would have helped" {
  expect findings_for(careless, no_sesame).is_empty()
  found = findings_for(nearly_careful, soap_at(0))
  expect not found.is_empty() and found.all(findings => findings.suggestions.is_empty())
}

test "with the built-in rules, each affected plate has a fix that she was free to make" (
  detours: List<(u8, Errand)>,
) {
  worked = work(with_detours(detours))
  review = Review.new(lesson.standard, worked)
  for outcome in review.outcomes.filter(judged => judged.has_stray_sesame()) {
    suggestions = investigate(review, outcome.serving).suggestions
    expect not suggestions.is_empty()
    for fix in suggestions.flat_map(suggestion => suggestion) {
      expect worked.scenes.any(scene => {
        scene.count == fix.before
          and scene.kitchen.clock == fix.time
          and chores.allows(scene.kitchen, fix.remedy)
      })
    }
  }
}

test "a helper who never puts her tray down still gets a fix" {
  found = findings_for(with_detours([(6, (:hatch, :work)), (0, (:blue_stand, :work))]))
  expect not found.is_empty() and found.all(findings => not findings.suggestions.is_empty())
}

test "one cloth for both counters calls for a new cloth, and clean hands to hold it" {
  first = findings_for(careless)[0]
  expect first.routes[0].map(leg => leg.carrier)[1..] == [:counter(:pass), :cloth, :counter(:prep)]
  expect first.suggestions.map(suggestion => suggestion.map(fix => fix.remedy))
    == [[:scrub(:counter(:pass))], [:wash_hands, :change_cloth]]
}
