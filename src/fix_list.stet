// The suggestions under a rewind, with a row for each of their fixes.
import extra/term_ui as ui
import ./fixes { Fix, Suggestion }
import ./palette
import ./shift { Entry }
import ./words

pub type FixList { pub readonly suggestions: List<Suggestion>, selected_row: Size = 0 }

pub fn FixList.new(take suggestions: List<Suggestion>) -> FixList { FixList { suggestions } }

// Each row's suggestion, and its fix within that.
fn FixList.rows(self) -> List<(Size, Size)> {
  // Part of a suggestion may not work, so each of its fixes has a row, once and in order.
  claim every index, suggestion in @suggestions {
    every step in 0..suggestion.size { result.has((index, step)) }
  }

  claim every row in result {
    row.0 < @suggestions.size and row.1 < @suggestions[row.0].size
  }

  claim every i in 1..result.size { result[i - 1] < result[i] }

  var rows = List<(Size, Size)>()
  for index, suggestion in @suggestions {
    for step in 0..suggestion.size { rows.push((index, step)) }
  }

  rows
}

pub fn FixList.choice(self) -> Suggestion? {
  // What's marked on the route and replayed is the whole of the selected row's suggestion.
  claim if @rows().get(@selected_row) is some((index, _)) {
    result == some(@suggestions[index])
  } else {
    result is none
  }

  (index, _) = try @rows().get(@selected_row)
  @suggestions[index]
}

pub fn FixList.show(edit self, log: [Entry]) {
  require not @suggestions.is_empty()

  claim @suggestions == old @suggestions

  rows = @rows()
  (chosen, _) = rows[@selected_row]
  size = @suggestions[chosen].size
  changes: Text = if size == 1 { "this one change" } else { "these {size} changes in order" }
  ui.label(
    "FIX {chosen + 1} OF {@suggestions.size}  Replayed with {changes}, the plate stays clean.",
    style: palette.good,
  )
  @selected_row = ui.list("fixes", rows.size, @selected_row, row => {
    (index, step) = rows[row]
    fix = @suggestions[index][step]
    lead: Text = if step == 0 { "{index + 1}." } else { " +" }
    ui.text("{lead} {words.clock(fix.time)} {advice(fix, log)}")
  })
}

// A time alone is hard to place, so this names what she did next. Each wipe begins with a grip on
// the cloth, which says less than the wipe does.
fn advice(fix: Fix, log: [Entry]) -> Text {
  remedy = words.remedy(fix.remedy)
  for entry in log[fix.before..] {
    // The cook uses the counters too, so by her next chore it may be too late to scrub one.
    if fix.remedy is :scrub(:counter(_)) and entry.event is :slid_over_pass(plate) {
      return "{remedy} before the cook served {words.name(plate)}"
    }

    if entry.event is not :gripped_cloth and words.your_deed(entry.event) is some(deed) {
      return "{remedy} before you {deed}"
    }
  }

  remedy
}
