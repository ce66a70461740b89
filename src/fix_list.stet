// The suggestions under a rewind, with a row for each of their fixes.
import extra/term_ui as ui
import ./fixes { Fix, Suggestion }
import ./palette
import ./shift { Entry }
import ./words

pub data FixList { suggestions: List<Suggestion>, selected_row: Size = 0 }

// Each row's suggestion, and its fix within that.
fn FixList.rows(self) -> List<(Size, Size)> {
  var rows = List<(Size, Size)>()
  for index, suggestion in @suggestions {
    for step in 0..suggestion.size { rows.push((index, step)) }
  }

  rows
}

pub fn FixList.choice(self) -> Suggestion? {
  (index, _) = try @rows().get(@selected_row)
  @suggestions[index]
}

pub fn FixList.show(edit self, log: [Entry]) {
  rows = @rows()
  (chosen, _) = rows.get(@selected_row) else return ui.text(
    "No wash or change of cloth that was tried kept this plate clean.",
    style: palette.warning,
  )

  size = @suggestions[chosen].size
  changes: Text = if size == 1 { "this one change" } else { "these {size} changes together" }
  ui.label(
    "FIX {chosen + 1} OF {@suggestions.size}  Replayed with {changes}, the plate stays clean.",
    style: palette.good,
  )
  @selected_row = ui.list("fixes", rows.size, @selected_row, row => {
    (index, step) = rows[row]
    fix = @suggestions[index][step]
    lead: Text = if step == 0 { "{index + 1}." } else { " +" }
    ui.text("{lead} {words.clock(fix.time)} {advice(fix, log)}")
  })
}

// A time alone is hard to place, so this names what she did next. Each wipe begins with a grip on
// the cloth, which says less than the wipe does.
fn advice(fix: Fix, log: [Entry]) -> Text {
  remedy = words.remedy(fix.remedy)
  for entry in log[fix.before..] {
    if entry.event is not :gripped_cloth and words.your_deed(entry.event) is some(deed) {
      return "{remedy} before you {deed}"
    }
  }

  remedy
}
