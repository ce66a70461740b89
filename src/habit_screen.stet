// After the shift: the habits to tick, and what the ticked ones would have done to each dish.
import extra/term_ui as ui
import extra/tui { Run, Style }
import ./dish_table
import ./habits { Habit, count_misses }
import ./lesson { Limit }
import ./palette { run }
import ./review { Outcome, Review }
import ./trials { Trial }
import ./words

// The ticks are the trial's own habits, so they can't disagree with the specks that are shown.
pub type HabitScreen {
  miss_counts: List<Size>,
  practiced: List<Habit>,
  recommended: List<Habit>,
  trial: Frozen<Trial>,
  selected: Size = 0,
}

// A habit that she kept to has no misses and isn't recommended, but she still needs it.
pub fn HabitScreen.new(review: Review, practiced: [Habit], recommended: [Habit]) -> HabitScreen {
  claim result.trial.is_replay_of(review)
  claim every habit in Habit.all {
    result.trial.habits.has(habit) == (practiced.has(habit) or recommended.has(habit))
  }

  ticked = Habit.all.filter(habit => practiced.has(habit) or recommended.has(habit))
  HabitScreen {
    miss_counts: Habit.all.map(habit => count_misses(review.shift.scenes, habit)),
    practiced,
    recommended,
    trial: Frozen.of(Trial.new(review, ticked)),
  }
}

pub fn HabitScreen.ticked(self) -> [Habit] { @trial.habits }

fn HabitScreen.toggle(edit self, review: Review, habit: Habit) {
  claim @trial.is_replay_of(review)
  claim every other in Habit.all {
    @trial.habits.has(other) == ((old @trial).habits.has(other) != (other == habit))
  }

  ticked = Habit.all.filter(other => @ticked().has(other) != (other == habit))
  @trial = Frozen.of(Trial.new(review, ticked))
}

pub fn HabitScreen.show(edit self, review: Review) {
  ui.column(height: :fill, gap: 1, padding: (1, 0), () => {
    ui.label("HABITS FOR THE WHOLE SHIFT", style: palette.title)
    @habit_list()
    @dish_list(review)
    ui.column(() => {
      ui.label(
        "Your shift is replayed with the ticked habits. The time they take is left out.",
        style: palette.muted,
      )
      ui.styled_text(@keys())
    })
  })

  for habit in Habit.all {
    if ui.is_pressed(:char(Char(u8('0' + habit.number)))) { @toggle(review, habit) }
  }
}

fn HabitScreen.keys(self) -> List<Run> {
  var runs = palette.key_row([("1-4", "tick"), ("↑↓", "scroll")])
  if not @ticked().is_empty() {
    runs += palette.key_row([("Enter", "watch them"), ("p", "practice them")])
  }

  runs + palette.key_row([("Esc", "back")])
}

fn HabitScreen.habit_list(self) {
  // For a habit's two marks to fit in 80 columns, the longest title has to wrap.
  has_both_marks = @practiced.any(habit => @recommended.has(habit))
  title_columns = if has_both_marks { 42 } else { 50 }
  ui.column(() => {
    ui.label("      {"Habit".pad_end(title_columns)}Misses", style: palette.muted)
    for habit in Habit.all { @habit_row(habit, title_columns) }
  })
}

fn HabitScreen.habit_row(self, habit: Habit, title_columns: Size) {
  ui.row(() => {
    ui.label("{habit.number} ", style: palette.key)
    ui.label(if @ticked().has(habit) { "[x] " } else { "[ ] " })
    ui.text(habit.title, width: :fixed(title_columns))
    ui.label(@miss_counts[Int(habit)].with_commas().pad_start(6))
    if @practiced.has(habit) { ui.label("  practiced") }
    if @recommended.has(habit) { ui.label("  recommended", style: palette.good) }
  })
}

table Column  | heading: ui.TableColumn {
  as_served   | ui.TableColumn { title: "As served  ", width: :fit }
  with_habits | ui.TableColumn { title: "With ticked habits", width: :fit }
}

const headings: List<ui.TableColumn> =
  dish_table.headings(dish_width: :fill) + Column.all.map(column => column.heading)

fn HabitScreen.dish_list(edit self, review: Review) {
  var rows = List<Size>()
  for row, outcome in review.outcomes {
    if outcome.serving.order.recipe is not :sesame { rows.push(row) }
  }

  @selected = ui.table_list("habit dishes", headings, rows.size, @selected, (row, position) => {
    served = review.outcomes[rows[row]]
    dish_table.show_cell(served.serving, position, Column.all, column => match column {
      :as_served => [specks_cell(served, review.limit, palette.warning)]
      :with_habits => replayed_cell(served, @trial.outcomes[rows[row]], review.limit)
    })
  })
}

fn replayed_cell(served: Outcome, replayed: Outcome, limit: Limit) -> List<Run> {
  if replayed.amount <= served.amount { return [specks_cell(replayed, limit, palette.warning)] }
  [specks_cell(replayed, limit, palette.alarm), run(" ▲ worse", palette.alarm)]
}

fn specks_cell(outcome: Outcome, limit: Limit, affected_style: Style) -> Run {
  specks = words.specks(outcome.amount)
  if outcome.is_affected(limit) { return run(specks, affected_style) }
  if outcome.has_stray_sesame() { run("~ {specks}") } else { run(specks, palette.good) }
}
