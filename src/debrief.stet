// After the shift: the list of dishes that went out, from which the replays are opened.
import extra/term_ui as ui
import extra/tui { Run }
import ./dish_table
import ./film { Film }
import ./habit_screen { HabitScreen }
import ./habits { Habit }
import ./lesson { Limit }
import ./palette { run }
import ./review { Outcome, Review }
import ./rewind { Rewind }
import ./trials { Trial }
import ./words

// `plain` counts the sesame-free dishes among those that were served.
pub data Score { affected: Size, plain: Size, served: Size }

fn Score.of(review: Review) -> Score {
  Score {
    affected: review.outcomes.count(outcome => outcome.is_affected(review.limit)),
    plain: review.outcomes.count(outcome => outcome.serving.order.recipe is not :sesame),
    served: review.outcomes.size,
  }
}

fn Score.summary(self) -> Text { "{@affected} of {@plain} affected, {@served} served" }

pub type Debrief {
  pub readonly review: Frozen<Review>,
  pub readonly practiced: List<Habit>,  // This is empty after an ordinary shift.
  recommended: Frozen<Trial>,
  previous: Score?,  // Only a practice shift is compared with the one before it.
  selected: Size,
  rewind: Rewind? = none,
  habits: HabitScreen? = none,
  film: Film? = none,
}
  claim @recommended.is_replay_of(@review)

pub fn Debrief.new(take review: Review, practiced: [Habit], previous: Score?) -> Debrief {
  selected = review.outcomes.find_where(outcome => outcome.is_affected(review.limit)) else 0
  recommended = Frozen.of(trials.recommend(review))
  Debrief { review: Frozen.of(review), practiced, recommended, previous, selected }
}

pub fn Debrief.score(self) -> Score { Score.of(@review) }

// This is empty unless the habits screen is showing.
pub fn Debrief.ticked_habits(self) -> List<Habit> {
  if @film is none and @habits is some(screen) { screen.ticked() } else { [] }
}

pub fn Debrief.show(edit self) {
  if edit @film is some(playing) {
    playing.show(@review)
    if ui.is_pressed(:escape) { @film = none }
  } else if edit @rewind is some(rewinding) {
    rewinding.show(@review)
    if ui.is_pressed(:enter) { @film = rewinding.film_of_fix(@review) }
    if ui.is_pressed(:escape) { @rewind = none }
  } else if edit @habits is some(screen) {
    screen.show(@review)
    if not screen.ticked().is_empty() and ui.is_pressed(:enter) {
      @film = Film.of_habits(@review, screen.ticked())
    }

    if ui.is_pressed(:escape) { @habits = none }
  } else {
    @summary()
    if @can_trace_choice() and ui.is_pressed(:enter) {
      @rewind = Rewind.new(@review, @selected, @recommended)
    }

    if ui.is_pressed(:char('v')) { @film = Film.of_shift(@review) }
    if ui.is_pressed(:char('h')) {
      @habits = HabitScreen.new(@review, @practiced, @recommended.habits)
    }
  }
}

fn Debrief.can_trace_choice(self) -> Bool {
  @review.outcomes.get(@selected) is some(outcome) and outcome.has_stray_sesame()
}

fn Debrief.summary(edit self) {
  ui.column(height: :fill, gap: 1, padding: (1, 0), () => {
    ui.label("THE SHIFT IS OVER", style: palette.title)
    ui.styled_text(headline(@review))
    ui.column(() => {
      ui.label(pace(@review), style: palette.muted)
      if @previous is some(previous) {
        ui.text("Now: {@score().summary()}   Previous shift: {previous.summary()}")
      }
    })

    @dish_list()
    ui.column(() => {
      ui.label(habit_verdict(@review, @practiced, @recommended), style: palette.title)
      if @can_trace_choice() {
        ui.styled_text([
          run("Enter", palette.key),
          run(" follow this plate backward", palette.title),
        ])
      } else {
        ui.label("")
      }

      ui.styled_text(palette.key_row([
        ("↑↓", "choose"),
        ("v", "view the whole shift"),
        ("h", "habits"),
        ("n", "new shift"),
        ("q", "quit"),
      ]))
    })
  })
}

// A replay only adds to what she did, so it can't show that the care she took wasn't needed.
fn habit_verdict(review: Review, practiced: [Habit], recommended: Trial) -> Text {
  affected = Score.of(review).affected
  if affected == 0 {
    if practiced.is_empty() { return "No further habit was needed." }
    return "You practiced {words.habit_list(practiced)}, and no dish was affected."
  }

  if recommended.habits.is_empty() { return "Further habits wouldn't have helped." }
  saved = recommended.rescued(review)
  if saved == 0 { return "Habits would only have lessened the sesame." }
  kept: Text = if review.limit == 0 {
    "{affected.with_noun("affected dish", "affected dishes")} clean"
  } else {
    "{affected.with_noun("dish", "dishes")} within the limit"
  }

  "With {words.habit_list(recommended.habits)}, you'd have kept {saved} of {kept}."
}

fn headline(review: Review) -> List<Run> {
  plain = Score.of(review).plain
  affected = review.outcomes.filter(outcome => outcome.is_affected(review.limit))
  if plain == 0 {
    return [run("No sesame-free dish went out, so there's no plate to judge.")]
  }

  if not review.outcomes.any(outcome => outcome.has_stray_sesame()) {
    return [run("Every sesame-free dish that went out was clean.", palette.good)]
  }

  limit = words.specks(review.limit)
  if affected.is_empty() {
    return [run("No dish was over the limit of {limit}.", palette.good)]
  }

  finding: Text = if review.limit == 0 {
    dishes = plain.with_noun("dish", "dishes")
    "Sesame reached {affected.size} of {dishes} that never contained it."
  } else {
    dishes = plain.with_noun("sesame-free dish", "sesame-free dishes")
    "Sesame was over the limit of {limit} in {affected.size} of {dishes}."
  }

  var runs: List<Run> = [run(finding, palette.warning)]
  allergic = affected.count(outcome => outcome.serving.order.recipe is :allergy)
  if allergic > 0 {
    runs.push(run("\n{allergic} went to a guest with a sesame allergy.", palette.alarm))
  }

  runs
}

fn pace(review: Review) -> Text {
  servings = review.shift.servings
  counts = "Served: {servings.size}   Still waiting: {review.shift.orders_waiting()}"
  longest = servings.map(serving => serving.waited).max() else return counts
  "{counts}   Slowest dish: {words.span(longest)}"
}

table Column | heading: ui.TableColumn {
  plate      | ui.TableColumn { title: "On", width: :fixed(8) }
  sesame     | ui.TableColumn { title: "Sesame", width: :fill }
}

const headings: List<ui.TableColumn> =
  dish_table.headings(dish_width: :fixed(24)) + Column.all.map(column => column.heading)

fn Debrief.dish_list(edit self) {
  outcomes = @review.outcomes
  @selected = ui.table_list("dishes", headings, outcomes.size, @selected, (row, position) => {
    outcome = outcomes[row]
    dish_table.show_cell(outcome.serving, position, Column.all, column => match column {
      :plate => [run(words.label(outcome.serving.plate))]
      :sesame => [mark(outcome, @review.limit)]
    })
  })
}

fn mark(outcome: Outcome, limit: Limit) -> Run {
  // A dish is called clean only if it has no sesame at all, and an affected one is in alarm colors.
  claim (result.text == "✓ clean")
      == (outcome.amount == 0 and outcome.serving.order.recipe is not :sesame)
    and (result.style == palette.alarm) == outcome.is_affected(limit)

  // The limit never hides sesame. A dish that's within it still has its specks shown.
  claim if 0 < outcome.amount <= limit and outcome.serving.order.recipe is not :sesame {
    result.text == "~ {words.specks(outcome.amount)}"
  }

  if outcome.serving.order.recipe is :sesame { return run("in the recipe", palette.muted) }
  if outcome.is_affected(limit) {
    return run("✗ {words.specks(outcome.amount)}", palette.alarm)
  }

  if outcome.has_stray_sesame() { return run("~ {words.specks(outcome.amount)}") }
  run("✓ clean", palette.good)
}
