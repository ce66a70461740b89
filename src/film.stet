// Plays the shift forward with the sesame showing, as it was, with a suggested fix or with habits.
import extra/term_ui as ui
import ./events { Remedy }
import ./fixes { Suggestion }
import ./habits { Habit }
import ./palette { run }
import ./picture { Picture }
import ./rerun { Rerun }
import ./review { Outcome, Review }
import ./sesame { Levels }
import ./words

const frame_time = 90ms
const scenes_per_skip = 5
const scenes_before_a_fix = 20
const events_shown = 3
const carriers_shown = 14
const tally_columns = 25

// One plate's story, told again with some fixes.
type Retake { outcome: Outcome, changes: Suggestion }

type Version = as_worked | with_fixes(Retake) | with_habits(Frozen<Rerun>)

pub type Film {
  scene: Size = 0,
  last_scene: Size,
  is_playing: Bool = true,
  version: Version = :as_worked,
}

pub fn Film.of_shift(review: Review) -> Film { Film { last_scene: review.shift.scenes.size - 1 } }

// Runs from just before the first fix until the plate goes out.
pub fn Film.of_fixes(review: Review, outcome: Outcome, changes: Suggestion) -> Film {
  Film {
    scene: max(review.scene_after(changes[0].before) - scenes_before_a_fix, 0),
    last_scene: review.scene_after(outcome.serving.count - 1),
    version: :with_fixes(Retake { outcome, changes }),
  }
}

pub fn Film.of_habits(review: Review, habits: [Habit]) -> Film {
  Film {
    ..Film.of_shift(review),
    version: :with_habits(Frozen.of(Rerun.new(review.shift, habits))),
  }
}

fn Film.levels(self, review: Review) -> Levels {
  count = review.shift.scenes[@scene].count
  match @version {
    :as_worked => sesame.replay(review.rules, review.effects[..count])
    :with_fixes(retake) => {
      so_far = review.effects[..min(count, retake.outcome.serving.count)]
      sesame.replay(review.rules, fixes.amend(so_far, retake.changes))
    }
    :with_habits(rerun) => sesame.replay(review.rules, rerun.effects[..rerun.counts[count]])
  }
}

fn Film.title(self) -> Text {
  match @version {
    :as_worked => "THE WHOLE SHIFT"
    :with_fixes(_) => "THE SAME SHIFT, WITH THE FIX"
    :with_habits(rerun) => "THE SAME SHIFT, WITH {words.habit_list(rerun.habits).upper_ascii()}"
  }
}

pub fn Film.show(edit self, review: Review) {
  scene = review.shift.scenes[@scene]
  levels = @levels(review)
  ui.styled_text([run(" ▶ {@title()}  ", palette.title), run(words.clock(scene.kitchen.clock))])
  Picture { kitchen: scene.kitchen, levels }.show_beside(() => tally(levels))
  ui.column(height: :fill, padding: (1, 0), () => {
    ui.styled_text([run("Specks ", palette.muted)] + palette.legend())
    ui.separator()
    @narrate(review, levels)
    ui.spacer()
    ui.styled_text(palette.key_row([
      ("Space", if @is_playing { "pause" } else { "play" }),
      ("←→", "earlier/later"),
      ("Esc", "back"),
    ]))
  })

  @handle_keys()
}

fn Film.narrate(self, review: Review, levels: Levels) {
  so_far = review.shift.log[..review.shift.scenes[@scene].count]
  match @version {
    :as_worked => for entry in so_far.last_items(events_shown) {
      timed_line(entry.time, words.event(entry.event))
    }
    :with_fixes(retake) => {
      made = retake.changes.filter(fix => fix.before < so_far.size)
      added_steps(made.map(fix => (fix.time, fix.remedy)))
      if @scene == @last_scene { verdict(retake.outcome, levels) }
    }
    :with_habits(rerun) => {
      var made = List<(Size, Remedy)>()
      for before, steps in rerun.misses {
        if before < so_far.size { made += steps.map(step => (so_far[before].time, step)) }
      }

      ui.label("The time that the added steps take is left out.", style: palette.muted)
      added_steps(made)
    }
  }
}

fn added_steps(made: [(Size, Remedy)]) {
  for (time, remedy) in made.last_items(events_shown) {
    timed_line(time, "This time, you {words.remedy(remedy)}.")
  }
}

fn Film.handle_keys(edit self) {
  if @is_playing and ui.every("film", frame_time) {
    if @scene < @last_scene { @scene += 1 } else { @is_playing = false }
  }

  if ui.is_pressed(:char(' ')) {
    if @scene == @last_scene { @scene = 0 }
    @is_playing = not @is_playing
  }

  if ui.is_pressed(:left) { @skip(-scenes_per_skip) }
  if ui.is_pressed(:right) { @skip(scenes_per_skip) }
}

fn Film.skip(edit self, scenes: Int) {
  @scene = (@scene + scenes).clamp(0, @last_scene)
  @is_playing = false
}

fn timed_line(time: Size, text: Str) {
  ui.styled_text([run("{words.clock(time)} ", palette.muted), run(text)])
}

fn verdict(outcome: Outcome, levels: Levels) {
  plate = outcome.serving.plate
  before = outcome.amount.with_commas()
  ui.label(
    "Now {words.name(plate)} goes out with {words.specks(levels.on(plate))}, in place of {before}.",
    style: palette.good,
  )
}

fn tally(levels: Levels) {
  ui.label("SPECKS OF SESAME", style: palette.title)
  carriers = levels.carriers().sorted_by(carrier => -levels.on(carrier))
  for thing in carriers.first_items(carriers_shown) {
    amount = levels.on(thing)
    ui.row(width: :fixed(tally_columns), gap: 1, () => {
      ui.label(" ", style: palette.heat(amount))
      ui.label(words.label(thing), width: :fill)
      ui.label("{amount.with_commas()} ")
    })
  }

  if carriers.size > carriers_shown {
    ui.label("  and {carriers.size - carriers_shown} more", style: palette.muted)
  }
}
