// Plays the shift forward with the sesame showing.
import extra/term_ui as ui
import ./palette { run }
import ./picture { Picture }
import ./review { Review }
import ./sesame { Levels }
import ./words

const frame_time = 90ms
const scenes_per_skip = 5
const events_shown = 3

pub type Film { scene: Size = 0, last_scene: Size, is_playing: Bool = true }

pub fn Film.of_shift(review: Review) -> Film { Film { last_scene: review.shift.scenes.size - 1 } }

pub fn Film.show(edit self, review: Review) {
  scene = review.shift.scenes[@scene]
  count = scene.count
  levels = sesame.replay(review.rules, review.effects[..count])

  ui.styled_text([
    run(" ▶ THE WHOLE SHIFT  ", palette.title),
    run(words.clock(scene.kitchen.clock)),
  ])
  Picture { kitchen: scene.kitchen, levels }.show_beside(() => tally(levels))
  ui.column(height: :fill, padding: (1, 0), () => {
    ui.styled_text([run("Specks ", palette.muted)] + palette.legend())
    ui.separator()
    for entry in review.shift.log[..count].last_items(events_shown) {
      ui.styled_text([
        run("{words.clock(entry.time)} ", palette.muted),
        run(words.event(entry.event)),
      ])
    }

    ui.spacer()
    ui.styled_text(palette.key_row([
      ("Space", if @is_playing { "pause" } else { "play" }),
      ("←→", "earlier/later"),
      ("Esc", "back"),
    ]))
  })

  @handle_keys()
}

fn Film.handle_keys(edit self) {
  if @is_playing and ui.every("film", frame_time) {
    if @scene < @last_scene { @scene += 1 } else { @is_playing = false }
  }

  if ui.is_pressed(:char(' ')) {
    if @scene == @last_scene { @scene = 0 }
    @is_playing = not @is_playing
  }

  if ui.is_pressed(:left) { @skip(-scenes_per_skip) }
  if ui.is_pressed(:right) { @skip(scenes_per_skip) }
}

fn Film.skip(edit self, scenes: Int) {
  @scene = (@scene + scenes).clamp(0, @last_scene)
  @is_playing = false
}

fn tally(levels: Levels) {
  ui.label("SPECKS OF SESAME", style: palette.title)
  for thing in levels.carriers().sorted_by(carrier => -levels.on(carrier)) {
    amount = levels.on(thing)
    ui.row(gap: 1, () => {
      ui.label(" ", style: palette.heat(amount))
      ui.label(words.label(thing), width: :fill)
      ui.label(amount.with_commas())
    })
  }
}
