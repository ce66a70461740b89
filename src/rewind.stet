// Follows the sesame on one plate backward through the shift, stopping at each contact.
import extra/term_ui as ui
import extra/tui { Run }
import ./chains { Chain, Leg }
import ./film { Film }
import ./fix_list { FixList }
import ./fixes { Fix, interrupts }
import ./floor { Spot }
import ./habits { Habit }
import ./investigation { Findings, explains, investigate }
import ./lesson { Limit }
import ./palette { run }
import ./picture { Picture }
import ./review { Outcome, Review }
import ./sesame
import ./trials { Trial, specks_with_habits }
import ./words

const frame_time = 100ms
const frames_at_a_contact = 28

// Sesame can lie on a handle for most of a shift, so a long leg is rewound faster.
const max_frames_per_leg = 35

// The fewer specks that the dish would have had with these habits.
data Lessening { habits: List<Habit>, amount: Size }

pub type Rewind {
  outcome: Outcome,
  routes: List<Chain>,
  fixes: FixList,
  lessening: Lessening?,  // This is only told if there's no fix.
  route: Size = 0,
  leg: Size = 0,
  scene: Size = 0,
  frames_to_hold: Size = 0,
  is_playing: Bool = true,
}

// `dish` is a position among the review's outcomes.
pub fn Rewind.new(review: Review, dish: Size, recommended: Trial) -> Rewind {
  require dish < review.outcomes.size and review.outcomes[dish].has_stray_sesame()
  proved require recommended.is_replay_of(review)

  // The screen is given whole routes, and whole suggestions.
  spec served = review.outcomes[dish]
  claim result.outcome == served
  claim explains(review, served.serving, result.routes, result.fixes.suggestions)

  // With no fix, it's given the recommended habits if they'd have helped, and their own figure.
  claim (result.lessening is not none)
    == (result.fixes.suggestions.is_empty()
      and specks_with_habits(review, recommended.habits, served.serving) < served.amount)
  claim if result.lessening is some(told) {
    told.habits == recommended.habits
      and told.amount == specks_with_habits(review, told.habits, served.serving)
  }

  outcome = review.outcomes[dish]
  Findings { routes, suggestions } = investigate(review, outcome.serving)
  amount = recommended.outcomes[dish].amount
  lessening: Lessening? = if suggestions.is_empty() and amount < outcome.amount {
    Lessening { habits: recommended.habits, amount }
  } else {
    none
  }

  var rewind = Rewind { outcome, routes, fixes: FixList.new(suggestions), lessening }
  rewind.start_route(review, 0)
  rewind
}

pub fn Rewind.film_of_fix(self, review: Review) -> Film? {
  Film.of_fixes(review, @outcome, try @fixes.choice())
}

fn Rewind.chain(self) -> [Leg] { @routes[@route] }

fn Rewind.current(self) -> Leg { @chain()[@leg] }

fn Rewind.is_at_contact(self, review: Review) -> Bool {
  @scene == review.scene_after(@current().since)
}

fn Rewind.is_at_source(self, review: Review) -> Bool {
  @is_at_contact(review) and @current().giver is none
}

fn Rewind.start_route(edit self, review: Review, route: Size) {
  @route = route
  @leg = 0
  @scene = review.scene_after(@outcome.serving.count - 1)
  @frames_to_hold = frames_at_a_contact / 2
  @is_playing = true
}

fn Rewind.next_frame(edit self, review: Review) {
  if @frames_to_hold > 0 {
    @frames_to_hold -= 1
    return
  }

  if @is_at_source(review) {
    @is_playing = false
  } else if @is_at_contact(review) {
    @leg += 1
  } else {
    contact = review.scene_after(@current().since)
    length = review.scene_after(@current().until) - contact
    @scene = max(@scene - length.ceil_div(max_frames_per_leg), contact)
  }

  if @is_at_contact(review) { @frames_to_hold = frames_at_a_contact }
}

// After the first leg's contact, all that's left to stop at is the dish going out.
fn Rewind.stop_at(edit self, review: Review, leg: Int) {
  if leg < 0 {
    @start_route(review, @route)
  } else {
    @leg = min(leg, @chain().size - 1)
    @scene = review.scene_after(@current().since)
  }

  @frames_to_hold = 0
  @is_playing = false
}

fn Rewind.handle_keys(edit self, review: Review) {
  if @is_playing and ui.every("rewind", frame_time) { @next_frame(review) }
  if ui.is_pressed(:left) {
    @stop_at(review, if @is_at_contact(review) { @leg + 1 } else { @leg })
  }

  if ui.is_pressed(:right) { @stop_at(review, @leg - 1) }
  if ui.is_pressed(:char('r')) { @start_route(review, (@route + 1) % @routes.size) }
  if ui.is_pressed(:char(' ')) {
    if not @is_playing and @is_at_source(review) {
      @start_route(review, @route)
    } else {
      @is_playing = not @is_playing
    }
  }
}

pub fn Rewind.show(edit self, review: Review) {
  leg = @current()
  scene = review.shift.scenes[@scene]
  serving = @outcome.serving
  (count, time) = if @is_at_contact(review) {
    (leg.since + 1, review.shift.log[leg.since].time)
  } else {
    // A scene is the end of a chore, which can be later than the end of the leg.
    end = review.shift.log[min(leg.until, serving.count - 1)]
    (min(scene.count, leg.until), min(scene.kitchen.clock, end.time))
  }

  ui.styled_text(
    [
      run(" ◀ REWIND  ", palette.title),
      run("{words.clock(time)}  "),
      run("{words.specks(@outcome.amount)} in {serving.order.dish}", palette.warning),
      run(if serving.order.recipe is :allergy { "  SESAME ALLERGY" } else { "" }, palette.alarm),
    ],
    wraps: false,
  )

  levels = sesame.replay(review.rules, review.effects[..count])
  drawing = Picture { kitchen: scene.kitchen, levels, followed: leg.carrier, trail: @trail(review) }
  drawing.show_beside(() => @route_panel(review))
  ui.column(height: :fill, padding: (1, 0), () => {
    @narrate(review)
    ui.column(height: :fill, () => {
      if @fixes.suggestions.is_empty() {
        @show_no_fix(review.limit)
      } else {
        @fixes.show(review.shift.log)
      }
    })

    ui.styled_text(palette.key_row([
      ("←→", "earlier/later"),
      ("Space", if @is_playing { "pause" } else { "play" }),
      ("r", "route"),
      ("↑↓", "fix"),
      ("Enter", "watch it"),
      ("Esc", "back"),
    ]))
  })

  @handle_keys(review)
}

// Where she walked with this leg's carrier, from the scene that's showing until the leg's end.
fn Rewind.trail(self, review: Review) -> List<Spot> {
  leg = @current()
  review.shift.scenes[@scene..review.scene_after(leg.until)].filter_map(scene => {
    if scene.kitchen.is_on_helper(leg.carrier) { some(scene.kitchen.spot) } else { none }
  })
}

fn Rewind.narrate(self, review: Review) {
  leg = @current()
  carrier = words.name(leg.carrier)
  if not @is_at_contact(review) {
    ui.label("The sesame is on {carrier}.", style: palette.title)
    return ui.label("Going back to see how it got there…", style: palette.muted)
  }

  ui.label(words.event(review.shift.log[leg.since].event), style: palette.title)
  amount = words.specks(leg.amount)
  giver = leg.giver else return ui.label("That left {amount}. This is the source.")
  percent = review.rules.transfer(giver, leg.carrier)
  ui.label("{amount} ({percent}%) passed from {words.name(giver)} to {carrier}.")
}

fn Rewind.show_no_fix(self, limit: Limit) {
  ui.text("No fix was found that removes every speck.", style: palette.warning)
  told = @lessening else return
  figures = "{words.specks(told.amount)}, in place of {@outcome.amount.with_commas()}"
  ui.text("With {words.habit_list(told.habits)}, this dish would have had {figures}.")
  if limit > 0 and @outcome.is_affected(limit) and told.amount <= limit {
    ui.text("That's within the limit of {words.specks(limit)}.")
  }
}

fn Rewind.route_panel(self, review: Review) {
  var rows = List<List<Run>>(), current_row = 0
  changes = @fixes.choice() else []
  for index in 0..@chain().size {
    if index == @leg { current_row = rows.size }
    rows += @leg_rows(review, index, changes)
  }

  ui.label("ROUTE {@route + 1} OF {@routes.size}", style: palette.title)
  ui.with_size((_, height) => {
    first = (current_row - height / 2).clamp(0, max(rows.size - height, 0))
    for row in rows[first..].first_items(height) { ui.styled_text(row, wraps: false) }
  })

  ui.styled_text([run(" followed ", palette.followed), run(" or specks:", palette.muted)])
  ui.styled_text(palette.legend())
}

fn Rewind.leg_rows(self, review: Review, index: Size, changes: [Fix]) -> List<List<Run>> {
  leg = @chain()[index]
  style = if index == @leg { palette.followed } else { palette.heat(leg.amount) }
  var rows: List<List<Run>> = [[run(" {words.label(leg.carrier)} ", style)]]
  if changes.last_where(fix => interrupts(fix.remedy, fix.before, leg)) is some(found) {
    rows.push([run(" ✂ {words.clock(found.time)} break here", palette.good)])
  }

  mark = if leg.giver is none { "*" } else { "↑" }
  time = words.clock(review.shift.log[leg.since].time)
  rows.push([run(" {mark} {time}  +{leg.amount.with_commas()}", palette.muted)])
  rows
}
