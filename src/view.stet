// Which screen is showing, and the keys that work on all of them.
import extra/term_ui as ui
import ./chores
import ./coach { Coach }
import ./debrief { Debrief, Score }
import ./habits { Habit }
import ./lesson { Lesson }
import ./palette { run }
import ./review { Review }
import ./shift { Shift }
import ./work_screen { Work }

const min_columns = 80
const min_rows = 24

// None of these can be undone, so each is confirmed.
table Question | text: Str {
  quit         | "Quit? Nothing is saved."
  finish       | "Finish the shift now?"
  restart      | "Leave this review and start a new shift?"
  practice     | "Leave this review and start a practice shift?"
}

// A practice shift keeps the score of the one before it, for its own review.
type Stage = working(Work, Score?) | reviewing(Debrief)

fn fresh_shift(lesson: Lesson) -> Stage {
  :working(Work { shift: Shift.new(lesson.service) }, none)
}

type HelpPage = shift | habits

pub type App { lesson: Lesson, stage: Stage, help: HelpPage? = :shift, question: Question? = none }

pub fn App.new(lesson: Lesson) -> App { App { lesson, stage: fresh_shift(lesson) } }

pub fn App.show(edit self) {
  ui.with_size((columns, rows) => ui.column(height: :fill, style: palette.page, () => {
    if columns < min_columns or rows < min_rows {
      ui.text("Please enlarge the terminal to {min_columns} by {min_rows}, or press q to quit.")
    } else if @help is some(page) {
      if page is :shift { briefing() } else { habit_briefing() }
      if ui.is_pressed(:char('h')) {
        @help = if page is :shift { :habits } else { :shift }
      }

      if ui.is_pressed(:enter) or ui.is_pressed(:escape) { @help = none }
    } else {
      @show_stage()
      if ui.is_pressed(:char('?')) { @help = :shift }
    }
  }))

  if ui.is_pressed(:char('q')) { @question = :quit }
  if @question is some(question) { @ask(question) }
}

fn App.show_stage(edit self) {
  match edit @stage {
    :working(work, _) => {
      work.show()
      if ui.is_pressed(:char('f')) { @question = :finish }
    }
    :reviewing(debrief) => {
      debrief.show()
      if ui.is_pressed(:char('n')) { @question = :restart }
      if not debrief.ticked_habits().is_empty() and ui.is_pressed(:char('p')) {
        @question = :practice
      }
    }
  }

  if @stage is :working(work, _) and work.shift.is_over() { @finish_shift() }
}

// This is where the shift first meets the rules.
fn App.finish_shift(edit self) {
  // The review has the habits of just the shift that ended.
  claim if (old @stage) is :working(work, _) {
    @stage is :reviewing(debrief) and match work.coach {
      some(coach) => debrief.practiced == coach.habits
      none => debrief.practiced.is_empty()
    }
  }

  // It goes by the instructor's limit, and by rules that the limit hasn't changed.
  claim if (old @stage) is :working(_, _) {
    @stage is :reviewing(debrief)
      and debrief.review.limit == @lesson.limit
      and identical(debrief.review.rules, @lesson.rules)
  }

  if @stage is :working(work, previous) {
    practiced = work.coach?.habits else []
    review = Review.new(@lesson, work.shift)
    @stage = :reviewing(Debrief.new(review, practiced, previous))
  }
}

fn App.start_practice(edit self) {
  // She practices just what was ticked.
  claim if (old @stage) is :reviewing(debrief) {
    @stage is :working(work, _)
      and work.coach is some(coach)
      and coach.habits == debrief.ticked_habits()
  }

  if @stage is :reviewing(debrief) {
    coach = Coach { habits: debrief.ticked_habits() }
    @stage = :working(Work { shift: Shift.new(@lesson.service), coach }, debrief.score())
  }
}

fn App.ask(edit self, question: Question) {
  ui.dialog("question", question.text, () => {
    if ui.is_pressed(:char('y'), help: "yes") {
      @question = none
      match question {
        :quit => ui.quit()
        :finish => @finish_shift()
        :restart => @stage = fresh_shift(@lesson)
        :practice => @start_practice()
      }
    }

    if ui.is_pressed(:char('n'), help: "no") or ui.is_pressed(:escape) { @question = none }
    ui.key_help()
  })
}

const duties: List<(Text, Text)> = [
  ("Clear", "dirty pans ◆ from the STOVE, and dirty plates ● from RETURNS."),
  ("Wash", "them: stack them on DIRTY, start the WASHER, and then open it."),
  ("Put away", "from CLEAN: pans ◇ go in the RACK, and plates ○ on the PASS."),
  ("Wipe", "PREP and PASS. The cook stops when either is messy."),
]

const controls: List<(Text, Text)> = [
  ("Arrows", "or w a s d walk. You're the @. Walk into a door [+] to open it."),
  ("Space", "uses what's beside you, such as the SINK, or LINEN for a new cloth."),
  ("c", "wipes a counter or a handle with your cloth."),
  ("x", "scrubs it with soap, which takes longer."),
]

fn briefing() {
  ui.column(height: :fill, gap: 1, padding: (1, 0), () => {
    ui.label("WHAT YOUR HANDS CARRIED", style: palette.title)
    ui.text(
      "You're the new dishwasher. Some of today's dishes are made with sesame, and it can cling to anything that you touch. You won't see it. When the shift is over, you'll find out where it went, and which habits would have stopped it. Then you can practice them."
    )
    glossary(duties)
    ui.text(
      "Your hands hold {chores.hand_capacity} dishes, and a tray holds {chores.tray_capacity}. The clock only moves when you do, but the orders keep coming while you work."
    )
    glossary(controls)
    ui.spacer()
    ui.styled_text(palette.key_row([("Enter", "carry on"), ("h", "about habits"), ("q", "quit")]))
  })
}

const habit_controls: List<(Text, Text)> = [
  ("h", "on the list of dishes shows how often you missed each habit."),
  ("1 to 4", "tick habits there, and replay your shift with them."),
  ("Enter", "plays that replay in color. The time that habits take is left out."),
  ("p", "starts a practice shift. Its \"Next:\" line plans your trips, and"),
  ("", "reminds you of the ticked habits. It never stops you."),
]

fn habit_briefing() {
  ui.column(height: :fill, gap: 1, padding: (1, 0), () => {
    ui.label("FOUR HABITS", style: palette.title)
    glossary(Habit.all.map(habit => ("{habit.number}", "{habit.title}.")))
    ui.text(
      "Your hands are washed from the start or a wash at the SINK, until they touch anything but a clean dish or the storeroom door. Gel doesn't count. Your cloth is fresh from the start or a change, until it wipes anything. You can't miss habit 1 or 2 while you're holding dishes."
    )
    ui.text(
      "After a shift, the further habits that would have helped most are recommended, allergy dishes first. They never put sesame in a dish that was clean. They start ticked, and so do any that you just practiced, which are marked as such."
    )
    glossary(habit_controls)
    ui.spacer()
    ui.styled_text(palette.key_row([
      ("Enter", "carry on"),
      ("h", "about the shift"),
      ("q", "quit"),
    ]))
  })
}

fn glossary(entries: [(Text, Text)]) {
  ui.column(
    () => for (term, meaning) in entries {
      ui.styled_text([run(term.pad_start(9), palette.key), run(" {meaning}")])
    }
  )
}
