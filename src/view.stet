// Which screen is showing, and the keys that work on all of them.
import extra/term_ui as ui
import ./chores
import ./lesson { Lesson }
import ./palette { run }
import ./shift { Shift }
import ./work_screen { Work }

const min_columns = 80
const min_rows = 24

// Each of these loses something, and its key is near the ones for walking, so it's confirmed.
table Question | text: Str {
  quit         | "Quit? Nothing is saved."
}

pub type App { lesson: Lesson, work: Work, shows_help: Bool = true, question: Question? = none }

pub fn App.new(lesson: Lesson) -> App {
  App { lesson, work: Work { shift: Shift.new(lesson.service) } }
}

pub fn App.show(edit self) {
  ui.with_size((columns, rows) => ui.column(height: :fill, style: palette.page, () => {
    if columns < min_columns or rows < min_rows {
      ui.text("Please enlarge the terminal to {min_columns} by {min_rows}, or press q to quit.")
    } else if @shows_help {
      briefing()
      if ui.is_pressed(:enter) or ui.is_pressed(:escape) { @shows_help = false }
    } else {
      @work.show()
      if ui.is_pressed(:char('?')) { @shows_help = true }
    }
  }))

  if ui.is_pressed(:char('q')) { @question = :quit }
  if @question is some(question) { @ask(question) }
}

fn App.ask(edit self, question: Question) {
  ui.dialog("question", question.text, () => {
    if ui.is_pressed(:char('y'), help: "yes") {
      @question = none
      match question {
        :quit => ui.quit()
      }
    }

    if ui.is_pressed(:char('n'), help: "no") or ui.is_pressed(:escape) { @question = none }
    ui.key_help()
  })
}

const duties: List<(Text, Text)> = [
  ("Clear", "dirty pans ◆ from the STOVE, and dirty plates ● from RETURNS."),
  ("Wash", "them: stack them on DIRTY, start the WASHER, and then open it."),
  ("Put away", "from CLEAN: pans ◇ go in the RACK, and plates ○ on the PASS."),
  ("Wipe", "PREP and PASS. The cook stops when either is messy."),
]

const controls: List<(Text, Text)> = [
  ("Arrows", "or w a s d walk. You're the @. Walk into a door [+] to open it."),
  ("Space", "uses what's beside you, such as the SINK, or LINEN for a new cloth."),
  ("c", "wipes a counter or a handle with your cloth."),
  ("x", "scrubs it with soap, which takes longer."),
]

fn briefing() {
  ui.column(height: :fill, gap: 1, padding: (1, 0), () => {
    ui.label("WHAT YOUR HANDS CARRIED", style: palette.title)
    ui.text(
      "You're the new dishwasher. Some of today's dishes are made with sesame, and it can cling to anything that you touch. You won't see it. When the shift is over, you'll find out where it went."
    )
    glossary(duties)
    ui.text(
      "Your hands hold {chores.hand_capacity} dishes, and a tray holds {chores.tray_capacity}. The clock only moves when you do, but the orders keep coming while you work."
    )
    glossary(controls)
    ui.spacer()
    ui.styled_text(palette.key_row([("Enter", "carry on"), ("q", "quit")]))
  })
}

fn glossary(entries: [(Text, Text)]) {
  ui.column(
    () => for (term, meaning) in entries {
      ui.styled_text([run(term.pad_start(9), palette.key), run(" {meaning}")])
    }
  )
}
