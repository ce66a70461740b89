// Plays the whole trainer by its keys, for the tests. A Session runs the view with no terminal.
import extra/term_ui as ui
import extra/tui { Frame }
import ../chores
import ../habits { Habit }
import ../lesson { Lesson }
import ../view { App }
import ./rounds { Errand }

pub const left = "\x1b[D"
pub const right = "\x1b[C"
pub const down = "\x1b[B"

pub type Player { app: App, pub session: ui.Session }

pub fn Player.new(loaded: Lesson = lesson.standard) -> Player {
  var player = Player { app: App.new(loaded), session: ui.Session.new((80, 24)) }
  _ = player.press("")
  player
}

pub fn Player.frame(edit self) -> Frame {
  edit app = @app
  @session.render((edit provider) => with ui.View = edit provider { app.show() })
}

// Returns the text on the screen after these keys.
pub fn Player.press(edit self, keys: Str) -> Text {
  @session.send_keys(keys, uses_alt: false)
  @frame().text()
}

pub table key_for(command: chores.Command) -> Str {
  :go(:up)    => "w"
  :go(:left)  => "a"
  :go(:down)  => "s"
  :go(:right) => "d"
  :work       => " "
  :wipe       => "c"
  :scrub      => "x"
  :wait       => "z"
}

pub fn after_shift(round: [Errand], loaded: Lesson = lesson.standard) -> Player {
  var player = Player.new(loaded)
  _ = player.press(
    "\r"
      + rounds.commands_to_repeat(round, loaded.service).map(command => key_for(command)).join("")
  )
  player
}

// Types a shift's keys, and finishes it if they didn't. Returns the list of dishes.
pub fn Player.work(edit self, keys: Str) -> Text {
  screen = @press(keys)
  if screen.contains("THE SHIFT IS OVER") { screen } else { @press("fy") }
}

// Finishes the first shift at once, and starts to practice these habits.
pub fn practicing(habits: [Habit], loaded: Lesson = lesson.standard) -> Player {
  var player = Player.new(loaded)
  _ = player.press("\rfyh" + habits.map(habit => "{habit.number}").join("") + "py")
  player
}

// The numbers of the habits that have each thing on their row of the habits screen.
pub data Marks { ticked: List<Size> = [], practiced: List<Size> = [], recommended: List<Size> = [] }

pub fn marks_on(screen: Str) -> Marks {
  Marks {
    ticked: habits_with("[x]", screen),
    practiced: habits_with("practiced", screen),
    recommended: habits_with("recommended", screen),
  }
}

fn habits_with(mark: Str, screen: Str) -> List<Size> {
  Habit.all.map(habit => habit.number).filter(number => {
    row = screen.lines().first_where(line => line.starts_with(" {number} ["))
      else panic("this isn't the habits screen")
    row.contains(mark)
  })
}

pub fn Player.watch(edit self, time: Duration) -> Text {
  for _ in 0..time.ms() / 100 {
    @session.advance(100ms)
    _ = @frame()
  }

  @frame().text()
}

pub fn Player.text_in(edit self, style: tui.Style) -> Text {
  @frame()
    .runs()
    .flat_map(row => row)
    .filter(part => part.style == style)
    .map(part => part.text)
    .join("|")
}
