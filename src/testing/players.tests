// Plays the whole trainer by its keys, for the tests. A Session runs the view with no terminal.
import extra/term_ui as ui
import extra/tui { Frame }
import ../chores
import ../habits { Habit }
import ../lesson { Lesson }
import ../view { App }
import ./rounds { Errand }

pub const left = "\x1b[D"
pub const right = "\x1b[C"
pub const down = "\x1b[B"
const home = "\x1b[H"

pub type Player { app: App, pub session: ui.Session }

pub fn Player.new(loaded: Lesson = lesson.standard) -> Player {
  var player = Player { app: App.new(loaded), session: ui.Session.new((80, 24)) }
  _ = player.press("")
  player
}

pub fn Player.frame(edit self) -> Frame {
  edit app = @app
  @session.render((edit provider) => with ui.View = edit provider { app.show() })
}

// Returns the text on the screen after these keys. As in the owner's cases, `_` is Space.
pub fn Player.press(edit self, keys: Str) -> Text {
  @session.send_keys(keys.replace("_", " "), uses_alt: false)
  @frame().text()
}

pub table key_for(command: chores.Command) -> Str {
  :go(:up)    => "w"
  :go(:left)  => "a"
  :go(:down)  => "s"
  :go(:right) => "d"
  :work       => "_"
  :wipe       => "c"
  :scrub      => "x"
  :wait       => "z"
}

pub fn keys_to_repeat(round: [Errand], loaded: Lesson) -> Text {
  rounds.commands_to_repeat(round, loaded.service).map(command => key_for(command)).join("")
}

// On the habits screen, these tick or untick the habits.
pub fn keys_to_toggle(habits: [Habit]) -> Text { habits.map(habit => "{habit.number}").join("") }

// Types a shift's keys, and finishes it if they didn't. Returns the list of dishes.
pub fn Player.work(edit self, keys: Str) -> Text {
  screen = @press(keys)
  if screen.contains("THE SHIFT IS OVER") { screen } else { @press("fy") }
}

// Works a first shift by these keys, and stops at the list of dishes.
pub fn after_keys(keys: Str, loaded: Lesson = lesson.standard) -> Player {
  var player = Player.new(loaded)
  _ = player.work("\r" + keys)
  player
}

// Repeats the round until the shift ends by itself. It's a practice if any habits are given.
pub fn after_round(
  round: [Errand],
  loaded: Lesson = lesson.standard,
  practiced: [Habit] = [],
) -> Player {
  var player = if practiced.is_empty() { Player.new(loaded) } else { practicing(practiced, loaded) }
  _ = player.press("\r" + keys_to_repeat(round, loaded))
  player
}

// Finishes the first shift at once, and starts to practice these habits.
pub fn practicing(habits: [Habit], loaded: Lesson = lesson.standard) -> Player {
  var player = after_keys("", loaded)
  _ = player.press("h{keys_to_toggle(habits)}py")
  player
}

// From the list, follows the dish in this row backward. The first row is 0.
pub fn Player.open_rewind(edit self, row: Size) -> Text { @press(home + down.repeat(row) + "\r") }

// Makes the terminal so large that no suggestion is wrapped, or scrolled out of sight.
pub fn Player.enlarge(edit self) { @session.resize((120, 70)) }

pub fn Player.watch(edit self, time: Duration) -> Text {
  for _ in 0..time.ms() / 100 {
    @session.advance(100ms)
    _ = @frame()
  }

  @frame().text()
}

pub fn Player.text_in(edit self, style: tui.Style) -> Text {
  @frame()
    .runs()
    .flat_map(row => row)
    .filter(part => part.style == style)
    .map(part => part.text)
    .join("|")
}
