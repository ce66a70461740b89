// Loads the rules, and runs the trainer on the terminal until the user quits.
import cli
import io
import screen_io { ScreenIo }
import system
import terminal
import extra/term_ui as ui
import ./lesson { Lesson, Mistake }
import ./view { App }

// Work a dishwasher's shift, and then see where your hands carried sesame.
data Options {
  rules: cli.File?,   // use these rules in place of the built-in ones
  print_rules: Bool,  // print the built-in rules, to edit
} where rules is none or not print_rules, "--print-rules can't be used with --rules"

Options is cli.Cli { rules as "--rules FILE" }

// How long the program has to finish after a signal such as SIGTERM.
const time_to_stop = 5s

// Takes over the terminal, runs the view until it ends, and then puts the terminal back.
fn run_on_screen(edit app: App) -> ui.Ending {
  (ending, received) = terminal.full_screen(time_to_stop, screen => with ScreenIo = screen.io() {
    options = ui.Options { uses_mouse: false, uses_alt: false }
    ui.run(edit app, options, (edit draft, edit provider) => with ui.View = edit provider {
      draft.show()
    })
  })

  // If a signal stopped the program, it exits by that signal once main has returned.
  if received is some(signal) { Signals.exit_with_signal(signal) }
  ending
}

fn load(file: cli.File?) -> Lesson {
  path = file?.path() else return lesson.standard
  lesson.parse(io.read_text(path))
}

fn refuse(mistake: Mistake) -> u8 {
  reason = system.unquoted_line(mistake.message)
  line = mistake.line else return io.report(2, "hands: the rules file is incomplete: {reason}")
  io.report(2, "hands: line {line} of the rules: {reason}")
}

fn main() -> u8 {
  options = cli.read<Options>("hands") catch e { return cli.report(e) }
  if options.print_rules {
    Console.print(lesson.standard_text.trim_end())
    return 0
  }

  loaded = load(options.rules) catch e {
    return match e {
      io.Error(reason) => io.report(2, "hands: can't read the rules: {reason}")
      Mistake(mistake) => refuse(mistake)
    }
  }

  var app = App.new(loaded)
  ending = run_on_screen(edit app) catch e {
    return io.report(1, "hands: can't use the terminal: {e}")
  }

  match ending {
    :quit => 0
    :interrupted => 130  // as a shell reports Ctrl-C
  }
}
