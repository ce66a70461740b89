// The styles that the screens share.
import extra/tui { Run, Style }

// The screen has its own background, so that it reads the same on a light terminal.
pub const page = Style { color: :numbered(252), background: :numbered(233) }
pub const title = Style { ..page, color: :numbered(230), bold: true }
pub const muted = Style { ..page, color: :numbered(245) }
pub const key = Style { ..page, color: :numbered(117), bold: true }
pub const good = Style { ..page, color: :numbered(114) }
pub const warning = Style { ..page, color: :numbered(221) }
pub const alarm = Style { ..page, color: :numbered(203), bold: true }

pub fn run(text: Str, style: Style = page) -> Run { Run { text, style } }

// A row of keys, each with what it does.
pub fn key_row(keys: [(Str, Str)]) -> List<Run> {
  var runs = List<Run>()
  for (name, action) in keys { runs += [run(name, key), run(" {action}  ", muted)] }
  runs
}
