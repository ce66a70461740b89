// The styles that the screens share.
import extra/tui { Run, Style }

// The screen has its own background, so that it reads the same on a light terminal.
pub const page = Style { color: :numbered(252), background: :numbered(233) }
pub const title = Style { ..page, color: :numbered(230), bold: true }
pub const muted = Style { ..page, color: :numbered(245) }
pub const key = Style { ..page, color: :numbered(117), bold: true }
pub const good = Style { ..page, color: :numbered(114) }
pub const warning = Style { ..page, color: :numbered(221) }
pub const alarm = Style { ..page, color: :numbered(203), bold: true }

pub const followed = Style {
  color: :numbered(51),
  background: :numbered(16),
  reverse: true,
  bold: true,
}

pub fn run(text: Str, style: Style = page) -> Run { Run { text, style } }

// A row of keys, each with what it does.
pub fn key_row(keys: [(Str, Str)]) -> List<Run> {
  var runs = List<Run>()
  for (name, action) in keys { runs += [run(name, key), run(" {action}  ", muted)] }
  runs
}

// Each band begins at ten times the one before. They're drawn in reverse so that they still show
// on a terminal with no colors.
const bands: List<(Size, u8)> = [(1, 229), (10, 220), (100, 208), (1000, 197)]

pub fn heat(amount: Size) -> Style {
  band = bands.last_where(((least, _)) => amount >= least) else return page
  Style { color: :numbered(band.1), background: :numbered(16), reverse: true }
}

pub fn legend() -> List<Run> { bands.map(((least, _)) => run(" {least}+ ", heat(least))) }
