// Varies the built-in rules as an instructor would, by changing lines of the file. A change that
// finds no line panics, so a test can't run on the built-in figure by mistake.
import ../lesson { Lesson }
import ../rules { Dose, Percent }

// What a line sets, which is its words up to the figure.
fn subject(line: Str) -> Text {
  parts = line.words().list()
  parts[..(parts.find_where(part => part[0].is_digit()) else parts.size)].join(" ")
}

// The built-in file, with each of these lines in place of the one that sets the same thing.
pub fn text_with(changes: [Text]) -> Text {
  var lines = lesson.standard_text.lines().map(line => "{line}")
  for change in changes {
    at = lines.find_where(line => subject(line) == subject(change))
      else panic("no built-in line is like '{change}'")
    lines[at] = change
  }

  lines.join("\n")
}

pub fn lesson_with(changes: [Text]) -> Lesson {
  lesson.parse(text_with(changes)) catch mistake { panic("{mistake.message}") }
}

pub fn text_without_limit() -> Text {
  lines = lesson.standard_text.lines()
  at = lines.find_where(line => subject(line) == "limit") else panic("no line sets the limit")
  (lines[..at] + lines[at + 1..]).join("\n")
}

// The rest are changes for `lesson_with`, which can be added together.

pub fn sources_at(specks: Dose) -> List<Text> {
  ["pan", "plate", "counter"].map(kind => "source {kind} {specks}")
}

pub fn washer_at(percent: Percent) -> List<Text> {
  ["pan", "plate"].map(kind => "clean {kind} with washer {percent}%")
}

pub fn soap_at(percent: Percent) -> List<Text> {
  ["hands", "tray", "counter", "handle"].map(kind => "clean {kind} with soap {percent}%")
}

pub fn cleaning_at(percent: Percent) -> List<Text> { soap_at(percent) + washer_at(percent) }

pub const no_sesame: List<Text> = sources_at(0)
pub const weak_washer: List<Text> = washer_at(99)
pub const slow_orders: List<Text> = ["orders every 90 seconds"]

// In the short shift, a wash before CLEAN then leaves just one speck in the risotto.
pub const one_speck_after_a_wash: List<Text> = ["source pan 15000", "clean hands with soap 99%"]
