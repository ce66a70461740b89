// Reads things off the text of a screen.
import ../habits { Habit }

fn with_single_spaces(line: Str) -> Text { line.words().list().join(" ") }

// Every row, with single spaces between its words.
pub fn rows_of(screen: Str) -> List<Text> { screen.lines().map(line => with_single_spaces(line)) }

// The whole screen as one line, so that a sentence can be found wherever it wraps.
pub fn unwrapped(screen: Str) -> Text { with_single_spaces(screen) }

// On the list and the habits screen, a dish's row starts with its time. No test's shift lasts an
// hour.
pub fn is_dish_row(line: Str) -> Bool { line.starts_with(" 11:") }

pub fn dish_rows(screen: Str) -> List<Text> {
  screen.lines().filter(line => is_dish_row(line)).map(line => with_single_spaces(line))
}

// What the list says of each sesame-free dish, which comes after its plate's number.
pub fn verdicts(list: Str) -> List<Text> {
  dish_rows(list).filter(row => not row.contains("in the recipe")).map(row => {
    (_, some(rest)) = row.cut_text(" plate ") else panic("this isn't the list")
    rest.words().list()[1..].join(" ")
  })
}

// The rows of the panel beside the kitchen.
pub fn side_panel(screen: Str) -> List<Text> {
  screen.lines()[1..17].map(line => {
    var beside = ""
    for c in line.char_list().last_items(max(line.char_count() - 55, 0)) { beside.push_char(c) }
    with_single_spaces(beside)
  })
}

// What follows "Next: " during a shift.
pub fn next_line_on(screen: Str) -> Text {
  (_, some(rest)) = screen.cut_text("Next: ") else panic("this isn't the shift")
  rest.cut('\n').0
}

// A rewind's row such as "11:00:55 wash your hands before you picked up pan 1".
pub data FixRow { clock: Text, advice: Text, landmark: Text }

// The rows of each suggestion, which have to be numbered from 1.
pub fn suggestions_on(screen: Str) -> List<List<FixRow>> {
  var suggestions = List<List<FixRow>>()
  for line in screen.lines() {
    (lead, some(row)) = line.trim().cut(' ') else continue
    if lead == "{suggestions.size + 1}." { suggestions.push([]) } else if lead != "+" { continue }
    (clock, some(told)) = row.cut(' ') else panic("no advice in '{line}'")
    (advice, some(landmark)) = told.cut_text(" before ") else panic("no landmark in '{line}'")
    suggestions[suggestions.size - 1].push(FixRow { clock, advice, landmark })
  }

  suggestions
}

// The numbers of the habits that have each thing on their row of the habits screen.
pub data Marks { ticked: List<Size> = [], practiced: List<Size> = [], recommended: List<Size> = [] }

pub fn marks_on(screen: Str) -> Marks {
  Marks {
    ticked: habits_with("[x]", screen),
    practiced: habits_with("practiced", screen),
    recommended: habits_with("recommended", screen),
  }
}

fn habits_with(mark: Str, screen: Str) -> List<Size> {
  Habit.all.map(habit => habit.number).filter(number => {
    row = screen.lines().first_where(line => line.starts_with(" {number} ["))
      else panic("this isn't the habits screen")
    row.contains(mark)
  })
}
