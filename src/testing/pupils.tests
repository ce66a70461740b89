// A pupil for the tests, who does just what the words of a "Next:" line say.
import ../chores { Command }
import ../floor { Spot, Station }
import ../lesson
import ../shift { Shift }
import ./players { Player, key_for }
import ./rounds { way_to }
import ./screens { next_line_on }

// The walk to the place that's in capitals, and then the key to press there.
pub fn commands_to_obey(line: Str, spot: Spot) -> List<Command> {
  key: Command = if line.contains("(c)") {
    :wipe
  } else if line.contains("(x)") {
    :scrub
  } else if line.contains("(z)") {
    :wait
  } else {
    :work
  }

  match Station.all.filter(station => line.contains(station.label)) {
    [] => [key]
    [station] => way_to(spot, station) + [key]
    else => panic("'{line}' names two places")
  }
}

// Does just what the screen says until the shift is over. Returns the same shift, worked alongside.
// She reads the line again after this many keys, or when she has done what it said.
pub fn obey(edit player: Player, keys: Size = 1) -> Shift {
  var worked = Shift.new(lesson.standard.service), screen = player.press("")
  while not worked.is_over() {
    commands = commands_to_obey(next_line_on(screen), worked.kitchen.spot)
    for command in commands.first_items(keys) {
      if worked.is_over() { break }
      _ = worked.act(command) catch e { panic("refused: {e}") }
      screen = player.press(key_for(command))
    }
  }

  worked
}
