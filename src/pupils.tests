// A pupil for the tests, who does just what the words of a "Next:" line say.
import ./chores { Command }
import ./floor { Spot, Station }
import ./helpers { way_to }

// The walk to the place that's in capitals, and then the key to press there.
pub fn commands_for(line: Str, spot: Spot) -> List<Command> {
  key: Command = if line.contains("(c)") {
    :wipe
  } else if line.contains("(x)") {
    :scrub
  } else if line.contains("(z)") {
    :wait
  } else {
    :work
  }

  match Station.all.filter(station => line.contains(station.label)) {
    [] => [key]
    [station] => way_to(spot, station) + [key]
    else => panic("'{line}' names two places")
  }
}
