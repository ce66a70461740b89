// An ordinary shift's line. A pupil follows a practice's in coach.tests and practice.tests.
import ./testing/players { Player }
import ./testing/screens { next_line_on }

test "the line names each job in turn, from the stove to the rack" {
  var player = Player.new()
  for (keys, job) in [
    ("\r", "clear the pans from the STOVE. A tray holds more than your hands."),
    ("waaa_ssssssssdddddd_", "start the WASHER."),
    ("aa_zzzzzz", "open the WASHER."),
    ("_", "put away the dishes on the CLEAN side."),
    ("aaaa_", "take the clean pans through the door [+] to the RACK."),
  ] {
    expect next_line_on(player.press(keys)) == job
  }
}
