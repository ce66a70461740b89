// The owner's example shifts for the habits. In their keys, `_` is Space.
import ../chores { Command }
import ../lesson { Lesson }
import ../shift { Shift }
import ./players { Player, key_for }

pub type Case = hasty | weak_washer | no_sesame | short | door | two_wipes

const hasty_lines: List<Text> = [
  "ss_wwwaaa_ssssssssdddddd_aa_wwwwwwwwaaaa_ssssssssdddddd_aa_aaaa_wwwwwwwddddddddddwd_",
  "saaasssssssaaaa_wwwwwwwwaaaa_ssssssssdddddd_wwwaawwwwwcddcssaassssss_aaaa_",
  "wwwwwwwddddddddddwd_saaasssssssaaaa_wddddddsd_waaas_zzaaaa_aaaa_wwwwwwwddddddddddwd_",
  "saaasssssssaaaa_zzzzzz_aaaa_wwwwwwwwdddddd_zzzzaaaaaa_ssssssssdddddd_aa_wwwwwwwwaaaa_",
  "ssssssssdddddd_wwwaawwwwwcddcssaassssss_aaaa_wwwwwwwddddddddddwd_saaasssssssaaaa_",
  "wwwwwwwwaaaa_ssssssssdddddd_aa_aaaa_wwwwwwwddddddddddwd_saaa",
]

pub fn Case.keys(self) -> Text {
  written: Text = match self {
    :hasty | :weak_washer | :no_sesame => hasty_lines.join("")
    :short => "waaa_ssssssssdddddd_wwwaawwwwwaaaa_ssssssssdddddd_aa_zzzzzz_aaaa_wwwwwwwddddddddddwd_saaasssssssaaaaaaaa_wwwwwwwddddddddddwd_zzzz"
    :door => "waaa_ssssssssdddddd_aa_wwwwwwwdddddddd_zzzzaaaasssssssaaaa_wwwaaaawwa_sssss_wwwwwwwdddddddddddwd_zzzzz"
    :two_wipes => "waaa_ssssssssdddddd_wwwdwwwwddddd_aaaasaaaaaaaaa_wwdddddddcczzzzzzzzzz"
  }

  written.replace("_", " ")
}

pub fn Case.lesson(self) -> Lesson {
  text = lesson.standard_text
  edited: Text = match self {
    :weak_washer => text.replace("with washer  100%", "with washer 99%")
    :no_sesame => text.replace("\nsource", "\n#")
    :two_wipes => text.replace("every 50 seconds", "every 90 seconds")
    :hasty | :short | :door => text
  }

  lesson.parse(edited) catch e { panic("{e.message}") }
}

const commands: List<Command> = [
  :go(:up),
  :go(:left),
  :go(:down),
  :go(:right),
  :work,
  :wipe,
  :scrub,
  :wait,
]

pub fn Case.shift(self) -> Shift { @shift_under(@lesson()) }

pub fn Case.shift_under(self, loaded: Lesson) -> Shift {
  var worked = Shift.new(loaded.service)
  for key in @keys().chars {
    if worked.is_over() { break }
    command = commands.first_where(one => key_for(one) == "{key}") else panic("no key {key}")
    _ = worked.act(command) catch _ { continue }
  }

  worked
}

pub fn Case.played(self) -> Player {
  var player = Player.new(@lesson())
  _ = player.work("\r" + @keys())
  player
}
