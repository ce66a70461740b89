// The owner's example shifts for the habits. In their keys, `_` is Space.
import ../chores { Command }
import ../lesson { Lesson }
import ../shift { Shift }
import ./players { Player, after_keys, key_for }

pub type Case =
  | hasty      // She works the whole shift, and never washes.
  | short      // She makes two trips to CLEAN, unwashed.
  | door       // She soils the storeroom door, washes, and later pulls it again with clean pans.
  | two_wipes  // She soils that door, washes, and wipes the pass twice. It goes with slow orders.

const hasty_lines: List<Text> = [
  "ss_wwwaaa_ssssssssdddddd_aa_wwwwwwwwaaaa_ssssssssdddddd_aa_aaaa_wwwwwwwddddddddddwd_",
  "saaasssssssaaaa_wwwwwwwwaaaa_ssssssssdddddd_wwwaawwwwwcddcssaassssss_aaaa_",
  "wwwwwwwddddddddddwd_saaasssssssaaaa_wddddddsd_waaas_zzaaaa_aaaa_wwwwwwwddddddddddwd_",
  "saaasssssssaaaa_zzzzzz_aaaa_wwwwwwwwdddddd_zzzzaaaaaa_ssssssssdddddd_aa_wwwwwwwwaaaa_",
  "ssssssssdddddd_wwwaawwwwwcddcssaassssss_aaaa_wwwwwwwddddddddddwd_saaasssssssaaaa_",
  "wwwwwwwwaaaa_ssssssssdddddd_aa_aaaa_wwwwwwwddddddddddwd_saaa",
]

pub fn Case.keys(self) -> Text {
  match self {
    :hasty => hasty_lines.join("")
    :short => "waaa_ssssssssdddddd_wwwaawwwwwaaaa_ssssssssdddddd_aa_zzzzzz_aaaa_wwwwwwwddddddddddwd_saaasssssssaaaaaaaa_wwwwwwwddddddddddwd_zzzz"
    :door => "waaa_ssssssssdddddd_aa_wwwwwwwdddddddd_zzzzaaaasssssssaaaa_wwwaaaawwa_sssss_wwwwwwwdddddddddddwd_zzzzz"
    :two_wipes => "waaa_ssssssssdddddd_wwwdwwwwddddd_aaaasaaaaaaaaa_wwdddddddcczzzzzzzzzz"
  }
}

const commands: List<Command> = [
  :go(:up),
  :go(:left),
  :go(:down),
  :go(:right),
  :work,
  :wipe,
  :scrub,
  :wait,
]

pub fn Case.shift(self, loaded: Lesson = lesson.standard) -> Shift {
  var worked = Shift.new(loaded.service)
  for key in @keys().chars {
    if worked.is_over() { break }
    command = commands.first_where(one => key_for(one) == "{key}") else panic("no key {key}")
    _ = worked.act(command) catch _ { continue }
  }

  worked
}

pub fn Case.played(self, loaded: Lesson = lesson.standard) -> Player { after_keys(@keys(), loaded) }
