// A fix for one dish mustn't harm another. In the keys, `_` is Space.
import ./testing/lessons { lesson_with }
import ./testing/players { after_keys }

// The rows of the suggestions, without their landmarks.
fn advice_on(screen: Str) -> List<Text> {
  screen.lines()
    .map(line => "{line.trim()}")
    .filter(
      line => line.words().get(1)?.starts_with("11:") == some(true) and line.contains(" before ")
    )
    .map(line => "{line.cut_text(" before ").0}")
}

const soup_first = "zzzzzwcssaaaa_wwdddddddczxaaaaaa_ssssssssdddddd_aa_wwwaaaawwa_sssssddd_wwwaawwa_sssss_wwwwwwwdddddddddddwd_zzzz"
const omelette_last = "ssd_wwwaaaa_sssssssddddddddddsd_waaas_aaaa_wwwwwwaaaaa_ddddddd_wwaacssssssss_wwwaaaawwa_sssss_wwwwwwwwddddddd_sddddwd_saaasaaaaaaaaa_wdddddddddddwdsaaawacssaaaaaaaa_ssssss_wwwwwwwdddddddddddwd_zzzz"

test "a fix that would put sesame in a later dish isn't suggested" {
  var player = after_keys(soup_first)
  player.enlarge()
  screen = player.open_rewind(1)
  expect screen.contains("38 specks in Tomato soup")
  expect advice_on(screen) == [
    "1. 11:01:07 scrub the pass counter",
    "2. 11:00:26 scrub the prep counter",
    "3. 11:01:04 change your cloth",
  ]
  expect screen.contains("FIX 1 OF 3")
}

test "a fix that would put sesame in an earlier dish isn't suggested, even within the limit" {
  var player = after_keys(omelette_last, lesson_with(["limit {each(0, 100)} specks"]))
  player.enlarge()
  screen = player.open_rewind(3)
  expect screen.contains("38 specks in Herb omelette")
  expect advice_on(screen) == [
    "1. 11:04:05 scrub the pass counter",
    "2. 11:00:50 scrub the prep counter",
    "3. 11:03:52 change your cloth",
  ]
}

test "a fix may add a speck to a dish that had one, unless that takes it over the limit" {
  (limit, is_suggested) = each((0, true), (1, false), (2, true))
  loaded = lesson_with(["clean hands with soap 99%", "limit {limit} specks"])
  var player = after_keys(omelette_last, loaded)
  player.enlarge()
  expect player.press("")
    .lines()
    .any(line => line.contains("risotto") and line.contains(" 1 speck"))
  advice = advice_on(player.open_rewind(3))
  expect advice.has("2. 11:01:46 change your cloth") == is_suggested
  expect advice.size == if is_suggested { 4 } else { 3 }
}
