// A fix for one dish mustn't harm another. In the keys, `_` is Space.
import ./testing/lessons { lesson_with }
import ./testing/players { after_keys }
import ./testing/screens { dish_rows, suggestions_on }

const soup_first = "zzzzzwcssaaaa_wwdddddddczxaaaaaa_ssssssssdddddd_aa_wwwaaaawwa_sssssddd_wwwaawwa_sssss_wwwwwwwdddddddddddwd_zzzz"
const omelette_last = "ssd_wwwaaaa_sssssssddddddddddsd_waaas_aaaa_wwwwwwaaaaa_ddddddd_wwaacssssssss_wwwaaaawwa_sssss_wwwwwwwwddddddd_sddddwd_saaasaaaaaaaaa_wdddddddddddwdsaaawacssaaaaaaaa_ssssss_wwwwwwwdddddddddddwd_zzzz"

test "a fix that would put sesame in a later dish isn't suggested" {
  var player = after_keys(soup_first)
  player.enlarge()
  screen = player.open_rewind(1)
  expect screen.contains("38 specks in Tomato soup")
  expect suggestions_on(screen).map(rows => rows.map(row => (row.clock, row.advice))) == [
    [("11:01:07", "scrub the pass counter")],
    [("11:00:26", "scrub the prep counter")],
    [("11:01:04", "change your cloth")],
  ]
  expect screen.contains("FIX 1 OF 3")
}

test "a fix that would put sesame in an earlier dish isn't suggested, even within the limit" {
  var player = after_keys(omelette_last, lesson_with(["limit {each(0, 100)} specks"]))
  player.enlarge()
  screen = player.open_rewind(3)
  expect screen.contains("38 specks in Herb omelette")
  expect suggestions_on(screen).map(rows => rows.map(row => (row.clock, row.advice))) == [
    [("11:04:05", "scrub the pass counter")],
    [("11:00:50", "scrub the prep counter")],
    [("11:03:52", "change your cloth")],
  ]
}

test "a fix may add a speck to a dish that had one, unless that takes it over the limit" {
  (limit, is_suggested) = each((0, true), (1, false), (2, true))
  loaded = lesson_with(["clean hands with soap 99%", "limit {limit} specks"])
  var player = after_keys(omelette_last, loaded)
  player.enlarge()
  expect dish_rows(player.press(""))
    .any(row => row.contains("risotto") and row.contains(" 1 speck"))
  screen = player.open_rewind(3)
  expect screen.contains("2. 11:01:46 change your cloth before") == is_suggested
  expect suggestions_on(screen).sum(rows => rows.size) == if is_suggested { 4 } else { 3 }
}
