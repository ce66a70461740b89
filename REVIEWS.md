# Reviews
The owner has since answered the three questions below. README.md and NOTES.md say what holds today.

## 2027-01-09, at 87193f4 (a second look: the rewind, the films and the terminal)
No bug was found. Two gaps that NOTES.md names could hurt a helper, so they're for the owner, along
with the question in the review below. In the keys, `_` is Space. Press Enter first, and `f` and `y`
afterward.

### For the owner to decide
1. **With a weak washer and a limit, the rewind almost never has a fix.** A fix has to leave no specks
   at all, whatever the limit, and a 99% washer leaves a few. These are the rules that README.md
   suggests for the limit. Set both washer lines to 99% and `limit 100 specks`, and type the limit's
   short shift:

       waaa_ssssssssdddddd_wwwaawwwwwaaaa_ssssssssdddddd_aa_zzzzzz_aaaa_wwwwwwwddddddddddwd_
       saaasssssssaaaaaaaa_wwwwwwwddddddddddwd_zzzz

   The risotto is "✗ 205 specks", and the habits screen shows that one wash leaves it at "~ 2 specks".
   But its rewind says "No wash or change of cloth that was tried kept this plate clean.", and marks
   no place to break the chain. That's true, but she may take it that washing wouldn't have helped.
   In 60 generated shifts with these rules, 177 of 185 affected dishes had no fix, though habits 1, 2
   and 3 would have kept 167 of those within the limit. Should a fix that gets within the limit count?
2. **A fix can put sesame in an allergic guest's clean dish, with no warning.** A fix is promised to
   help its own plate only, while habits that would do this are ruled out. With the built-in rules,
   type these as one line:

       ssd_wwwaaaa_sssssssddddddddddsd_waaas_aaaa_wwwwwwaaaaa_ddddddd_wwaacssssssss
       _wwwaaaawwa_sssss_wwwwwwwwddddddd_sddddwd_saaasaaaaaaaaa_wdddddddddddwdsaaawacssaaaaaaaa_
       ssssss_wwwwwwwdddddddddddwd_zzzz

   The risotto, for an allergic guest, is clean, and the omelette has 38 specks. The omelette's second
   fix is "11:01:46 change your cloth before you pulled the washer handle". To take that advice, work
   the shift again with `wwwwwwwdddddddd_aaaasssssssaaaa` after the first line. Now the omelette is
   clean, but the risotto is "✗ 2 specks", and "1 went to a guest with a sesame allergy." The fix's own
   film has those 2 specks on plate 1 in its tally, but its closing line speaks only of plate 7. It's
   rare: 1 of 2,166 suggestions in generated shifts soiled a clean dish. Should such a fix be dropped,
   or marked?

### What was tried
It was all typed into the built program on a terminal. The model was a new throwaway one, in Python.
- **Rewinds and films.** In 1,200 generated shifts, half with altered rules, 5,580 routes were stepped
  through to their sources. Each contact's time, words, share and specks matched the model. So did the
  tally and the narration at the end of 3,252 fixes' films, and in 28,800 frames of the films of the
  whole shift and of habits. Ten routes had no "✂" in view, though the fix did keep the plate clean.
- **Taking a fix for real.** In the model, 767 one-change fixes were worked with their walk and their
  time. One left a speck, and nine delayed the dish past the end of the shift. The rest kept it clean.
- **The "Next:" line, read off the screen.** In 200 shifts that began with random work, nearly all of
  them practices, it never asked for something that was refused. In 400 practices of habits 1 and 3 or
  all four, with other paces and lengths or with stray steps, no dish was affected and no practiced
  habit was missed. With one key in ten a stray step, all four habits once served only 9.
- **Long shifts.** With the built-in figures, each of 637 affected dishes in shifts of 30 and 120
  minutes had a fix. After eight hours of varied work, a rewind opened in under half a second. After
  eight hours of nothing but wiping the pass, it took one to two minutes, and after one hour of that,
  under 2 seconds. No helper would work that shift, so it isn't counted as a bug.
- **The terminal.** No colors and 16 colors, signals, a closed terminal, Ctrl-Z, a paste, and a resize,
  the help and a question in the middle of a rewind. Bad options, no terminal, and rules files that
  are Latin-1, UTF-16, CR-only or the same rules twice were each refused with a message.

## 2027-01-09, at 497ca17 (the instructor's limit)
No bug was found. One question is for the owner.

### For the owner to decide
**A speck that's within the limit can still change which habits are recommended.** This is the open
question in NOTES.md. The limit's ticket says that the choice of habits goes by the limit, and that "no
habit is recommended just to remove specks that are within the limit", which README.md repeats. An
earlier ticket says that recommended habits never put sesame in a clean dish. In these two shifts the
rules disagree, and the program keeps the earlier one.

Take the built-in rules, with `limit 10 specks` and `orders every 90 seconds`. Press Enter, type the
keys as one line (`_` is Space), and press `f` and `y`.

1. *A habit is recommended just for one speck.*

       wxaaa_ddssdsdssddsss_dwdwwwwwwddaaaaasaaaaaa_wwdddddddccsaaasa_dssssss_wwwwwwwwcsssssssszz_
       aaa_wwwwwwdddwdddddddwd_asaawcaaaaaaaa_

   The list says "With habits 1, 2 and 3, you'd have kept 1 of 1 dish within the limit." Press `h` and
   `2`: habits 1 and 3 are enough, with the soup at "~ 1 speck" and the risotto at "~ 10 specks". By
   the limit alone, habit 2 wouldn't be recommended.
2. *A dish is left over the limit, to keep one speck out of another.*

       waaa_sdddsdsssddsss_wdwwwwdwwdasaaaaaaaaa_dddwwxcddddcaasssa_sssss_wwwa__ssszzzz_aa_
       wddddwwwwwddwddddwd_asaawaaaaaaaa_dssdddddddsssssddsd_awaaawaawawwwwdddddasssssss_aaaa_
       wwwwwwdwdwxaassssssss_wdwwddwdwwwdaassssasssaaaaaa_wwdwddwwdwwddw_ddsddwd_asaaaa

   The list says "With habit 2, you'd have kept 1 of 2 dishes within the limit.", and the omelette
   would still have 20 specks. Press `h` and `123`: habits 1 and 3 leave no dish affected, with 1, 7
   and 5 specks. By the limit alone, they'd be recommended.

It's rare. In a model of the program, it arose in none of 93,000 varied shifts with the built-in
figures, at seven limits from 10 to 500. It did in shifts that were steered to soil the storeroom door
early, even at the built-in pace of orders.

### What was tried
Everything was typed into the built program on a terminal, unless it's said to be in the model, which
was a throwaway rewrite of the kitchen and the habits in Python.
- **Specks and advice.** 472 generated shifts, over half with altered rules, and with the limit at 0, at
  1, or at or just under a dish's specks. The list's marks and line on habits, the misses, the
  recommendation and the specks for a random set of ticks all matched the model. Then 150 random keys
  in each review caused no panic.
- **Fixes.** With the built-in rules, each of 8,248 affected plates had a fix. All 12,020 suggestions
  were read off the screen and replayed in the model, and each left its plate clean.
- **Practice.** In the model, each set of habits was followed by 240 random shortest walks, and the
  second practice was always clean. All four habits serve 11 or 12 dishes by the walk, where README.md
  says 11. The limit's cases 1, 2, 4 and 5 gave the ticket's lines in the program.
- **The longest shift.** Eight hours under six sets of rules, with up to 17 billion specks in a dish,
  took under 40 MB. The slowest rewind opened in 5 seconds, with no cleaning rules at all. With weak
  cleaning, the search for a fix found none that late in the shift, and said so.
- **Odd input.** Malformed limits, a byte-order mark, CRLF, a folder, an empty file and piped rules.
  Dish names that are long, wide or hold escape codes. A shift with no dishes, and keys typed while
  the terminal was too small.
