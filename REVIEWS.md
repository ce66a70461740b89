# Reviews

## 2027-01-09, at 497ca17 (the instructor's limit)
No bug was found. One question is for the owner.

### For the owner to decide
**A speck that's within the limit can still change which habits are recommended.** This is the open
question in NOTES.md. The limit's ticket says that the choice of habits goes by the limit, and that "no
habit is recommended just to remove specks that are within the limit", which README.md repeats. An
earlier ticket says that recommended habits never put sesame in a clean dish. In these two shifts the
rules disagree, and the program keeps the earlier one.

Take the built-in rules, with `limit 10 specks` and `orders every 90 seconds`. Press Enter, type the
keys as one line (`_` is Space), and press `f` and `y`.

1. *A habit is recommended just for one speck.*

       wxaaa_ddssdsdssddsss_dwdwwwwwwddaaaaasaaaaaa_wwdddddddccsaaasa_dssssss_wwwwwwwwcsssssssszz_
       aaa_wwwwwwdddwdddddddwd_asaawcaaaaaaaa_

   The list says "With habits 1, 2 and 3, you'd have kept 1 of 1 dish within the limit." Press `h` and
   `2`: habits 1 and 3 are enough, with the soup at "~ 1 speck" and the risotto at "~ 10 specks". By
   the limit alone, habit 2 wouldn't be recommended.
2. *A dish is left over the limit, to keep one speck out of another.*

       waaa_sdddsdsssddsss_wdwwwwdwwdasaaaaaaaaa_dddwwxcddddcaasssa_sssss_wwwa__ssszzzz_aa_
       wddddwwwwwddwddddwd_asaawaaaaaaaa_dssdddddddsssssddsd_awaaawaawawwwwdddddasssssss_aaaa_
       wwwwwwdwdwxaassssssss_wdwwddwdwwwdaassssasssaaaaaa_wwdwddwwdwwddw_ddsddwd_asaaaa

   The list says "With habit 2, you'd have kept 1 of 2 dishes within the limit.", and the omelette
   would still have 20 specks. Press `h` and `123`: habits 1 and 3 leave no dish affected, with 1, 7
   and 5 specks. By the limit alone, they'd be recommended.

It's rare. In a model of the program, it arose in none of 93,000 varied shifts with the built-in
figures, at seven limits from 10 to 500. It did in shifts that were steered to soil the storeroom door
early, even at the built-in pace of orders.

### What was tried
Everything was typed into the built program on a terminal, unless it's said to be in the model, which
was a throwaway rewrite of the kitchen and the habits in Python.
- **Specks and advice.** 472 generated shifts, over half with altered rules, and with the limit at 0, at
  1, or at or just under a dish's specks. The list's marks and line on habits, the misses, the
  recommendation and the specks for a random set of ticks all matched the model. Then 150 random keys
  in each review caused no panic.
- **Fixes.** With the built-in rules, each of 8,248 affected plates had a fix. All 12,020 suggestions
  were read off the screen and replayed in the model, and each left its plate clean.
- **Practice.** In the model, each set of habits was followed by 240 random shortest walks, and the
  second practice was always clean. All four habits serve 11 or 12 dishes by the walk, where README.md
  says 11. The limit's cases 1, 2, 4 and 5 gave the ticket's lines in the program.
- **The longest shift.** Eight hours under six sets of rules, with up to 17 billion specks in a dish,
  took under 40 MB. The slowest rewind opened in 5 seconds, with no cleaning rules at all. With weak
  cleaning, the search for a fix found none that late in the shift, and said so.
- **Odd input.** Malformed limits, a byte-order mark, CRLF, a folder, an empty file and piped rules.
  Dish names that are long, wide or hold escape codes. A shift with no dishes, and keys typed while
  the terminal was too small.
