# Rules for What Your Hands Carried. Edit a copy, and load it with --rules FILE.
# The figures are invented for teaching. They aren't measurements.
# If you leave out a source, touch or clean line, that amount is 0.
# A # starts a comment anywhere in a line, even in the name of a dish.

# source KIND SPECKS
# What a sesame dish leaves on its pan, on its plate and on the prep counter.
source pan      20000
source plate    10000
source counter   8000

# touch KIND -> KIND PERCENT
# The share of the first thing's sesame that one contact moves to the second.
touch pan     -> hands    20%
touch hands   -> pan      10%
touch plate   -> hands    15%
touch hands   -> plate    10%
touch tray    -> hands    10%
touch hands   -> tray     10%
touch handle  -> hands    30%
touch hands   -> handle   15%
touch cloth   -> hands    20%
touch hands   -> cloth    20%

touch pan     -> tray     10%
touch tray    -> pan       5%
touch plate   -> tray     10%
touch tray    -> plate     5%

touch counter -> cloth    60%
touch cloth   -> counter  25%
touch handle  -> cloth    60%
touch cloth   -> handle   10%

touch counter -> plate     5%
touch plate   -> counter   0%

# The cook tips the food from the pan onto the plate.
touch pan     -> plate    40%
touch plate   -> pan       0%

# clean KIND with CLEANER PERCENT
# The share that one cleaning removes. Wiping isn't cleaning: it's a touch.
clean hands   with soap    100%
clean hands   with gel       0%
clean tray    with soap    100%
clean counter with soap    100%
clean handle  with soap    100%
clean pan     with washer  100%
clean plate   with washer  100%

# limit NUMBER specks
# A sesame-free dish counts as affected only with more specks than this. Left
# out, it's 0. The limit is for teaching, and isn't a safe dose.
limit 0 specks

shift 10 minutes
orders every 50 seconds

# order sesame|plain|allergy DISH
# Orders come in this sequence, and then it repeats. Only a sesame dish is made
# with sesame. An allergy order is a plain dish for a guest who is allergic.
order sesame   Sesame noodles
order plain    Tomato soup
order allergy  Pea risotto
order plain    Herb omelette
order sesame   Tahini chicken
order allergy  Buttered pasta
order plain    Fish stew
order sesame   Sesame tofu
order allergy  Potato rosti
order plain    Bean chili
