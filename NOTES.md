# Notes

## Open questions
None.

## Rules that must always hold
1. Every trace has an unbroken, time-ordered list of contacts back to its source.
2. Cleaning removes only what the loaded rules say it removes.
3. Touching only moves sesame. It never makes any, and never gets rid of any.
4. The instructor's limit never changes where the sesame goes, or how many specks a dish has.
5. I can't see the sesame until my shift is over. Misses and reminders depend only on what I could
   see, never on where the sesame was.
6. A suggested fix is shown only after replaying the shift with it leaves that plate with no specks
   at all.
7. Whatever a screen says that habits would have done comes from replaying my shift with exactly those
   habits.
8. In a replay of the whole shift, neither a suggested fix nor the recommended habits ever put sesame
   in a dish that was clean, even within the limit, or take a dish over the limit that wasn't over it.
9. A habit that I just practiced is dropped from my next practice only if I untick it.
10. With the built-in rules, careful work keeps every plate clean and keeps up with the orders. Doing
    just what the "Next:" line says in a practice of habits 1 and 3, or of all four, serves at least 10
    dishes with none affected. Whichever habits I practice first, following that line and then the
    starting ticks gives a shift with none affected by my second practice.

## Other rules that a user would notice
### The shift
- The clock moves only when you act. A step takes 1 second, a wipe 3, and a wash or a scrub 20.
  A chore's contacts and cleaning all count as it begins.
- Nothing is random. Each shift starts the same, with sesame left on pan 2 and plate 3.
- Sesame comes in whole specks, and each share rounds down. So a cleaning of under 100% never
  removes the last speck, and a touch at 10% passes on nothing from 9 specks.
- Changing the cloth isn't a cleaning: the old one leaves the kitchen with its sesame, whatever the
  rules say.
- You can't wipe while you carry dishes. The sink washes an empty tray along with your hands.
- Stacked dishes don't touch each other, the cook's hands carry nothing, and cooking never picks up
  what's on the prep counter. A sesame dish doesn't dirty the pass.
- Dishes that look clean can't be washed again.

### The list of dishes
- It opens on the first affected dish, or else on the first dish. Any sesame-free dish that has specks
  can be rewound, even within the limit.
- Its line on habits says how many affected dishes the recommended ones would have kept clean, or within
  a limit above 0. If dishes were affected and nothing is recommended, it's "Further habits wouldn't
  have helped." If none was affected, it names the habits that you practiced, or after an ordinary shift
  says "No further habit was needed."
- The screens speak of a limit only if it's above 0. The headline then names it if any sesame-free dish
  has specks.
- After a practice, the affected and served counts are beside those of the shift whose review started
  it, which may be a practice too.

### Routes and fixes
- A plate has a route for each contact that brought it sesame since it was last clean, apart from
  old ones of which less than half a speck is left. Further back, where several contacts fed one
  thing, the route follows the one with the most sesame left.
- Gel and rewashing are never suggested.
- Fetching a cloth is replayed with the storeroom door pulled on the way in and on the way out, and
  after any washing that's suggested for the same moment. No other fix takes you through a door.
- A fix is placed by its time and by your next chore, or for a counter, by the cook's next dish if
  that comes first. Then it's only suggested from where you could have walked there in time.
- The search for fixes is bounded, so it may miss one, or a shorter one. That's likelier with weak soap
  or a long shift, since a suggestion has at most 10 changes. When a harmful suggestion is left out, no
  other is sought in its place.
- With no fix, the rewind says so, marks nothing on the route and has nothing to watch. If the
  recommended habits would have brought an affected dish within a limit above 0, it says that too.
- A fix or the recommended habits may add specks to a dish that was affected anyway, or to one that had
  some and stays within the limit. For a fix, that isn't marked. The habits screen marks any dish that
  gets worse, in the alarm color.

### Habits and practice
- For the habits, a dish is clean if it looks clean. Taking or returning a tray, or wiping with even a
  fresh cloth, leaves your hands unwashed. Holding a tray, scrubbing, changing the cloth and using
  gel leave them as they were. A sink wash counts however weak the soap is.
- Misses are judged as the replay goes, so an added wash can prevent later ones. The habits screen
  counts each habit's misses with that habit alone.
- Between sets of habits that tie, the lowest numbers are compared in order, so 1 and 4 beat 2 and 3.
- No habit is recommended just to remove specks that are within the limit. But rule 8 comes first, even
  where it costs one more habit, or leaves a dish over the limit.
- The starting ticks come back each time that the habits screen is opened. A habit is marked
  "recommended", "practiced" or both, and counts as practiced whether or not you kept to it. Watching or
  practicing habits needs a tick.
- In practice, the "Next:" line has you keep one tray all shift. It cleans a counter before the cook
  has to stop if that's handy, and never sends you to the SINK or the LINEN but for a ticked habit.
- Habit 2 has no job in practice. It's only named, with the other ticked habits, above that line.

### The rules file
- It's refused, with its line, for a repeated rule or one that could never apply here. A shift lasts 1
  to 480 minutes, orders are 1 to 3,600 seconds apart, and a source leaves at most a billion specks.
  A `#` starts a comment even in a dish's name.
- The instructor can't change the floor plan or how long a chore takes. Nothing is saved.
