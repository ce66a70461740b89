# Notes

## Open questions
- How much sesame does a real contact pass on? SPEC.md gives no figures, so the built-in ones are
  invented to make the lesson visible. An instructor should review them.
- When is a plate "clean"? Here, only when it has no sesame at all. There's no safe amount. So with
  a washer of 99%, even careful work leaves most plates affected, and nothing that's suggested can
  help. Should the instructor be able to set a limit?
- Should a fix's replay include the time that it takes? Here it doesn't, so the replay is about the
  same plate. If you work the shift again with the same keys and the fix, the delay can put that
  order on another plate, or after another wipe, and it can still get sesame. The alternative is to
  replay the keys and follow the order, which would show fewer fixes and a different shift.
- Should gel, or running dishes through the washer again, ever be suggested? Here neither is, even
  if the rules make gel work, and dishes that look clean can't be washed again.
- Are there contacts that the kitchen should have and doesn't? Stacked dishes don't touch each
  other, the cook's hands carry nothing, and cooking never picks up what's on the prep counter. A
  sesame dish doesn't dirty the pass, since its plate crosses that before it's filled.
- Should a dish's name be able to hold a `#`? Here it starts a comment, so `Combo #2` is `Combo`.

## Rules that must always hold
1. Every trace has an unbroken, time-ordered list of contacts back to its source.
2. Cleaning removes only what the loaded rules say it removes.
3. A suggested fix is shown only after replaying the shift with it keeps that plate clean.
4. Touching only moves sesame. It never makes any, and never gets rid of any.
5. I can't see the sesame until my shift is over.
6. With the built-in rules, careful work keeps every plate clean and keeps up with the orders.

## Other rules that a user would notice
- The clock moves only when you act. A step takes 1 second, a wipe 3, and a wash or a scrub 20.
  A chore's contacts and cleaning all count as it begins.
- Nothing is random. Each shift starts the same, with sesame left on pan 2 and plate 3.
- Sesame comes in whole specks, and each share rounds down. So a cleaning of under 100% never
  removes the last speck, and a touch at 10% passes on nothing from 9 specks.
- Wiping is a contact, and removes nothing. Changing the cloth isn't a cleaning either: the old one
  leaves the kitchen with its sesame, whatever the rules say.
- You can't wash, wipe or change your cloth while you carry dishes. The sink washes an empty tray
  along with your hands.
- A dish that's made with sesame never counts as affected.
- A plate has a route for each contact that brought it sesame since it was last clean, apart from
  old ones of which less than half a speck is left. Further back, where several contacts fed one
  thing, the route follows the one with the most sesame left.
- A fix is replayed with every other contact as it was, so the time that it takes is left out. It's
  promised to help that plate only.
- Fetching a cloth is replayed with the storeroom door pulled on the way in and on the way out, and
  after any washing that's suggested for the same moment. No other fix takes you through a door.
- A fix is placed by its time and by your next chore, or for a counter, by the cook's next dish if
  that comes first. Then it's only suggested from where you could have walked there in time.
- The search for fixes is bounded. It may miss one, or a shorter one, and says if it found none.
  That's likelier with weak soap or a long shift, since a suggestion has at most 10 changes.
- A rules file is refused, with its line, for a repeated rule or one that could never apply here.
  A shift lasts 1 to 480 minutes, orders are 1 to 3,600 seconds apart, and a source leaves at most
  a billion specks.
- The instructor can't change the floor plan or how long a chore takes. Nothing is saved.
