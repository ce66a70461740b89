# Notes

## Open questions
- How much sesame does a real contact pass on? SPEC.md gives no figures, so the built-in ones are
  invented to make the lesson visible. An instructor should review them.
- When is a plate "clean"? Here, only when it has no sesame at all. There's no safe amount.

## Rules that must always hold
1. Every trace has an unbroken, time-ordered list of contacts back to its source.
2. Cleaning removes only what the loaded rules say it removes.
3. A suggested fix is shown only after replaying the shift with it keeps that plate clean.
4. Touching only moves sesame. It never makes any, and never gets rid of any.
5. I can't see the sesame until my shift is over.
6. With the built-in rules, careful work keeps every plate clean and keeps up with the orders.
