# Notes

## Open questions
- **What is it to "break" a habit?** Taken to mean giving it up, by `break NAME`, which reveals what
  has changed at every place on its route. A habit that is stopped short, or a step typed by hand,
  reveals just the place where the clerk then stands, and the habit is kept.
- **Does "everything that changed" include what has left no trace?** Taken to mean no.
- **What becomes of a larger habit when one inside it is broken?** It keeps all of its commands,
  since a habit always expands to what it was learned from.
- **Should a story be saved?** The spec doesn't ask for it, so it's played at one sitting.

## Rules that must always hold
1. A habit does exactly the commands that I learned it from, whatever I name or break later.
2. A habit stops at the first step that has become impossible, and tells me why.
3. I'm only offered a habit for something that I really have done twice.
4. A habit is quicker than doing the same by hand, and shows me nothing along the way.
5. A change that I passed over is still there to notice, for as long as its traces remain.
6. Breaking a habit shows me all that's waiting along its route, and nothing that hasn't happened.
7. I can always get home.
