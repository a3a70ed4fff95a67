# Notes

## Open questions
None.

## Rules that must always hold
1. A habit does exactly the commands that I learned it from, whatever I name or break later.
2. A habit stops at the first step that has become impossible, and tells me why.
3. I'm only offered a habit for something that I really have done twice, and every repeat is found
   or overlaps one that is. Until I answer an offer or am told of another, `call it`, `yes` and `no`
   refer to that one.
4. A habit is quicker than doing the same by hand, and shows me nothing along the way.
5. A change that I passed over is still there to notice, for as long as its traces remain.
6. Breaking a habit shows me all that's waiting along its route, and nothing that's off it or
   hasn't happened.
7. I can always get home.
8. Only `quit`, `exit`, the end of my input or the last night ends my story.
9. A run is kept from being announced by my `no` only if I haven't named it since.
10. When I name a habit, I'm shown just the commands that it will do.
11. A delivery counts only if I took the thing from its sender and gave it to its receiver that same
    morning, and no errand counts twice in a day.
12. An outcome is there to notice from the morning after its errand's third delivery, by hand or by
    habit, and never otherwise.
13. A habit with an errand in it still does exactly its commands and shows me nothing on the way, or
    stops and says why.
14. A habit that I take up with `yes` is just the run that was on offer, and I'm shown its name and
    its commands.
15. Saying `yes` never moves the clerk or the clock, and shows me nothing of the park.
16. A run that goes on past a line ending in sleep is made of whole days.
17. I'm never left on day 20 without being told.
18. A habit that finishes prints its one sentence, and besides that only the last day's warning, an
    offer, and the status line or the ending.

## Other rules
- A run is the same commands from the same place: at least three commands, on at least two lines.
- Refused commands, and those that take no time, are no part of a run and don't interrupt one.
- The steps that a stopped habit did take count toward a run.
- A repeated run is offered when it ends: at work or sleep, when it has been done twice in a row, or
  when the clerk does something else. Its shorter stretches, and runs that overlap it, aren't
  offered beside it.
- A whole day is offered only once both crossings are habits.
- A run only goes on past a line that ends in work if it began at home and went out before any
  sleep, and the next line ends in work or sleep too.
- A run only goes on past a line that ends in sleep if it began at home and had work before its
  first sleep, and the next line ends in sleep too.
- Work or sleep in the middle of a habit doesn't end a run.
- One offer stands at a time, until it's named or the next replaces it. `habits` shows which.
- After `no`, a run isn't announced, but can still be named while it stands. When it's next done it
  goes back on offer silently, unless another offer awaits an answer.
- `no` lasts until that run is named. Naming another run, or a naming that's refused, leaves it.
- A run that's already a habit isn't offered. A broken habit is like any other run, and is offered
  again when it's next done.
- A name is any words that aren't already a command or a habit, so it can't begin with `take` or
  `give`. In a name, as in any line, `.,;:!?"` count as spaces.
- `yes` or `y`, alone on its line, names the run on offer after the place where that run ends,
  without "the", and with `again` after it if it began there too. It's a naming like any other.
- If a habit has that name already, `yes` is refused, says what the name would be, and changes
  nothing. `call it` with no name asks for one.
- Naming a habit prints its paragraph just as `habits` lists it, before any hint about `break`.
- A habit begins only at the place where it was learned. It can be broken anywhere, in no time.
- To break a habit is to give it up. That shows today's scenes on its route in full, from anywhere,
  and never what has left no trace.
- A larger habit keeps its commands when one inside it is broken.
- A habit that's stopped short is kept. Like a step typed by hand, it reveals just the place where
  the clerk then stands.
- The day begins at 8:25, and work runs from 9 to 5. Lateness only changes the final reference,
  which improves with 8 days of starting work by 9:00, and again with 16. A clerk who never goes
  to work gets the lowest, "Has generally arrived."
- The clerk can't sleep before 5, and from 7 can only walk home and sleep.
- The footbridge is shut on days 8 to 10, and some regulars are away on some days. While it's shut,
  breaking any habit that goes there says so, but that isn't kept in the notebook.
- From day 9, sitting in the rose walk finds a bare stem in place of the bee. On day 20 the office
  is described as locked and empty, and the clerk sits on its step.
- On day 20 there's no work, and sleep at any hour ends the story, without asking first.
- A habit that takes the clerk from an earlier day into day 20 warns of that, whether it finishes or
  is stopped, unless the story is over. The warning comes after all else but an offer or the status
  line, and never enters the notebook. Sleeping by hand tells of the day in its own words.
- A change is noticed once, and kept in the notebook. A `look` that finds nothing new repeats the
  latest change of the drama there, if it still shows.
- A regular says goodbye to a clerk who noticed most of their drama, including its last change.
- `quit` and `exit` end the story at once. `q` only says how to leave, takes no time, and can't be a
  habit's name.
- Input that isn't from a terminal is echoed, so that the output reads as a transcript. The echo
  isn't composed, and its spaces aren't made plain.

### Errands
- There are four: Wilf's letter for Mrs Pell on days 3 to 7, Edie's handkerchief for Miss Quill on 8
  to 12, Mr Sokol's chess move for Nurse Okafor on 11 to 15, and Mr Abbot's handbill for Mr Finch on
  13 to 16. On each of its days, one is open at its sender's place until it's taken, or until noon.
- An open errand is mentioned when the clerk walks there by hand, looks there, has a habit stopped
  short there, or breaks a habit that goes there. A habit that runs to its end mentions none.
- Mentions go by the time after the command, and never enter the notebook. They come in the order
  above, after all else but an offer or the status line.
- `take` and `give` take 4 minutes each, or 2 by habit, and must begin before 12:00. Any words after
  them are ignored. They join runs like any other step, and by habit their words aren't printed.
- After dusk's refusal, the first reason that applies is given. For `take`: no errand is open here;
  the clerk has one already. For `give`: the clerk has none; it's noon or later; it's for elsewhere.
- The clerk carries one errand at a time, besides any bun, and `pockets` lists it. At sleep, one
  that's undelivered silently goes back to its sender, and counts for nothing.
- An errand's third delivery earns its outcome, a change at the sender's place that lasts from the
  next morning to the end, in the same words. Later deliveries earn nothing more.
- An outcome is told after any other change that's noticed there with it, and `break` lists its
  place in the usual order. It doesn't alter remarks, goodbyes, or what a second `look` repeats.
- The account counts every delivery, even if there are none. An earned outcome counts as noticed or
  still there, and an unearned one counts nowhere.
