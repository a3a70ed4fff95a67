# Notes

## Rules that must always hold
1. A habit does exactly the commands of the run that was on offer when I named it, whatever I name
   or break later.
2. A habit stops at the first step that has become impossible, and tells me why.
3. A habit is quicker than doing the same by hand, and shows me nothing along the way. One that
   finishes prints its one sentence, and besides that only the last day's warning, an offer, and the
   status line or the ending.
4. I'm only offered a habit for something that I really have done twice, and every repeat is found
   or overlaps one that is.
5. A run goes on past a line that ends in work or sleep only if it began at home. Past work, it must
   have gone out before any sleep, and the next line must end in work or sleep. Past sleep, it must
   have had work before its first sleep, and the next line must end in sleep, so that it's made of
   whole days. Only the ends of lines count, so a day is offered once both crossings are habits.
6. Until I answer an offer or am told of another, `call it`, `yes` and `no` refer to that one. My
   `no` keeps a run from being announced only until I name it.
7. When I name a habit, by `call it` or `yes`, I'm shown its name and just the commands that it will
   do. That never moves the clerk or the clock, and shows me nothing of the park.
8. A change that I passed over is still there to notice, for as long as its traces remain.
9. Breaking a habit shows me all that's waiting along its route, and nothing that's off it or
   hasn't happened.
10. A delivery counts only if I took the thing from its sender and gave it to its receiver that same
    morning, and no errand counts twice in a day.
11. An outcome is there to notice from the morning after its errand's third delivery, by hand or by
    habit, and never otherwise.
12. I can always get home.
13. I'm never left on day 20 without being told.
14. Only `quit`, `exit`, the end of my input or the last night ends my story.

## Other rules

### Offers and habits
- A run is the same commands from the same place. The steps that a stopped habit did take count
  toward one. Refused commands, and those that take no time, are no part of one and don't
  interrupt it.
- A run's shorter stretches aren't offered beside it. A broken habit is offered again when it's next
  done.
- One offer stands at a time, even after `no`, until it's named or the next replaces it. `habits`
  shows which.
- A name is any words that aren't already a command or a habit, so it can't be `q` or begin with
  `take` or `give`. In a name, as in any line, `.,;:!?"` count as spaces. `call it` with no name
  asks for one.
- `yes` or `y` must be alone on its line. The name that it gives has no "the", and has `again` after
  it if the run begins where it ends. If that name is taken, the refusal says what it would be.
- Naming a habit prints its paragraph just as `habits` lists it, before any hint about `break`.
- A habit begins only at the place where it was learned. It can be broken anywhere, and that shows
  today's scenes on its route in full.

### The days and the park
- The day begins at 8:25, and work runs from 9 to 5. Lateness only changes the final reference,
  which improves with 8 days of starting work by 9:00, and again with 16.
- The clerk can't sleep before 5, and from 7 can only walk home and sleep.
- The footbridge is shut on days 8 to 10, and some regulars are away on some days. While it's shut,
  breaking any habit that goes there says so, but that isn't kept in the notebook.
- From day 9, sitting in the rose walk finds a bare stem in place of the bee.
- On day 20 there's no work, and sleep at any hour ends the story. The office is described as locked
  and empty, and the clerk sits on its step.
- A habit's warning of day 20 comes after all else but an offer or the status line, and never enters
  the notebook. It isn't given if the story is over.
- A `look` that finds nothing new repeats the latest change of the drama there, if it still shows.
- A regular says goodbye to a clerk who noticed most of their drama, including its last change.
- `q` only says how to leave, and takes no time.
- Input that isn't from a terminal is echoed as it was typed, so that the output reads as a
  transcript.

### Errands
- There are four: Wilf's letter for Mrs Pell on days 3 to 7, Edie's handkerchief for Miss Quill on 8
  to 12, Mr Sokol's chess move for Nurse Okafor on 11 to 15, and Mr Abbot's handbill for Mr Finch on
  13 to 16. On each of its days, one is open at its sender's place until it's taken, or until noon.
- An open errand is mentioned when the clerk walks there by hand, looks there, has a habit stopped
  short there, or breaks a habit that goes there. Mentions go by the time after the command, and
  never enter the notebook. They come in the order above, after all else but an offer or the status
  line.
- `take` and `give` take 4 minutes each, or 2 by habit, and must begin before 12:00. Any words after
  them are ignored.
- After dusk's refusal, the first reason that applies is given. For `take`: no errand is open here;
  the clerk has one already. For `give`: the clerk has none; it's noon or later; it's for elsewhere.
- The clerk carries one errand at a time, besides any bun, and `pockets` lists it. At sleep, one
  that's undelivered silently goes back to its sender.
- An outcome lasts to the end, in the same words. It's told after any other change that's noticed
  there with it, and `break` lists its place in the usual order. It's no part of a drama, so it has
  no bearing on remarks, goodbyes, or what a second `look` repeats.
- The account counts every delivery, even if there are none. An earned outcome counts as noticed or
  still there, and an unearned one counts nowhere.
