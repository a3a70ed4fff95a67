# Reviews

## 2027-01-08, after "Take yes for an answer"
One small bug, and three things for the owner to decide. No panic, lost story or slow answer.

### What was tried
All of it was on the built program.
- The given transcripts. All match, apart from the old one that the ticket turned.
- 300 random stories played to the end, with `yes`, `no`, `break` and errands. Their 9,738 namings
  by `yes` reached all 20 names, and each agreed with a separate walk of the commands that it
  listed. No `yes` moved the clerk or the clock.
- `yes` twice, after `no`, after a newer offer, and with its name taken.
- A habit begun in the wrong place, one stopped by the footbridge after a night's sleep, an errand
  taken just before noon, a first visit at dusk, and a habit on day 20.
- Names that are or resemble commands, and names with capitals, accents, quotes, emoji or control
  characters.
- CR LF, a byte-order mark, bytes that aren't text, no last newline, and a line of 128 MB (1 s).
- At a terminal: a resize, a stop and resume, an arrow key, 70 s of silence, and Ctrl-D.
- 411 habits in one story, and habits nested nine deep. Each took under a second.

### Bugs
1. **An evening is offered together with the next morning (minor).** The input, a command to a line:

       n e e e n work  s w w w s sleep  n e e e n work  yes  s w w w s sleep  yes
       office  s w w w s  sit   n s sleep
       office  s w w w s  look  n s sleep  'call it stroll'
       office  s w w w s  stroll  office

   - The right answer: the last `office` offers nothing. NOTES.md says that a whole day is offered,
     "and never an evening with the next morning". `stroll` was done at 5:30 pm, after a day's work.
   - What the program did, on day 6 at 5:00 pm:
     `* You have done this before: "stroll", "office". It begins at home. CALL IT something?`
     It can be named, and then runs from one evening into the next day.
   - The next rule in NOTES.md ("began at home and went out before any sleep") allows this, so the
     two rules disagree here.

### For the owner to decide
1. **`yes` is refused for the way round the shut footbridge.** Take up `office` and `home` with
   `yes`, and then walk the detour both ways on days 8 and 9. Both walks are offered, and `yes` gets
   `You already have a habit of that name` for each. So does the walk with Wilf's letter. The ticket
   says that `yes` takes up the run on offer, with no exception, and any player who only says `yes`
   is likely to meet this. Nothing is lost, since `call it` still works. It's the open question in
   NOTES.md.
2. **On day 20, a habit with `sleep` in it ends the story without asking.** `stroll`, as above, is
   refused at its `sleep` on any other morning. At 8:25 am on day 20 it prints the ending, and the
   free day is gone. So does typing `sleep` once too often on the night of day 19. NOTES.md means
   sleep to end that day at any hour, but the story isn't saved.
3. **`give up office` hands over an errand.** `help` describes `break` as "give a habit up". At the
   kiosk with Wilf's letter, `give up office` delivers it and keeps the habit. Likewise
   `take a look` at the pond takes the letter. Each costs 4 minutes. The errands ticket does say
   that words after `take` and `give` are ignored.
