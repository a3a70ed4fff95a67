# Reviews

## 2027-01-08, after "Take yes for an answer"
One small bug, and three things for the owner to decide. No panic, lost story or slow answer.

### What was tried
All of it was on the built program.
- The given transcripts. All match, apart from the old one that the ticket turned.
- 300 random stories played to the end, with `yes`, `no`, `break` and errands. Their 9,738 namings
  by `yes` reached all 20 names, and each agreed with a separate walk of the commands that it
  listed. No `yes` moved the clerk or the clock.
- `yes` twice, after `no`, after a newer offer, and with its name taken.
- A habit begun in the wrong place, one stopped by the footbridge after a night's sleep, an errand
  taken just before noon, a first visit at dusk, and a habit on day 20.
- Names that are or resemble commands, and names with capitals, accents, quotes, emoji or control
  characters.
- CR LF, a byte-order mark, bytes that aren't text, no last newline, and a line of 128 MB (1 s).
- At a terminal: a resize, a stop and resume, an arrow key, 70 s of silence, and Ctrl-D.
- 411 habits in one story, and habits nested nine deep. Each took under a second.

### Bugs
1. **An evening is offered together with the next morning (minor).** The input, a command to a line:

       n e e e n work  s w w w s sleep  n e e e n work  yes  s w w w s sleep  yes
       office  s w w w s  sit   n s sleep
       office  s w w w s  look  n s sleep  'call it stroll'
       office  s w w w s  stroll  office

   - The right answer: the last `office` offers nothing. NOTES.md says that a whole day is offered,
     "and never an evening with the next morning". `stroll` was done at 5:30 pm, after a day's work.
   - What the program did, on day 6 at 5:00 pm:
     `* You have done this before: "stroll", "office". It begins at home. CALL IT something?`
     It can be named, and then runs from one evening into the next day.
   - The next rule in NOTES.md ("began at home and went out before any sleep") allows this, so the
     two rules disagree here.

### For the owner to decide
1. **`yes` is refused for the way round the shut footbridge.** Take up `office` and `home` with
   `yes`, and then walk the detour both ways on days 8 and 9. Both walks are offered, and `yes` gets
   `You already have a habit of that name` for each. So does the walk with Wilf's letter. The ticket
   says that `yes` takes up the run on offer, with no exception, and any player who only says `yes`
   is likely to meet this. Nothing is lost, since `call it` still works. It's the open question in
   NOTES.md.
2. **On day 20, a habit with `sleep` in it ends the story without asking.** `stroll`, as above, is
   refused at its `sleep` on any other morning. At 8:25 am on day 20 it prints the ending, and the
   free day is gone. So does typing `sleep` once too often on the night of day 19. NOTES.md means
   sleep to end that day at any hour, but the story isn't saved.
3. **`give up office` hands over an errand.** `help` describes `break` as "give a habit up". At the
   kiosk with Wilf's letter, `give up office` delivers it and keeps the habit. Likewise
   `take a look` at the pond takes the letter. Each costs 4 minutes. The errands ticket does say
   that words after `take` and `give` are ignored.

## 2027-01-08, a second look at the same program
Four small bugs, of which the first widens the one above, and two things for the owner to decide.
No panic, lost story, wrong count or slow answer.

### What was tried
All of it was on the built program, where the review above didn't look.
- 500 random stories played to the end, beside a separate model of the park. They followed 11,216
  habits, of which 6,368 were stopped, broke 1,718, and earned 224 outcomes. The two agreed on the
  clock, where a habit stops, every scene, trace, remark and errand that's told, the notebook, the
  goodbyes, the reference and the account.
- All 40 changes, read against the regulars' days away and the places' own descriptions.
- Breaking a habit inside a larger one and reusing its name; break, `no`, and then `yes`; an errand's
  habit after its last day; a habit that buys a second bun; a stopped habit finished by hand; two
  kinds of day by turns; and a story with no work in it.
- Whole sentences as commands, Unicode spaces and Greek capitals in names, and a name of 200,000
  words (0.1 s).
- The program piped into itself, a closed input, a folder as input, a full disk and a stray argument.
- At a terminal: piped output, pasted lines, erasing, and Ctrl-D in the middle of a line.

### Bugs
Each input is a command to a line.

1. **A whole day is offered with the next morning, and a real day is then never offered (minor).**
   This breaks the same rule as the bug above, but needs no evening stroll. Just `home again` and
   then `office` is enough for the wrong offer. Here the clerk comes home the long way on some days:

       n e e e n work  s w w w s sleep  n e e e n work  yes  s w w w s sleep  yes
       office home yes
       office  s s w w n w s sleep  office  s s w w n w s sleep  'call it long'
       'home again'  office long
       n e s e e n n work  long        (three times, while the footbridge is shut)
       'home again'  office long       (four times)

   - The right answer: `"office", "long"` is offered as a day, since both crossings are habits.
     NOTES.md says "never an evening with the next morning", though its next rule allows this too.
   - What the program did: on days 7, 12, 14, 16 and 18 it offered `"home again", "office"`, which
     is a day and a half. It never offered `"office", "long"`, which was typed five times. So
     README.md's gap, that the later of two overlapping runs may never be offered, can cost a day.
2. **`talk to` can pick the wrong person (minor).**

       n e  'talk to Wilf about Mrs Pell'  'talk to Mrs Pell about Wilf'

   - The right answer: the first talks to Wilf, who is there, and the second says where Mrs Pell is.
     Or else neither is understood. A test has the rule that "talking to someone who is elsewhere
     doesn't talk to whoever is here".
   - What the program did: the first got `Mrs Pell is usually at the kiosk.` The second talked to
     Wilf, and took 4 minutes.
3. **A name with a no-break space can't be typed as it's shown (minor).** Below, `_` stands for
   U+00A0, which Option-Space types on a Mac, and which pasted text can have.

       n e e e n work  s w w w s sleep  n e e e n work  'call it the_usual'
       s w w w s sleep  'the usual'  'break the usual'  'call it the usual'  habits

   - The right answer: `the usual` follows the habit, since the reply reads as
     `you need only say "the usual"`. Or else the name is refused.
   - What the program did: `That isn't something you know how to do`, and then
     `You have no habit called "the usual".` At the end, `habits` lists two whose names look the
     same. Likewise a habit named `café` with a combining accent isn't found by the usual `é`.
4. **Two places' descriptions contradict the story (cosmetic).** To pass a day at home, `sit` 26
   times and `sleep`. The right answer in each case is words that agree with what was just told.
   - Pass 8 days, and then `n e s e e sit`. The rose walk says `The gale has not left one rose.`
     The next answer is `One late bee is going through the flowers`.
   - Pass 19 days, and then `n e e e n work look sit`. `work` says that the firm has moved and the
     door is locked. `look` then says `Your stool is the third from the stove`, and `sit` hears the
     office clock.

### For the owner to decide
1. **A clerk who goes to bed by habit on day 19 isn't told that day 20 is free.** Only `sleep` by
   hand prints `The day is yours, until you SLEEP`. After `home`, neither its sentence nor `look`
   says so. `office` then stops at the locked door, and `home`, the natural next line, ends the
   unsaved story from 8:42 am. A habit is meant to hide things, but this makes the second decision
   above the likely end for a player who lives by habit.
2. **A clerk who never once goes to work gets "Has generally arrived."** Pass all 20 days at home.
   It's the lowest of the three references in NOTES.md, and may be the joke that's wanted.
