# Creature of Habit

A quiet piece of interactive fiction. You are a clerk who crosses a park twice a day, for twenty
days. Whatever you do twice is offered as a habit, and habits can be made of habits. A habit takes
half the time and gets one sentence, so Mr Lyle is pleased, and the eight small dramas of the park's
regulars go by unseen. Break the habit, and you find what is left of them.

Name a habit with `call it`, or just say `yes`, and the clerk names it after where it ends:
`office`, `home`, `home again`. If you have a habit of that name already, you're asked for another.

Any Unicode white space in a line counts as a plain space. Names are kept, compared and shown in
lower case and in Unicode's composed form, NFC, so it doesn't matter how the accent in `café` was
typed. But `cafe` is a different name, and so is any other lookalike, such as one with a Cyrillic
letter or a zero-width space in it.

On some mornings a regular has an errand for you, to `take` and then `give` before noon. By hand it
makes you late, but it can wear into a habit too. Run one three times, and something comes of it.

A line that begins with `talk`, `speak` or `greet` is addressed to the first regular that it names,
whatever follows, so `talk to Wilf about Mrs Pell` talks to Wilf. A regular goes by the last word of
their name or their role, such as `abbot` or `keeper`. Such a line can't be a habit's name.

Build it with `stet build`, and run `tmp/main`. It reads a line at a time, and `help` lists the
commands. A story is played at one sitting, and isn't saved.

This walks to work and back twice, names the habits, sleepwalks into the eighth day and wakes up:

    printf '%s\n' n e e e n work s w w w s sleep \
      n e e e n work 'call it in' s w w w s sleep 'call it out' \
      in out 'call it a day' 'a day' 'a day' 'a day' 'a day' 'a day' 'break a day' | tmp/main

The rules are in src/game.stet and the modules that it imports. src/dramas/ and src/errands.stet are
all spoilers.

## What's proved
These are rules about what the story keeps track of: the clerk, the clock, habits, offers and the
notebook. They share some gaps, which are only tested:
- reading your line, and printing the answer, including an offer's announcement
- that typing a habit's name, or `break`, calls on the right rule below
- which commands are impossible where, and how long each takes
- that the program never crashes.

Offers
- Every habit, and the run on offer, is something that you did twice, by hand or by habit, without
  the two times overlapping.
- If you repeat at least three commands on at least two lines, that run is found, or else one that
  overlaps it is. So of two that overlap, the later may never be offered. This covers a run that
  goes on past work or sleep only where NOTES.md allows one, as for a whole day.
- A run that's found is never shorter than that. It's found as soon as it ends: when you do
  something else, at work or sleep, or when you've done it twice in a row.
- It's then offered, unless it's a habit already or you said `no` to it. After `no` it goes back on
  offer unannounced, unless another offer awaits your answer.
- If a habit, or the run on offer, goes on past a line that ends in sleep, it's made of whole days:
  it begins at home, has work before its first sleep, and ends in sleep.
- `no` turns down just the run on offer, and that lasts until that very run is named, and no longer.
- No command or habit changes an offer that awaits your answer without announcing the new one.

Habits
- A new habit is exactly the run that was on offer. Whatever you type, it stays the same until you
  break that very habit. That `call it` accepts every name that's free is only tested.
- `yes` takes up the run on offer, even one that you turned down, and ends that `no`. If nothing is
  on offer, or a habit has the name already, it changes nothing. Which name it chooses is only
  tested.
- Following a habit takes all of its steps in order, or else stops at the first impossible one, with
  the reason for that step.
- A step by habit is quicker than by hand, apart from work and sleep, which end at the same hour.
- Naming a habit, `yes`, `no`, asking for a habit that doesn't exist, and `help`, `map` and the like
  take no time, don't move the clerk, notice nothing and don't interrupt a run.
- Breaking a habit takes no time, and doesn't move the clerk.

The park
- A change shows for the rest of its day, and then for as long as its trace lasts. It's waiting
  until you notice it.
- A habit that finishes notices nothing, and leaves every change waiting. A habit that's stopped, or
  a step taken by hand, notices just the waiting changes that show where the clerk then stands.
- Breaking a habit reveals every waiting change that shows along its route, and none from elsewhere
  or from the future.
- Whatever is noticed is added to the notebook, and no change is in it twice.
- A regular's remark is about the latest change in their drama, or else is small talk, and is never
  about a change that's still to come. That `talk` prints that remark, for the right person and
  time, is only tested.
- A line whose first word is `talk`, `speak` or `greet` is addressed to the first regular that it
  names, and no other line is addressed to anyone by name. If that regular's place is elsewhere, it
  changes nothing. Which words name whom is only tested.
- Until the story ends, a clerk who isn't home can always take a step nearer, and one who is home
  after dark can sleep.

Errands
- The clerk only has an errand by taking it at its sender's place, before noon on one of its days,
  and never keeps it overnight. It counts just when it's given at its receiver's place before noon.
- No errand counts twice in a day.
- Apart from being quicker, taking and giving do the same by habit as by hand. All that's said above
  of habits holds for one with an errand in it.
- An errand's outcome shows at its sender's place from the morning after its third delivery, and
  never before. Later deliveries don't change it.
- Every earned outcome is waiting or in the notebook, and nothing else joins the story's changes.

The end
- The story is over just when you have quit, or have slept at home on day 20, by hand or in a habit.
- Any line that brings you into day 20 adds a warning to its answer, unless you went to bed by
  hand. That this tells of the day in its own words is only tested.
- Of a line's words, only `quit` or `exit`, by itself, asks to quit. That the program reads on until
  the story or the input ends is only tested.

## What's checked at run time
That no two of the dramas' changes are the same is checked when the story begins.

## What's only tested
- That the page tells what the rules found, and that a habit's name or `break` is passed to the right
  rule. In random playthroughs, a plain model works out for itself the time, each offer, where a
  habit stops and the words for why, what's noticed, the notebook and the ending. Each reason that
  can stop a habit has an example too.
- That naming a habit shows just the commands that it will do, as `habits` lists them, and nothing
  of the park. The model checks this of `yes` too.
- The name that `yes` chooses, and that it isn't a command. This is tried from every place to every
  place, and the model works it out for itself.
- Which commands are impossible where, what each does, and how many minutes it takes. These are
  compared with the model on every day and at every place, around 9, 12, 5 and 7 o'clock.
- Who has which errand on which days, that an open one can be taken, and when it's mentioned. The
  model checks these too, and that an outcome is told last at its place and counted in the account.
  The errands' twelve passages each have an example.
- That a morning's habit and an evening's are offered as a day, and that breaking a habit tells of
  the shut footbridge.
- That `talk` prints the right regular's remark, for the time when the talk begins. This is tried
  for every regular, all through every day that they can be met.
- That a place's description has its regular just when they are there. This is tried at every place
  on every day that it can be reached, on arriving and by `look`.
- That the rose walk loses its bee and the office its stool just when the story says, and that no
  other scenery changes. This is tried at every place on every day that it can be reached.
- That the last day's warning is given only on coming to that day by habit, and where it stands.
  That a finished habit prints nothing else but its sentence, an offer, and the status line or the
  ending. The model checks these too.
- The three references and who says goodbye, on both sides of each edge.
- That each kind of white space is a space, and that a line means the same whether or not its
  accents are composed.
- Reading commands and names, a habit's single sentence, that one story can see every change and
  every outcome, and that the program never panics.
