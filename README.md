# Creature of Habit

A quiet piece of interactive fiction. You are a clerk who crosses a park twice a day, for twenty
days. Whatever you do twice is offered as a habit, and habits can be made of habits. A habit takes
half the time and gets one sentence, so Mr Lyle is pleased, and the eight small dramas of the park's
regulars go by unseen. Break the habit, and you find what is left of them.

Name a habit with `call it`, or just say `yes`, and the clerk names it after where it ends:
`office`, `home`, `home again`. If you have a habit of that name already, you're asked for another.

On some mornings a regular has an errand for you, to `take` and then `give` before noon. By hand it
makes you late, but it can wear into a habit too. Run one three times, and something comes of it.

Build it with `stet build`, and run `tmp/main`. It reads a line at a time, and `help` lists the
commands. A story is played at one sitting, and isn't saved.

This walks to work and back twice, names the habits, sleepwalks into the eighth day and wakes up:

    printf '%s\n' n e e e n work s w w w s sleep \
      n e e e n work 'call it in' s w w w s sleep 'call it out' \
      in out 'call it a day' 'a day' 'a day' 'a day' 'a day' 'a day' 'break a day' | tmp/main

The rules are in src/game.stet and the modules that it imports. src/dramas/ and src/errands.stet are
all spoilers.

## What's proved
These hold for every call that returns. They are about the story's state, from a line that has been
read as a request, and stop short of the words that are printed.

Offers
- The record of steps has just the commands that were carried out, by hand or by habit, in order.
- Every habit, and the run on offer, is in that record twice, without overlapping. A new offer has
  at least three commands on two lines, and ends with the latest line's steps or just before them.
- Every repeat is found, or else overlaps one that is: a run that takes in its first line is reported
  on the way, or all of it is in the run that's growing. So of two that overlap, the later may never
  be offered. This leaves out repeats that go past work or sleep in a way that NOTES.md rules out.
- A run that's long enough is reported when the clerk turns off it, at work or sleep, or when it has
  been done twice in a row. It goes on offer, and is passed on to be announced, unless it's a habit
  already or `no` turned it down.
- `no` turns down just the run on offer, and that lasts until that very run is named, and no longer.
- No command or habit changes an offer that awaits your answer without announcing the new one.

Habits
- Naming a habit stores exactly the run on offer. Whatever is typed, it stays the same until that
  very habit is broken.
- `yes` stores exactly the run on offer, even one that was turned down, and ends that `no`. If
  nothing is on offer, or a habit has the name already, it changes nothing. Which name it chooses is
  only tested.
- Following a habit takes all of its steps in order, or else just those before the first impossible
  one, and gives that step's obstacle.
- A step by habit is quicker than by hand, apart from work and sleep, which end at the same hour.
- Naming a habit, `yes`, `no`, asking to follow or break a habit that doesn't exist, and `help`,
  `map` and the like leave the clock, the clerk, the waiting changes and the growing run alone.
  Breaking a habit takes no time, and doesn't move the clerk.

The park
- A habit that finishes notices nothing, and leaves every change waiting. A habit that's stopped,
  or a command by hand, notices just what shows where the clerk then stands.
- A change shows for the rest of its day, and then for as long as its trace lasts.
- A drama's remark for a given time is that of its last change to have begun, or else small talk,
  and never that of a change that's still to come.
- Breaking a habit reveals every waiting change that shows along its route, and none from elsewhere
  or from the future.
- Whatever is noticed is added to the notebook, and no change is noticed twice.
- Until the story ends, a clerk who isn't home can always take a step nearer, and one who is home
  after dark can sleep.

Errands
- The clerk only has an errand by taking it at its sender's place, before noon on one of its days,
  and never keeps it overnight. It counts just when it's given at its receiver's place before noon.
- No errand counts twice in a day.
- Taking and giving do the same by habit as by hand, and all that's said above of habits holds for
  one with an errand in it.
- An outcome shows at its sender's place just when its errand was delivered three times before
  today. Later deliveries don't change it.
- Every earned outcome is waiting or in the notebook, and nothing else joins the story's changes.

The end
- The story is over just when you have quit, or the last night has come. The only command that
  brings the last night is sleep at home on day 20.
- Of a line's words, only `quit` or `exit`, by itself, asks to quit. Splitting the line into words,
  and that the program reads on until the story or the input ends, are only tested.

## What's checked at run time
That no two of the dramas' changes are the same is checked when the story begins.

## What's only tested
- That the page tells what the rules found, and that a habit's name or `break` is passed to the right
  rule. In random playthroughs, a plain model works out for itself the time, each offer, where a
  habit stops and the words for why, what's noticed, the notebook and the ending. Each reason that
  can stop a habit has an example too.
- That naming a habit shows just the commands that it will do, as `habits` lists them, and nothing
  of the park. The model checks this of `yes` too.
- The name that `yes` chooses, and that it isn't a command. This is tried from every place to every
  place, and the model works it out for itself.
- Which commands are impossible where, what each does, and how many minutes it takes. These are
  compared with the model on every day and at every place, around 9, 12, 5 and 7 o'clock.
- Who has which errand on which days, that an open one can be taken, and when it's mentioned. The
  model checks these too, and that an outcome is told last at its place and counted in the account.
  The errands' twelve passages each have an example.
- That a morning's habit and an evening's are offered as a day, and that breaking a habit tells of
  the shut footbridge.
- That `talk` prints the right regular's remark, for the time when the talk begins. This is tried
  for every regular, all through every day that they can be met.
- That a place's description has its regular just when they are there. This is tried at every place
  on every day that it can be reached, on arriving and by `look`.
- The three references and who says goodbye, on both sides of each edge.
- Reading commands and names, a habit's single sentence, that one story can see every change and
  every outcome, and that the program never panics.
