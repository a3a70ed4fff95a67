# Creature of Habit

A quiet piece of interactive fiction. You are a clerk who crosses a park twice a day, for twenty
days. Whatever you do twice is offered as a habit, and habits can be made of habits. A habit takes
half the time and gets one sentence, so Mr Lyle is pleased, and the eight small dramas of the park's
regulars go by unseen. Break the habit, and you find what is left of them.

Build it with `stet build`, and run `tmp/main`. It reads a line at a time, and `help` lists the
commands. A story is played at one sitting, and isn't saved.

This walks to work and back twice, names the habits, sleepwalks into the eighth day and wakes up:

    printf '%s\n' n e e e n work s w w w s sleep \
      n e e e n work 'call it in' s w w w s sleep 'call it out' \
      in out 'call it a day' 'a day' 'a day' 'a day' 'a day' 'a day' 'break a day' | tmp/main

The rules are in src/game.stet and the modules that it imports. src/dramas/ is all spoilers.

## What's proved
These hold for every call that returns. That the program never panics is only tested.
- Naming a habit stores exactly the run on offer. No command, and no following, naming or breaking
  of another habit, changes it.
- Following a habit takes all of its steps in order, or else just those before the first impossible
  one, and gives that step's obstacle.
- A run that's reported as repeated is in the record of steps twice, without overlapping.
- A step by habit is quicker than by hand, apart from work and sleep, which end at the same hour.
- A habit that finishes notices nothing, and leaves every change waiting. A habit that's stopped,
  or a command by hand, notices just what shows where the clerk then stands.
- A change shows for the rest of its day, and then for as long as its trace lasts.
- Breaking a habit reveals every waiting change that shows along its route, and none from the future.
- Until the story ends, a clerk who isn't home can always take a step nearer, and one who is home
  after dark can sleep.

## What's only tested
- That the steps recorded are the ones typed, that the run on offer is the one reported, and that
  the page tells what the rules found. Random playthroughs check these against a plain model.
- Which repeats are found and when, and which commands are impossible where.
- Reading commands, a habit's single sentence, the ending, and that one story can see every change.
