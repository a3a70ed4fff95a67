# Creature of Habit

This is a quiet piece of interactive fiction, which you play by typing in a terminal. You are a
clerk who crosses a park twice a day, for twenty days. Whatever you do twice is offered as a habit,
and habits can be made of habits. A habit takes half the time and gets one sentence, so your
employer is pleased, and the eight small dramas of the park's regulars go by unseen. Break the
habit, and you find what is left of them.

## How to play
Build the program and start it:

    stet build
    tmp/main

Type one command on each line. `help` lists the commands, `map` shows the park, and `quit` leaves.
A story is played at one sitting, and isn't saved.

- Walk with `north`, `south`, `east` and `west`, or just `n`, `s`, `e` and `w`. You are expected to
  `work` at the office at nine, and you end the day with `sleep` at home.
- On the way you can `look`, `sit` or `talk`. Your `notebook` keeps all that you have noticed.
- When a habit is offered, name it with `call it` and a name, or turn it down with `no`. Or just say
  `yes`, and the clerk names it after where it ends, such as `office`, `home` or `home again`.
- Type a habit's name to follow it. If a step has become impossible, it stops there and says why.
- Type `break` and a habit's name to give it up, and to see what it was hiding.
- On some mornings a regular has an errand for you, to `take` and then `give` before noon. By hand
  it makes you late, but it can wear into a habit too. Run one three times, and something comes of
  it.

## An example
This walks to work and back on two days, and says `yes` to both habits. It then joins them into a
day, lives by that for a while, and breaks it.

    printf '%s\n' n e e e n work s w w w s sleep \
      n e e e n work yes s w w w s sleep yes \
      office home 'call it a day' 'a day' 'a day' 'break a day' | tmp/main

The third day goes by in two sentences:

    > office

    You go through "office", thinking about carbon paper, and find yourself at
    the office with the day's work done.

    [Day 3, 5:00 pm, at the office]
    > home

    You go through "home", carrying a seven, and find yourself at home the next
    morning.

    * You have done this before: "office", "home". It begins at home. CALL IT
    something?

    [Day 4, 8:25 am, at home]

On the sixth morning, the clerk starts to find out what those sentences left out:

    > break a day

    You give up "a day". For once you go over its ground in your mind, a yard at
    a time.

    AT THE LODGE

    There is a saucer behind the water butt, licked clean. It has a gold rim. It
    is from somebody's best set.

## Talk and names
`talk`, `speak`, `greet`, `t` or `hello`, alone on its line, talks to whoever is there. A longer
line that begins with `talk`, `speak` or `greet` is addressed to the first regular that it names,
whatever follows, so `talk to Wilf about Mrs Pell` talks to Wilf. A regular goes by the last word of
their name or their role, such as `abbot` or `keeper`. A line that names a regular in this way can't
be a habit's name.

No two habits have the same name. If the name that you or the clerk chose is taken, the offer
stands, and you can call it something else.

Any Unicode white space in a line counts as a plain space. Names are kept, compared and shown in
lower case and in Unicode's composed form, NFC, so it doesn't matter how the accent in `café` was
typed. But `cafe` is a different name, and so is any other lookalike, such as one with a Cyrillic
letter or a zero-width space in it.

## The code
src/session.stet answers each line, by the rules in src/game.stet and the modules that it imports.
src/dramas/ and src/errands.stet are all spoilers. NOTES.md has the rules that must always hold, and
the smaller ones that aren't given here.

Each .tests file in src/ is named after its subject, such as offers.tests or breaking.tests, and the
helpers that they share are in playing.tests and visitors.tests. `stet prove` checks the proofs, and
`stet test --scripts` runs the tests.

## What's proved
The proofs are about what the story keeps track of: the clerk, the clock, habits, offers and the
notebook. They don't cover how your line is read, or how the answer is printed, even where it
announces an offer. Nor do they show that a habit's name or `break` calls on the right rule below,
which commands are impossible where, how long each takes, or that the program never crashes. All of
those are only tested.

### Offers
- Every habit, and the run on offer, is something that you did twice, by hand or by habit, without
  the two times overlapping.
- If you repeat at least three commands on at least two lines, that run is found, or else one that
  overlaps it is. So of two that overlap, the later may never be offered. This covers a run that
  goes on past work or sleep only where NOTES.md allows one, as for a whole day.
- A run that's found is never shorter than that. It's found as soon as it ends: when you do
  something else, at work or sleep, or when you've done it twice in a row.
- It's then offered, unless it's a habit already or you said `no` to it. After `no` it goes back on
  offer unannounced, unless another offer awaits your answer.
- If a habit, or the run on offer, goes on past a line that ends in sleep, it's made of whole days:
  it begins at home, has work before its first sleep, and ends in sleep.
- `no` turns down just the run on offer, and that lasts until that very run is named, and no longer.
- No command or habit changes an offer that awaits your answer without announcing the new one.

### Habits
- A new habit is exactly the run that was on offer. Whatever you type, it stays the same until you
  break that very habit. That `call it` accepts every name that's free is only tested.
- `yes` takes up the run on offer, even one that you turned down, and ends that `no`. If nothing is
  on offer, or a habit has the name already, it changes nothing. Which name it chooses is only
  tested.
- Following a habit takes all of its steps in order, or else stops at the first impossible one, with
  the reason for that step.
- A step by habit is quicker than by hand, apart from work and sleep, which end at the same hour.
- Naming a habit, `yes`, `no`, asking for a habit that doesn't exist, and `help`, `map` and the like
  take no time, don't move the clerk, notice nothing and don't interrupt a run.
- Breaking a habit takes no time, and doesn't move the clerk.

### The park
- A change shows for the rest of its day, and then for as long as its trace lasts. It's waiting
  until you notice it.
- A habit that finishes notices nothing, and leaves every change waiting. A habit that's stopped, or
  a step taken by hand, notices just the waiting changes that show where the clerk then stands.
- Breaking a habit reveals every waiting change that shows along its route, and none from elsewhere
  or from the future.
- Whatever is noticed is added to the notebook, and no change is in it twice.
- A regular's remark is about the latest change in their drama, or else is small talk, and is never
  about a change that's still to come. That `talk` prints that remark, for the right person and
  time, is only tested.
- A line whose first word is `talk`, `speak` or `greet` is addressed to the first regular that it
  names, and no other line is addressed to anyone by name. If that regular's place is elsewhere, it
  changes nothing. Which words name whom is only tested.
- Until the story ends, a clerk who isn't home can always take a step nearer, and one who is home
  after dark can sleep.

### Errands
- The clerk only has an errand by taking it at its sender's place, before noon on one of its days,
  and never keeps it overnight. It counts just when it's given at its receiver's place before noon.
- No errand counts twice in a day.
- Apart from being quicker, taking and giving do the same by habit as by hand. All that's said above
  of habits holds for one with an errand in it.
- An errand's outcome shows at its sender's place from the morning after its third delivery, and
  never before. Later deliveries don't change it.
- Every earned outcome is waiting or in the notebook, and nothing else joins the story's changes.

### The end
- The story is over just when you have quit, or have slept at home on day 20, by hand or in a habit.
- Any line that brings you into day 20 adds a warning to its answer, unless you went to bed by
  hand. That this tells of the day in its own words is only tested.
- Of a line's words, only `quit` or `exit`, by itself, asks to quit. That the program reads on until
  the story or the input ends is only tested.

## What's checked at run time
When the story begins, the program checks that no two of the dramas' changes are the same.

## What's only tested
**The printed page is compared with a plain model.** Six kinds of random player go through the whole
story, and the model works out for itself what each answer should say. It checks the time, each
offer, where a habit stops and why, what's noticed and in what order of places, the notebook and the
ending. It also checks these rules:
- Naming a habit, by `call it` or `yes`, shows just the commands that it will do, as `habits` lists
  them, and nothing of the park.
- A habit that finishes prints nothing but its one sentence, the last day's warning, an offer, and
  the status line or the ending. The warning comes only on reaching that day by habit.
- An errand can be taken and is mentioned just when it's open. Its outcome is told last at its
  place, and is counted in the account.

**Some rules are tried all over the park and the calendar.**
- Every command is compared with the model on every day and at every place, around 9, 12, 5 and 7
  o'clock. That shows whether it's possible, what it does and how many minutes it takes.
- `talk` prints the right remark for the time when the talk begins, for every regular, all through
  every day that they can be met.
- A place's description has its regular just when they are there. The rose walk loses its bee and
  the office its stool just when the story says, and no other scenery changes.
- From every place to every place, `yes` chooses the right name, and that name isn't a command.

**The rest is tested by examples.**
- Each reason that can stop a habit has an example, and so does each of the errands' twelve
  passages.
- A morning's habit and an evening's are offered as a day, and breaking a habit tells of the shut
  footbridge.
- The three references, and who says goodbye, are tried on both sides of each edge.
- One story can see every change and every outcome.
- Commands and names are read as described above. Each kind of white space is tried, and random
  lines mean the same whether or not their accents are composed.
- The program gets through random lines, the longest story and a line of a megabyte without a crash.
