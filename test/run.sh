#!/bin/sh
# Plays the built program, $PROGRAM, from an empty folder.
set -e

# Plays the lines on standard input, and leaves the transcript in the file out, as one line.
play() {
  "$PROGRAM" > transcript
  tr '\n' ' ' < transcript > out
}

expect_text() {
  grep -qF -- "$1" out || { echo "expected '$1' in:"; tail -n 40 transcript; exit 1; }
}

# Checks that the transcript has the lines on standard input, just as they're laid out.
expect_lines() {
  lines=$(cat)
  case $(cat transcript) in
    *"$lines"*) ;;
    *) printf 'expected these lines:\n%s\n' "$lines"; exit 1 ;;
  esac
}

repeat() {
  awk -v count="$1" -v line="$2" 'BEGIN { for (i = 0; i < count; i++) print line }'
}

# The example in README.md, and what it shows of the output.
printf '%s\n' n e e e n work s w w w s sleep \
  n e e e n work yes s w w w s sleep yes \
  office home 'call it a day' 'a day' 'a day' 'break a day' | play
expect_lines <<'END'
> office

You go through "office", thinking about carbon paper, and find yourself at
the office with the day's work done.

[Day 3, 5:00 pm, at the office]
> home

You go through "home", carrying a seven, and find yourself at home the next
morning.

* You have done this before: "office", "home". It begins at home. CALL IT
something?

[Day 4, 8:25 am, at home]
END
expect_lines <<'END'
> break a day

You give up "a day". For once you go over its ground in your mind, a yard at
a time.

AT THE LODGE

There is a saucer behind the water butt, licked clean. It has a gold rim. It
is from somebody's best set.
END

# A sleepwalk into the eighth day.
printf '%s\n' n e e e n work s w w w s sleep \
  n e e e n work 'call it in' s w w w s sleep 'call it out' \
  in out 'call it a day' 'a day' 'a day' 'a day' 'a day' 'a day' 'break a day' | play
expect_text '"a day" stops at step 3 of 12 (east): a fallen alder has shut the footbridge'
expect_text 'There is a saucer behind the water butt'

# The longest story: a step for every minute of daylight, by a habit of looking.
{
  repeat 6 look
  echo 'call it staring'
  for day in $(seq 20); do
    repeat 220 staring
    echo sleep
  done
} | play
expect_text 'THE END'

# The same, with every errand that there is.
{
  repeat 6 look
  echo 'call it staring'
  for day in $(seq 20); do
    case $day in 3|4|5|6|7) printf '%s\n' n e take e e give w w w s ;; esac
    case $day in 8|9|10|11|12) printf '%s\n' n e s take n n give s w s ;; esac
    case $day in 11|12|13|14|15) printf '%s\n' n e s e take w n e give w w s ;; esac
    case $day in 13|14|15|16) printf '%s\n' n take e s e e give w w n w s ;; esac
    repeat 220 staring
    echo sleep
  done
} | play
expect_text 'Errands run, 19.'

# The longest story again, saying yes after every line.
{
  repeat 6 look
  echo yes
  for day in $(seq 20); do
    repeat 220 'home again\nyes'
    echo sleep
  done
} | play
expect_text '"home again", from home: look, look, look.'
expect_text '(It would be "home again".'
expect_text 'THE END'

# A line of a megabyte.
{ repeat 200000 word | tr '\n' ' '; printf '\nnorth\n'; } | play
expect_text 'at the lodge]'

# Talk that names its regular after a megabyte of no-break spaces and combining accents.
{ printf 'north\ntalk '; repeat 200000 'e\314\201\302\240' | tr -d '\n'; echo keeper; } | play
expect_text '"Keep to the path," says Mr Abbot'
