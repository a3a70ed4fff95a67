#!/bin/sh
# Plays the built program, $PROGRAM, from an empty folder.
set -e

printf '%s\n' n e e e n | "$PROGRAM" > out
tail -n 1 out | grep -qF 'at the office]'
