#!/bin/sh
# Runs the built program, $PROGRAM, in an empty folder.
set -e

printf 'a\nb a\n' > worm
"$PROGRAM" worm | grep -q '<svg '
