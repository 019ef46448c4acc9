#!/bin/sh
# Checks that the built program, $PROGRAM, explains itself and refuses a bad command line.
set -eu

"$PROGRAM" --help | grep -q usage

code=0
"$PROGRAM" --nonsense 2> err || code=$?
test "$code" = 2
