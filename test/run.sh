#!/bin/sh
# Tests the built program, $PROGRAM. It runs in an empty folder.
set -e

test "$("$PROGRAM" 27 26.5 27.25 29)" = 2.25
