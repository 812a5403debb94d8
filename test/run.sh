#!/bin/sh
# Tries the built program, $PROGRAM.
set -e

test "$(echo '0 0 1 stat /' | "$PROGRAM" -)" = "1 call"
