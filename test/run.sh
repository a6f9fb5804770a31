#!/bin/sh
# Tests the built program, $PROGRAM. It runs in an empty folder.
set -eu

mkdir -p app/.git app/src
test "$(cd app/src && "$PROGRAM" root a.c)" = "$(pwd -P)/app"
