#!/bin/bash
# The demo viewer opens a file at once, whatever its name and the locale.
set -Eeu -o pipefail
trap 'echo "line $LINENO failed: $BASH_COMMAND"' ERR

top=$(pwd -P)
viewer=$(dirname "$(realpath "$0")")/../demo/viewer
export HANDOFF_DIR=$top/mailboxes

# Stops the viewers that are still running. An id may have been reused, so their folder is checked.
stop_viewers() {
  for id in $(cut -f 2 "$top"/*/out | uniq); do
    if [[ $(readlink "/proc/$id/cwd") == "$top"/* ]]; then kill "$id" 2> /dev/null || true; fi
  done
}
trap stop_viewers EXIT

new_project() {
  mkdir -p "$top/$1/.git"
  cd "$top/$1"
}

# expect_opened LOCALE ARGUMENT... The timeout is below the ten idle seconds that end a viewer.
expect_opened() {
  env LC_ALL="$1" "$PROGRAM" open --app "$viewer" --timeout 9s -g -- "${@:2}" > out
  test "$(wc -l < out) $(cut -f 2 out | uniq | wc -l)" = "$(($# - 1)) 1"
}

latin=$'caf\xe9'
new_project pair
touch "$latin" b.c
expect_opened C.UTF-8 "$latin" b.c

new_project alone
touch "$latin"
expect_opened C.UTF-8 "$latin"

new_project placed
touch "$latin"
expect_opened C.UTF-8 "$latin:12:3"
grep -qaF "showing $PWD/$latin at line 12, column 3" "$HANDOFF_DIR"/*/log
