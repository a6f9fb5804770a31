#!/bin/bash
# The demo viewer opens a file at once, whatever its name and the locale.
set -Eeu -o pipefail
source "$(dirname "$0")/helpers.sh"

viewer=$(dirname "$(realpath "$0")")/../demo/viewer

# expect_opened LOCALE ARGUMENT... The timeout is below the ten idle seconds that end a viewer.
expect_opened() {
  env LC_ALL="$1" "$PROGRAM" open --app "$viewer" --timeout 9s -g -- "${@:2}" \
    | tee out | cut -f 2 | uniq >> copies
  test "$(wc -l < out) $(cut -f 2 out | uniq | wc -l)" = "$(($# - 1)) 1"
}

latin=$'caf\xe9'
new_project pair
touch "$latin" b.c
expect_opened C.UTF-8 "$latin" b.c

new_project alone
touch "$latin"
expect_opened C.UTF-8 "$latin"

new_project placed
touch "$latin"
expect_opened C.UTF-8 "$latin:12:3"
grep -qaF "showing $PWD/$latin at line 12, column 3" "$HANDOFF_DIR"/*/log

# Any byte may end a name, and any may come before a place or an escape. In Big5, a character's
# second byte can be a backslash.
locales=(C C.UTF-8)
mkdir "$top/locales"
export LOCPATH=$top/locales:/usr/lib/locale
if localedef -i C -f BIG5 "$top/locales/big5" 2> /dev/null; then locales+=(big5); fi

for locale in "${locales[@]}"; do
  new_project "in-$locale"
  arguments=()
  for code in $(seq 46) $(seq 48 255); do
    printf -v byte %b "\\0$(printf %o "$code")"
    touch "a$byte"
    arguments+=("a$byte")
    if ((code >= 128 && code % 16 == 2)); then
      touch "$byte\\"
      arguments+=("$byte\\" "a$byte:12:3")
    fi
  done

  expect_opened "$locale" "${arguments[@]}"
done
