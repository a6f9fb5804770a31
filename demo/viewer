#!/bin/bash
# A stand-in for an editor. It keeps each file open for two seconds, and quits after ten idle ones.

# A name is bytes, and needn't be text. In another locale, `read` can take the newline for a part of
# its last character. If you start a real editor from here, give that the user's own LC_ALL.
LC_ALL=C

while IFS= read -r -t 10 line; do
  request=${line#open }
  name=${request%%$'\t'*}
  read -r row column <<< "${request#"$name"}"
  printf -v path %b "$name"

  if [ ! -r "$path" ]; then
    printf 'refused %s\t%s\n' "$name" "it can't be read"
    continue
  fi

  if [ -n "$row" ]; then
    printf 'showing %s at line %s, column %s\n' "$name" "$row" "$column" >&2
  fi

  printf 'opened %s\n' "$name"
  { sleep 2; printf 'closed %s\n' "$name"; } &
done
