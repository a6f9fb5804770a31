#!/bin/bash
# A stand-in for an editor. It keeps each file open for two seconds, and quits after ten idle ones.
while IFS= read -r -t 10 line; do
  name=${line#open }
  printf -v path %b "$name"

  if [ ! -r "$path" ]; then
    printf 'refused %s\t%s\n' "$name" "it can't be read"
    continue
  fi

  printf 'opened %s\n' "$name"
  { sleep 2; printf 'closed %s\n' "$name"; } &
done
