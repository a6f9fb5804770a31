#!/bin/bash
# Tests the built program with files that crash the application.
set -eu -o pipefail
trap 'echo "line $LINENO failed: $BASH_COMMAND"' ERR

top=$(pwd -P)
export HANDOFF_DIR=$top/mailboxes

# Takes 0.2 s to start, and exits with 9 at a bad file. It notes what it does in its project.
cat > editor <<'END'
#!/bin/bash
echo $$ >> copies
if [ "${STYLE-}" = broken ]; then exit 9; fi
sleep 0.2
while IFS= read -r -t 50 line; do
  names=("${line#open }")
  if [ "${STYLE-}" = reads_ahead ]; then
    while read -r -t 0 && IFS= read -r line; do names+=("${line#open }"); done
  fi

  for name in "${names[@]}"; do
    if [[ ${name##*/} == bad* ]]; then exit 9; fi
  done

  for name in "${names[@]}"; do
    echo "${name##*/}" >> taken
    echo "opened $name"
  done
done
END
chmod +x editor

# Stops the editors that are still running. An id may have been reused, so their folder is checked.
stop_editors() {
  for id in $(cat "$top"/*/copies 2> /dev/null); do
    if [[ $(readlink "/proc/$id/cwd") == "$top"/* ]]; then kill "$id" 2> /dev/null || true; fi
  done
}
trap stop_editors EXIT

new_project() {
  mkdir -p "$top/$1/.git"
  cd "$top/$1"
}

open() { timeout 40 "$PROGRAM" open --app "$top/editor" "$@"; }

open_fails() {
  local code=0
  open "$@" > out 2> err || code=$?
  test $code = 1
}

opened() { grep ^opened out | sed 's,.*/,,' | xargs; }
failed() { sed -E 's,^handoff: [^:]*/([^/:]*): .* See .*/log"?$,\1,' err | xargs; }
copies() { wc -l < copies; }
is_running() { test "$(readlink "/proc/$1/cwd")" = "$PWD"; }

# A bad file fails alone, and the file behind it stays open.
new_project one
open_fails a bad c
test "$(opened), $(failed), $(xargs < taken)" = 'a c, bad, a c'
test "$(copies)" -le 5
sleep 0.5
is_running "$(tail -n 1 out | cut -f 2)"

# The same goes for other launches' files.
others() {
  new_project "others-$1"
  open_fails bad &
  first=$!
  until [ -e copies ]; do sleep 0.02; done

  launches=()
  for n in $(seq 9); do
    open "$n" > "$n.out" &
    launches+=($!)
  done
  for launch in "${launches[@]}" $first; do wait "$launch"; done

  test "$(failed), $(sort taken | xargs)" = "bad, $(seq 9 | xargs)"
  test "$(copies)" -le 5
  sleep 0.5
  for n in $(seq 9); do is_running "$(cut -f 2 "$n.out")"; done
}

runs=()
for run in $(seq 20); do
  others "$run" &
  runs+=($!)
done
for run in "${runs[@]}"; do wait "$run"; done

# Two bad files, and an application that reads all that's waiting before it answers.
new_project two
STYLE=reads_ahead open_fails bad1 a bad2 c
test "$(opened), $(failed), $(xargs < taken)" = 'a c, bad1 bad2, a c'

# An application that never takes anything.
new_project broken
STYLE=broken open_fails a
test "$(copies)" = 3

new_project broken-large
STYLE=broken open_fails $(seq 1000)
test "$(copies)" -le 12
test ! -s out
