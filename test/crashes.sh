#!/bin/bash
# Tests the built program with files that crash the application.
set -eu -o pipefail
source "$(dirname "$0")/helpers.sh"

# Takes 0.2 s to start, and exits with 9 at a bad file. It notes what it does in its project.
cat > editor <<'END'
#!/bin/bash
echo $$ >> copies
if [ "${STYLE-}" = broken ]; then exit 9; fi
sleep 0.2
while IFS= read -r -t 50 line; do
  names=("${line#open }")
  if [ "${STYLE-}" = reads_ahead ]; then
    while read -r -t 0 && IFS= read -r line; do names+=("${line#open }"); done
  fi

  for name in "${names[@]}"; do
    if [[ ${name##*/} == bad* ]]; then exit 9; fi
  done

  for name in "${names[@]}"; do
    echo "${name##*/}" >> taken
    echo "opened $name"
  done
done
END
chmod +x editor

opened() { grep ^opened out | sed 's,.*/,,' | xargs; }
failed() { sed -E 's,^handoff: [^:]*/([^/:]*): .* See .*/log"?$,\1,' err | xargs; }
copies() { wc -l < copies; }
is_running() { test "$(readlink "/proc/$1/cwd")" = "$PWD"; }

# A bad file fails alone, and the file behind it stays open.
new_project one
opens_with 1 a bad c
test "$(opened), $(failed), $(xargs < taken)" = 'a c, bad, a c'
test "$(copies)" -le 5
sleep 0.5
is_running "$(tail -n 1 out | cut -f 2)"

# The same goes for other launches' files.
others() {
  new_project "others-$1"
  opens_with 1 bad &
  first=$!
  until [ -e copies ]; do sleep 0.02; done

  launches=()
  for n in $(seq 9); do
    open "$n" > "$n.out" &
    launches+=($!)
  done
  for launch in "${launches[@]}" $first; do wait "$launch"; done

  test "$(failed), $(sort taken | xargs)" = "bad, $(seq 9 | xargs)"
  test "$(copies)" -le 5
  sleep 0.5
  for n in $(seq 9); do is_running "$(cut -f 2 "$n.out")"; done
}

runs=()
for run in $(seq 20); do
  others "$run" &
  runs+=($!)
done
for run in "${runs[@]}"; do wait "$run"; done

# Two bad files, and an application that reads all that's waiting before it answers.
new_project two
STYLE=reads_ahead opens_with 1 bad1 a bad2 c
test "$(opened), $(failed), $(xargs < taken)" = 'a c, bad1 bad2, a c'

# An application that never takes anything.
new_project broken
STYLE=broken opens_with 1 a
test "$(copies)" = 3

new_project broken-large
STYLE=broken opens_with 1 $(seq 1000)
test "$(copies)" -le 12
test ! -s out
