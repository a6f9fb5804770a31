#!/bin/bash
# Races many real launches with each other, and with copies that keep quitting.
set -eu
source "$(dirname "$0")/helpers.sh"

export TOP=$top

# Takes $FILES_PER_COPY files and quits. It notes it if another copy is running in its project.
cat > editor <<'END'
#!/bin/bash
echo $$ >> "$TOP/copies"
mkdir running || echo "$PWD" >> "$TOP/overlaps"
for ((taken = 0; taken < FILES_PER_COPY; taken++)); do
  IFS= read -r -t 60 line || break
  printf 'opened\t%s\t%s\t%s\n' $$ "$PWD" "${line#open }" >> "$TOP/taken"
  echo "opened ${line#open }"
done
sleep 0.0$((RANDOM % 3))
rmdir running
END
chmod +x editor

# race NAME OPTION...: starts 150 launches at once, each with a file for each of two projects.
race() {
  name=$1
  shift
  mkdir -p "$name"/{a,b}/.git
  : > taken
  launches=()
  for n in $(seq 150); do
    "$PROGRAM" open --app ./editor "$@" "$name/a/$n" "$name/b/$n" > "$name/$n.out" &
    launches+=($!)
  done
  for launch in "${launches[@]}"; do wait "$launch"; done

  # Each file was taken once, by the copy that its launch named.
  test "$(wc -l < taken)" = 300
  diff <(cat "$name"/*.out | grep ^opened | sort) <(sort taken)
  test ! -e overlaps
}

FILES_PER_COPY=1000 race staying
test "$(wc -l < copies)" = 2

FILES_PER_COPY=1 race quitting
FILES_PER_COPY=3 race waiting --wait
test "$(cat waiting/*.out | grep -c ^closed)" = 300
test -z "$(find mailboxes -name request)"
