#!/bin/bash
# Tests the built program with a copy that prints hundreds of megabytes.
set -eu -o pipefail
trap 'echo "line $LINENO failed: $BASH_COMMAND"' ERR

top=$(pwd -P)
export HANDOFF_DIR=$top/mailboxes
mkdir -p p/.git

# A file's name tells this editor what to print. It quits by itself after a while.
cat > editor <<'END'
#!/bin/bash
while IFS= read -r -t 30 line; do
  name=${line#open }
  case $name in
    */last) echo 'last words' >&2 ;;
  esac

  echo "opened $name"
  case $name in
    */warnings) seq -f %099.0f 1000000 >&2 && touch warned ;;
    */quit) exit ;;
  esac
done
END
chmod +x editor

open() { "$PROGRAM" open --app ./editor --timeout 30s "$@"; }
copy_for() { open "$@" | cut -f 2; }
trap 'open --wait p/quit > /dev/null' EXIT

# A program that the copy started writes 100 MB of warnings, and then no request comes.
copy=$(copy_for p/warnings)
log=$(echo mailboxes/*/log)
for _ in $(seq 300); do
  if [ -e p/warned ]; then break; fi
  sleep 0.1
done
test -e p/warned
sleep 5
test "$(stat -c %s "$log")" -le $((1 << 20))
test "$(stat -c %s "$log")" -ge $((64 << 10))

test "$(copy_for p/last)" = "$copy"
test "$(tail -n 1 "$log")" = 'last words'
