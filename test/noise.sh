#!/bin/bash
# Tests the built program with a copy that prints hundreds of megabytes.
set -eu -o pipefail
source "$(dirname "$0")/helpers.sh"

mkdir -p p/.git

# A file's name tells this editor what to print. It quits by itself after a while.
cat > editor <<'END'
#!/bin/bash
while IFS= read -r -t 30 line; do
  name=${line#open }
  case $name in
    */last) echo 'last words' >&2 ;;
    */endless) head -c 300000000 /dev/zero | tr '\0' x; echo ;;
    */chatty) seq 500000 ;;
    */wordy) printf 'refused %s\tbecause%01000000d\n' "$name" 0; continue ;;
  esac

  echo "opened $name"
  case $name in
    */warnings) seq -f %099.0f 1000000 >&2 && touch warned ;;
    */quit) exit ;;
  esac
done
END
chmod +x editor

# This replaces the shared one, to have each launch limit its own wait.
open() { "$PROGRAM" open --app ./editor --timeout 30s "$@"; }
copy_for() { open "$@" | cut -f 2; }
trap 'open --wait p/quit > /dev/null' EXIT

# A program that the copy started writes 100 MB of warnings, and then no request comes.
copy=$(copy_for p/warnings)
log=$(echo mailboxes/*/log)
for _ in $(seq 300); do
  if [ -e p/warned ]; then break; fi
  sleep 0.1
done
test -e p/warned
sleep 5
test "$(stat -c %s "$log")" -le $((1 << 20))
test "$(stat -c %s "$log")" -ge $((64 << 10))

test "$(copy_for p/last)" = "$copy"
test "$(tail -n 1 "$log")" = 'last words'

# A line of 300 MB comes before one answer, and a reason of 1 MB is part of the next.
test "$(copy_for p/endless)" = "$copy"
opens_with 1 p/wordy
grep -q "p/wordy: copy $copy refused it: .\?because0000" err

# The owner writes these short lines to the log itself.
test "$(copy_for p/chatty)" = "$copy"
test "$(stat -c %s "$log")" -le $((2 << 20))

owner=$(awk '/^PPid/ { print $2 }' "/proc/$copy/status")
test "$(awk '/^VmHWM/ { print $2 }' "/proc/$owner/status")" -le 30000  # Its peak, in KiB.
