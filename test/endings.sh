#!/bin/bash
# However a copy quits, and whatever it leaves running, its open file is settled as its exit code
# says, and a request that it didn't answer goes to the next copy. Every combination is tried.
set -eu
source "$(dirname "$0")/helpers.sh"

time_limit=20

# The first copy in a project takes one file and quits as told. The second takes all that's left.
cat > editor <<'END'
#!/bin/bash
if ! mkdir started 2> /dev/null; then exec sed -u "s/^open/opened/; ${LATE_FILES}q"; fi

# The helper lives until the case is over, but for no more than a minute.
helper() {
  for _ in $(seq 300); do
    if [ -e over ]; then touch survived; return; fi
    if [ "$HELPER" = talking ]; then echo chatter; fi
    sleep 0.2
  done
}

IFS= read -r line
trap '' PIPE
case $HELPER in
  none) ;;
  input) helper <&0 > /dev/null & ;;
  output | talking) helper < /dev/null 2> /dev/null & ;;
  both) helper <&0 & ;;
esac

if [ "$CLOSES" = input ]; then exec <&-; fi
echo "opened ${line#open }"
if [ "$CLOSES" = output ]; then exec >&-; fi

# Quits once the late request is in the inbox, and the owner has had time to send it.
for _ in $(seq 300); do
  if [ -e posted ]; then break; fi
  sleep 0.1
done
sleep 0.5
if [ "$ENDING" = killed ]; then kill -9 $$; fi
exit "$ENDING"
END
chmod +x editor

has_late_request() { grep -qs "$PWD/late-" "$HANDOFF_DIR"/*/inbox/*/request; }

try_case() {
  new_project "$1"
  trap 'status=$?; touch over; [ $status = 0 ] || echo "failed: ${PWD##*/}"' EXIT

  open --wait first > first.out 2> first.err &
  waiter=$!
  wait_for test -s first.out
  old=$(head -n 1 first.out | cut -f 2)

  open $(seq -f late-%0200g "$LATE_FILES") > late.out &
  late=$!
  wait_for has_late_request
  touch posted

  wait $late
  test "$(grep -c ^opened late.out)" = "$LATE_FILES"
  test "$(cut -f 2 late.out | grep -cx "$old")" = 0

  if [ "$ENDING" = 0 ]; then
    exits_with 0 wait $waiter
    test "$(tail -n 1 first.out | cut -f 1,2)" = "closed	$old"
  else
    exits_with 1 wait $waiter
    test "$(wc -l < first.out)" = 1
    grep -q "copy $old ended without closing it" first.err
  fi

  touch over
  if [ "$HELPER" != none ]; then wait_for test -e survived; fi
}

export HELPER CLOSES LATE_FILES ENDING
is_ok=true
for ENDING in 0 1 killed; do
  cases=()
  for HELPER in none input output both talking; do  # Which of the copy's streams it keeps open.
    for CLOSES in nothing input output; do          # What the copy closes before it exits.
      for LATE_FILES in 1 400; do                   # 400 requests are more than a pipe holds.
        try_case "helper-$HELPER.closes-$CLOSES.late-$LATE_FILES.ending-$ENDING" &
        cases+=($!)
      done
    done
  done

  for job in "${cases[@]}"; do wait "$job" || is_ok=false; done
done
$is_ok
