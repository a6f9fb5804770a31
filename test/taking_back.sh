#!/bin/bash
# Files that a launch has taken back aren't sent, unless they were on their way.
set -Eeu -o pipefail
source "$(dirname "$0")/helpers.sh"

time_limit=50

# Reads a line at a time, notes it in its project, and takes 2 ms or more over it.
cat > editor <<'END'
#!/bin/bash
echo $$ >> copies
while IFS= read -r -t 50 line; do
  echo "$line" >> seen
  sleep 0.002
  echo "opened ${line#open }"
done
END
chmod +x editor

# start_large PROJECT OPTION... launches 10,000 files whose paths have 100 bytes, and sets $launch.
start_large() {
  new_project "$1"
  form=%0$((${#PWD} < 94 ? 99 - ${#PWD} : 5))g
  env --default-signal "$PROGRAM" open --app "$top/editor" "${@:2}" $(seq -f "$form" 10000) \
    > out 2> err 3<&- &
  launch=$!
}

# The next launch doesn't wait behind them. The copy has read just the first few, and those whole.
expect_stopped() {
  open next > /dev/null
  count=$(wc -l < seen)
  test "$count" -lt 3000
  diff seen <(seq -f "open $PWD/$form" $((count - 1)); echo "open $PWD/next")
}

start_large interrupted
wait_for test -s seen
sleep 1
kill -INT $launch
exits_with 130 wait $launch
expect_stopped

start_large late --timeout 1s
exits_with 1 wait $launch
expect_stopped

start_large waiting --wait --timeout 1s
wait_for test -s err
expect_stopped
kill "$(< copies)"
exits_with 1 wait $launch

# The files are taken back even if the launch can't finish its messages about them.
mkdir "$top/unread"
mkfifo "$top/unread/err"
exec 3<> "$top/unread/err"
start_large unread --timeout 1s
read -r -t 50 <&3
expect_stopped
kill $launch
