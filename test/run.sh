#!/bin/bash
# Tests the built program, $PROGRAM, with real files, processes and signals.
set -eu -o pipefail
source "$(dirname "$0")/helpers.sh"

export JOURNAL=$top/journal COPIES=$top/copies

# A file's name tells this editor what to do. It quits by itself after a while.
cat > editor <<'END'
#!/bin/bash
trap 'echo "$$ hung up" >> "$JOURNAL"; exit 1' HUP
trap 'echo "$$ was interrupted" >> "$JOURNAL"; exit 1' INT
trap 'echo "$$ is quitting" >> "$JOURNAL"; sleep 0.5; exit 0' TERM
echo $$ >> "$COPIES"
while IFS= read -r -t 30 line; do
  name=${line#open }
  printf '%s %s %b\n' $$ "$PWD" "$name" >> "$JOURNAL"
  printf 'opened %s\n' "$name"
  case $name in
    */brief) printf 'closed %s\n' "$name" ;;
    */spawn) sleep 30 & echo $! | tee -a "$COPIES" > "$JOURNAL.helper"; exit ;;
    */deaf) sleep 30 & echo $! | tee -a "$COPIES" > "$JOURNAL.helper"
      exec <&-; touch "$JOURNAL.deaf"; sleep 1; exit ;;
    */quit) exit ;;
    */noisy) echo "$$ complains" >&2; printf '%0200000d\nclosed %s\n' 0 "$name" ;;
  esac
done
sleep 1  # If the owner was killed, its signal comes just after the end of the input.
END
chmod +x editor

# This replaces the shared one, since `timeout` would change the signals that a launch inherits.
open() { "$PROGRAM" open --app "$top/editor" --timeout 20s "$@"; }
copy_for() { open "$@" | cut -f 2; }
owner_of() { awk '/^PPid/ { print $2 }' "/proc/$1/status"; }
session_of() { cut -d ' ' -f 6 "/proc/$1/stat"; }
fail() { echo "line ${BASH_LINENO[0]}: $*"; exit 1; }

# expect_other_copy COPY FILE
expect_other_copy() {
  other=$(copy_for "$2")
  if [ "$other" = "$1" ]; then fail "$2 went to copy $1"; fi
}

# Starts a launch that waits for a file, and sets $waiter and $copy.
start_waiter() {
  rm -f waiter.out
  open --wait "$1" > waiter.out 2> waiter.err &
  waiter=$!
  wait_for test -s waiter.out
  copy=$(cut -f 2 waiter.out)
}

mkdir -p a/.git a/src a/inner/.git
ln -s a/src shortcut

# A relative path is read from the caller's folder, and the copy runs in the root.
first=$(cd a/src && copy_for x)
test "$(cd shortcut && open ../y)" = "opened	$first	$top/a	$top/a/y"
test "$(cat journal)" = "$first $top/a $top/a/src/x
$first $top/a $top/a/y"
(cd a && expect_other_copy "$first" inner/x)
test "$("$PROGRAM" root shortcut/x)" = "$top/a"
test "$(stat -c %a mailboxes)" = 700

# Odd names arrive whole, in a file and in a root.
for name in $'two\nopen lines' $'tab\tand \\0012' $'not \xff text' '-n' 'ends ' '*'; do
  mkdir -p "./$name/.git"
  : > journal
  id=$(copy_for -- "$name/$name")
  test "$(cat journal)" = "$id $top/$name $top/$name/$name"
  test "$("$PROGRAM" root -- "$name/$name")" = "$top/$name"
done

# A link to the application is another application, but a link to its folder isn't.
ln -s editor 'other editor'
ln -s . same
test "$("$PROGRAM" open --app same/editor a/x | cut -f 2)" = "$first"
other=$("$PROGRAM" open --app './other editor' a/x | cut -f 2)
test "$other" != "$first"

# A copy has its first launch's environment, and is told where the mailboxes are.
id=$(unset HANDOFF_DIR; XDG_RUNTIME_DIR=$top/runtime MARK=mine copy_for a/x)
grep -qzx MARK=mine "/proc/$id/environ"
grep -qzxF "HANDOFF_DIR=$top/runtime/handoff" "/proc/$id/environ"

# --wait returns at a close, while the copy goes on.
test "$(open --wait a/brief | cut -f 1,2)" = "opened	$first
closed	$first"

# A launch that can't print doesn't wait for the close.
time_limit=20 exits_with 1 handoff open --app ./editor --wait a/x > /dev/full 2> err
test "$(< err)" = "handoff: $top/a: \"standard output\": the disk is full"

# A terminal sends Ctrl-C and its hangup to a job's whole group. They end the launch that started a
# copy, and leave that copy running.
for signal in INT HUP; do
  mkdir -p $signal/.git
  rm -f waiter.out
  set -m  # The launch becomes a job with its own group, as at a prompt.
  env --default-signal "$PROGRAM" open --app ./editor --wait $signal/x \
    <> waiter.in > waiter.out 2> waiter.err 7> waiter.extra &
  waiter=$!
  set +m
  wait_for test -s waiter.out
  copy=$(cut -f 2 waiter.out)
  owner=$(owner_of "$copy")

  kill -$signal -- -$waiter
  if wait $waiter; then fail "SIG$signal left the launch's file counted as closed"; fi
  test "$(copy_for $signal/y)" = "$copy"

  # Neither process is in the terminal's session, or holds a stream or the folder of the launch.
  test "$(session_of "$owner") $(session_of "$copy")" = "$owner $owner"
  test "$(readlink "/proc/$owner/cwd")" = /
  held=$(readlink "/proc/$owner"/fd/* "/proc/$copy"/fd/* || true)
  if grep -F "$top/waiter." <<< "$held"; then fail "a stream was inherited"; fi
done

# SIGTERM to the owner reaches the copy. A launch meanwhile goes to the next one.
start_waiter a/x
kill "$(owner_of "$copy")"
wait_for grep -q "$copy is quitting" journal
expect_other_copy "$copy" a/y
wait $waiter

# Each signal reaches the copy as itself.
for pair in 'INT was interrupted' 'HUP hung up'; do
  start_waiter a/x
  kill -"${pair%% *}" "$(owner_of "$copy")"
  if wait $waiter; then fail "a file of a copy that failed counted as closed"; fi
  grep -qx "$copy ${pair#* }" journal
done

# A copy's errors go to the log, and so does the start of a long line that isn't a message.
id=$(open --wait a/noisy | tail -n 1 | cut -f 2)
grep -qx "$id complains" mailboxes/*/log
grep -qxF "copy $id printed \"$(printf %01000d 0)...\"" mailboxes/*/log

# A killed owner leaves no stale lock, its copy gets SIGHUP, and a waiting launch is told.
start_waiter a/x
kill -9 "$(owner_of "$copy")"
if wait $waiter; then fail "a file of a killed owner counted as closed"; fi
grep -q "copy $copy ended without closing it" waiter.err
wait_for grep -q "$copy hung up" journal
expect_other_copy "$copy" a/y

# A program that the copy started isn't killed when that quits, and doesn't keep the project.
old=$(open --wait a/spawn | tail -n 1 | cut -f 2)
expect_other_copy "$old" a/y
kill -0 "$(cat journal.helper)"
kill "$(cat journal.helper)"

# Nor does it keep the project if a request comes after the copy has stopped reading.
old=$(copy_for a/deaf)
wait_for test -e journal.deaf
expect_other_copy "$old" a/y

# If the mailboxes are removed, a waiter fails, the old copy runs on and a new one takes over.
start_waiter a/x
old=$copy
rm -r mailboxes
if wait $waiter; then fail "a file counted as closed when its mailbox was removed"; fi
new=$(copy_for a/x)
test "$new" != "$old"
test "$(copy_for a/y)" = "$new"
kill -0 "$old"

# An application that can't start is given up on.
if "$PROGRAM" open --app false a/x 2> err; then fail "false opened a file"; fi
grep -q '3 copies ended without taking it' err
