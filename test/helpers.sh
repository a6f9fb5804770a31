# What the scripts here share. Each one sources this, in the empty folder where it starts.

top=$(pwd -P)
export HANDOFF_DIR=$top/mailboxes

trap 'echo "${BASH_SOURCE##*/}:$LINENO failed: $BASH_COMMAND"' ERR
trap stop_editors EXIT

# Stops the editors that are still running. Each adds its id to a file named `copies`, at most two
# folders down. An id may have been reused, so its folder is checked.
stop_editors() {
  local id
  for id in $(cat "$top"/{,*/,*/*/}copies 2> /dev/null || true); do
    if [[ $(readlink "/proc/$id/cwd" || true) == "$top"/* ]]; then
      kill "$id" 2> /dev/null || true
    fi
  done
}

# new_project NAME makes a project and goes there.
new_project() {
  mkdir -p "$top/$1/.git"
  cd "$top/$1"
}

# new_case NAME makes two projects, $P and $Q, with a link from one to the other, and goes to $P.
new_case() {
  P=$top/$1/p Q=$top/$1/q
  mkdir -p "$P"/{.git,src} "$Q/.git"
  cd "$P"
  touch a.c b.c 'my notes.txt' "$Q/x.h"
  ln -s "$Q/x.h" link.c
}

# These run the built program, and stop it if it hangs. A script may set another limit, in seconds.
time_limit=40
handoff() { timeout "$time_limit" "$PROGRAM" "$@"; }
open() { handoff open --app "$top/editor" "$@"; }

# exits_with CODE COMMAND...
exits_with() {
  local code=0
  "${@:2}" || code=$?
  test $code = "$1"
}

# opens_with CODE ARGUMENT... leaves what the launch printed in the files `out` and `err`.
opens_with() { exits_with "$1" open "${@:2}" > out 2> err; }

# wait_for COMMAND... tries it until it succeeds, for at least 20 seconds.
wait_for() {
  for _ in $(seq 400); do
    if "$@"; then return; fi
    sleep 0.05
  done

  echo "still not true: $*"
  return 1
}

# has_lines LINE... compares them with its input. In a LINE, → is a tab, and P and Q are the roots.
has_lines() { diff <(sed "s,$P,P,g; s,$Q,Q,g; s,\t,→,g") <(printf '%s\n' "$@"); }

# was_sent REQUEST... compares them with the file `requests`, in which an editor writes its id, a
# tab and each line that it reads.
was_sent() { cut -f 2- requests | has_lines "${@/#/open }"; }
