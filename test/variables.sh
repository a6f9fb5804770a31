#!/bin/bash
# However a copy is started, it has just its starter's variables, less those of a git command.
set -Eeu -o pipefail
source "$(dirname "$0")/helpers.sh"

kept_out=(
  GIT_ALTERNATE_OBJECT_DIRECTORIES GIT_CONFIG GIT_CONFIG_PARAMETERS GIT_CONFIG_COUNT
  GIT_OBJECT_DIRECTORY GIT_DIR GIT_WORK_TREE GIT_IMPLICIT_WORK_TREE GIT_GRAFT_FILE GIT_INDEX_FILE
  GIT_NO_REPLACE_OBJECTS GIT_REPLACE_REF_BASE GIT_PREFIX GIT_INTERNAL_SUPER_PREFIX GIT_SHALLOW_FILE
  GIT_COMMON_DIR GIT_AUTHOR_NAME GIT_AUTHOR_EMAIL GIT_AUTHOR_DATE GIT_COMMITTER_DATE
  GIT_REFLOG_ACTION GIT_CHERRY_PICK_HELP
)

# These only look like them.
passed_on=(
  GIT_SSH_COMMAND GIT_EDITOR GIT_CONFIG_GLOBAL MY_GIT_DIR GIT_CONFIG_KEY_0 GIT_COMMITTER_NAME
  GIT_COMMITTER_EMAIL GIT_DIRS git_dir
)

values=(value '' 'two words=more' $'two\nlines' $'caf\xe9')

# Notes its variables, takes one file, and exits with that file's name as its code.
cat > editor <<'END'
#!/bin/bash
IFS= read -r -t 30 line
cat "/proc/$$/environ" > "$$.environ"
echo "opened ${line#open }"
exit "${line##*/}"
END
chmod +x editor

# Every program that's started from Stet gets a STET_ variable.
listed() { grep -azv ^STET_ | LC_ALL=C sort -z | tr '\0\n' '\n ' | cat -v; }

# check PROJECT NAME...
check() {
  new_project "$1"
  local given=("PATH=$PATH" "HANDOFF_DIR=$PWD/mailboxes")
  local expected=("${given[@]}")
  for name in "${@:2}"; do
    given+=("$name=${values[RANDOM % ${#values[@]}]}")
    if [[ " ${passed_on[*]} " == *" $name "* ]]; then expected+=("${given[-1]}"); fi
  done

  # A first copy, and its successors after a clean exit and after a crash.
  env -i "${given[@]}" "$PROGRAM" open --app ../editor --timeout 20s 0 1 0 > out

  # An owner that's run by hand, for a request that this shell holds.
  local inbox=(mailboxes/*/inbox)
  flock "$inbox/.." true
  mkdir "$inbox/1"
  echo "{\"paths\":[\"$PWD/0\"]}" > "$inbox/1/request"
  flock "$inbox/1" env -i "${given[@]}" "$PROGRAM" own --app "$top/editor" "$PWD"

  local copies=(*.environ)
  test ${#copies[@]} = 4
  for copy in "${copies[@]}"; do
    diff <(listed < "$copy") <(printf '%s\0' "${expected[@]}" | listed)
  done
}

RANDOM=1
check all "${kept_out[@]}" "${passed_on[@]}"
for round in $(seq 20); do
  drawn=()
  for name in "${kept_out[@]}" "${passed_on[@]}"; do
    if ((RANDOM % 20 < round)); then drawn+=("$name"); fi
  done
  check "$round" "${drawn[@]}"
done
