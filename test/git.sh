#!/bin/bash
# A copy that git started as its editor goes on to make commits of its own.
set -Eeu -o pipefail
source "$(dirname "$0")/helpers.sh"

if ! command -v git > /dev/null; then
  echo "git isn't installed" > "$SKIP_FILE"
  exit
fi

unset "${!GIT_@}"
export GIT_CONFIG_GLOBAL=/dev/null GIT_CONFIG_NOSYSTEM=1
export GIT_EDITOR="'$PROGRAM' open --app '$top/editor' --timeout 20s --wait --goto"

# Writes git's message. When it's asked for g, it commits that and quits.
cat > editor <<'END'
#!/bin/bash
while IFS= read -r -t 30 line; do
  name=${line#open }
  echo edited > "$name"
  if [[ $name == */g ]]; then { git add g && git commit -m g; } >&2; fi
  printf '%s %s\n' opened "$name" closed "$name"
  if [[ $name == */g ]]; then exit; fi
done
END
chmod +x editor

# after_commit PROJECT OPTION...
after_commit() {
  git init -q "$top/$1"
  cd "$top/$1"
  git config user.name Me
  git config user.email me@example.com
  touch f o
  git add f o
  git commit -qm first --author 'Other <other@example.com>' --date 2001-02-03T04:05:06Z
  echo changed > f

  first=$(git commit -q "${@:2}" | cut -f 2 | uniq)
  second=$("$PROGRAM" open --app "$top/editor" --timeout 20s g | cut -f 2)
  test "$second" = "$first"
  test "$(git show --name-status --format=%s,%an,%ae | xargs)" = 'g,Me,me@example.com A g'
  test "$(git show -s --format=%as)" != 2001-02-03
  test ! -e .git/index.lock
}

after_commit all -a
after_commit only f
after_commit amend --amend
