#!/bin/bash
# Tests whose markers count, with files that really belong to another user.
set -eu -o pipefail
trap 'echo "line $LINENO failed: $BASH_COMMAND"' ERR

here=$(pwd -P)
export HANDOFF_DIR=$here/mailboxes
other=$(($(id -u) + 1))

mkdir -p top/.git top/drop/.git team/.git
if ! chown $other top/drop/.git team/.git team 2> /dev/null; then
  echo "only root can give a file to another user" > "$SKIP_FILE"
  exit 0
fi

# Takes one file, and notes the folder that it runs in.
cat > editor <<END
#!/bin/sh
pwd -P > "$here/folder"
head -n 1 | sed 's/^open/opened/'
END
chmod +x editor

# expect_root FILE ROOT
expect_root() {
  test "$("$PROGRAM" root "$1" 2>&1)" = "$here/$2"
  test "$("$PROGRAM" open --app ./editor --wait "$1" 2>&1 | cut -f 3 | uniq)" = "$here/$2"
  test "$(cat folder)" = "$here/$2"
}

chmod 1777 top/drop
expect_root top/drop/x top

# A stranger's link doesn't count, though it leads to something of mine.
ln -s ../.git top/drop/.hg
chown -h $other top/drop/.hg
expect_root top/drop/x top

touch top/drop/.handoff-root
expect_root top/drop/x top/drop

for mode in 775 777; do
  chmod $mode team
  expect_root team/x team
done

chown "$(id -u)" team
chmod 775 team
expect_root team/x team
