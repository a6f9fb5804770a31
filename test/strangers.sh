#!/bin/bash
# Tests whose markers count, with files that really belong to another user.
set -eu -o pipefail
source "$(dirname "$0")/helpers.sh"

other=$(($(id -u) + 1))

mkdir -p outer/.git outer/drop/.git team/.git
if ! chown $other outer/drop/.git team/.git team 2> /dev/null; then
  echo "only root can give a file to another user" > "$SKIP_FILE"
  exit 0
fi

# Takes one file, and notes the folder that it runs in.
cat > editor <<END
#!/bin/sh
pwd -P > "$top/folder"
head -n 1 | sed 's/^open/opened/'
END
chmod +x editor

# expect_root FILE ROOT
expect_root() {
  test "$("$PROGRAM" root "$1" 2>&1)" = "$top/$2"
  test "$("$PROGRAM" open --app ./editor --wait "$1" 2>&1 | cut -f 3 | uniq)" = "$top/$2"
  test "$(cat folder)" = "$top/$2"
}

chmod 1777 outer/drop
expect_root outer/drop/x outer

# A stranger's link doesn't count, though it leads to something of mine.
ln -s ../.git outer/drop/.hg
chown -h $other outer/drop/.hg
expect_root outer/drop/x outer

touch outer/drop/.handoff-root
expect_root outer/drop/x outer/drop

for mode in 775 777; do
  chmod $mode team
  expect_root team/x team
done

chown "$(id -u)" team
chmod 775 team
expect_root team/x team
