#!/bin/bash
# Sends as many files as fit on a usual command line through one launch.
set -eu

export HANDOFF_DIR=$PWD/mailboxes
count=50000
mkdir -p project/.git
cat > editor <<END
#!/bin/sh
head -n $count | sed 's/^open\(.*\)/opened\1\nclosed\1/'
END
chmod +x editor

cd project
"$PROGRAM" open --app ../editor --wait $(seq $count) > ../out
diff <(cut -f 1,4 ../out) <(for event in opened closed; do seq -f "$event	$(pwd -P)/%g" $count; done)
