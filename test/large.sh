#!/bin/bash
# Sends as many files as fit on a usual command line through one launch, and then a backlog.
set -eu
source "$(dirname "$0")/helpers.sh"

count=50000
mkdir -p project/.git
cat > editor <<END
#!/bin/sh
head -n $count | sed 's/^open\(.*\)/opened\1\nclosed\1/'
END
chmod +x editor

cd project
"$PROGRAM" open --app ../editor --wait $(seq $count) > ../out
diff <(cut -f 1,4 ../out) <(for event in opened closed; do seq -f "$event	$(pwd -P)/%g" $count; done)

# Requests pile up, far beyond what a pipe holds, behind a copy that's slow to start reading.
cat > ../slow <<END
#!/bin/sh
sleep 2
timeout 50 head -n 9000 | sed 's/^open/opened/'
END
chmod +x ../slow

launches=()
for launch in 1 2 3; do
  "$PROGRAM" open --app ../slow --wait --timeout 40s $(seq -f "$launch-%0200g" 3000) \
    > "../out$launch" &
  launches+=($!)
  sleep 0.4
done
for launch in "${launches[@]}"; do wait "$launch"; done
for event in opened closed; do test "$(cat ../out[123] | grep -c ^$event)" = 9000; done
test "$(cut -f 2 ../out[123] | sort -u | wc -l)" = 1

# As many places in one file, and then the longest arguments, with a possible FILE at each colon.
touch a.c
cat > ../placed <<END
#!/bin/sh
timeout 50 head -n $((count + 10)) | tee ../requests | cut -f 1 | sed 's/^open/opened/'
END
chmod +x ../placed

"$PROGRAM" open --app ../placed -g --wait $(seq -f a.c:%g:2 $count) > ../out &
many=$!
long=a.c$(printf ':1%.0s' $(seq 65534))
"$PROGRAM" open --app ../placed -g --wait $(yes "$long" | head -n 10) > /dev/null
wait $many

path=$(pwd -P)/a.c
diff <(grep ^opened ../out | cut -f 4-) <(seq -f "$path	%g	2" $count)
diff <(grep '2$' ../requests) <(seq -f "open $path	%g	2" $count)
test "$(grep -cxF "open $path	1	1" ../requests)" = 10
