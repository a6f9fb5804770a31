#!/bin/bash
# Tests `open --goto` with the built program. In what's expected, → is a tab, and P and Q are roots.
set -eu -o pipefail
source "$(dirname "$0")/helpers.sh"

# Notes what it reads in its project. A test can speak for it through the pipe `says`.
cat > editor <<'END'
#!/bin/bash
echo $$ >> copies
if [ -p says ]; then timeout 50 cat says & fi
while IFS= read -r -t 50 line; do
  printf '%s\t%s\n' $$ "$line" >> requests
  name=${line#open }
  if [ "${STYLE-}" != older ]; then name=${name%%$'\t'*}; fi
  if [[ $name == */bad.c ]]; then exit 9; fi
  printf 'opened %s\n' "$name"
  if [ "${STYLE-}" = takes_one ]; then exit; fi
done
END
chmod +x editor

has_line_count() { test -e "$1" && test "$(wc -l < "$1")" = "$2"; }

# Two places in one file are two requests, and one `closed` closes both.
new_case order
mkfifo says
opens_with 0 -g --wait a.c:12:3 b.c a.c:007 &
wait_for has_line_count out 3
printf 'closed %s\n' "$P/a.c" "$P/b.c" > says
wait $!
files=(P/a.c→12→3 P/b.c P/a.c→7→1)
has_lines "${files[@]/#/opened→$(< copies)→P→}" "${files[@]/#/closed→$(< copies)→P→}" < out
opens_with 0 a.c:12:3 b.c a.c:007
was_sent "${files[@]}" P/a.c:12:3 P/b.c P/a.c:007

# What a compiler or grep prints, with text that's too long for a name or isn't UTF-8.
new_case hits
opens_with 0 -g "a.c:12:3: error: expected ';'" 'a.c:4:#include "../q/x.h"' a.c:5: \
  'a.c:6:42 apples' a.c:8:0 "a.c:9:$(printf 'x%.0s' $(seq 10000))" $'a.c:10:\xff\t\n' link.c:2
was_sent P/a.c→12→3 P/a.c→{4,5,6,8,9,10}→1
(cd ../q && was_sent Q/x.h→2→1)

new_case plus
opens_with 2 -g a.c +12
test ! -e copies
opens_with 0 -g +12 a.c b.c +3:4 'new 10:30' new.c
was_sent P/a.c→12→1 P/b.c 'P/new 10:30→3→4' P/new.c

# Names that look like places.
new_case names
touch a.c:12 +5 $'t\t1\t2'
ln -s new.c a.c:14
opens_with 0 -g a.c:12 a.c:12:3 a.c:13 +5 b.c $'t\t1\t2' a.c:14
was_sent P/a.c:12 P/a.c:12→3→1 P/a.c→13→1 P/+5 P/b.c 'P/t\00111\00112' P/new.c

new_case failures
opens_with 1 -g gone.c:3 a.c:0 a.c:2147483648 src:1 b.c:2147483647
cut -d ' ' -f 2 err | has_lines gone.c:3: a.c:0: a.c:2147483648: src:1:
was_sent P/b.c→2147483647→1

# Each place is accepted once, by the copy that its launch names.
new_case race
launches=()
for n in $(seq 20); do
  STYLE=takes_one open -g "a.c:$n:$n" > "$n.out" &
  launches+=($!)
done
for launch in "${launches[@]}"; do wait "$launch"; done
test "$(wc -l < requests)" = 20
for n in $(seq 20); do grep -qxF "$(cut -f 2 "$n.out")	open $P/a.c	$n	$n" requests; done

# An older application repeats the place.
new_case older
mkfifo says
STYLE=older open --wait a.c > waiter.out &
waiter=$!
wait_for has_line_count waiter.out 1
opens_with 1 -g a.c:12 b.c
has_lines "opened→$(< copies)→P→P/b.c" < out
grep -q "the application doesn't understand places" err
{
  printf 'closed %s\t12\t1\n' "$P/a.c"
  sleep 1
  kill -0 $waiter
  printf 'closed %s\n' "$P/a.c"
} > says
wait $waiter
has_lines {opened,closed}"→$(< copies)→P→P/a.c" < waiter.out

# Twenty places in a bad file are one bad file.
new_case bad
touch bad.c
opens_with 1 -g bad.c:{1..20} a.c:7:2
last=$(tail -n 1 copies)
test "$(wc -l < copies)" -le 5
has_lines "opened→$last→P→P/a.c→7→2" < out
sleep 0.5
grep "^$last	" requests | has_lines "$last→open P/a.c→7→2"
test "$(readlink "/proc/$last/cwd")" = "$P"
