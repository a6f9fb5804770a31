#!/bin/bash
# Tests file:// addresses with the built program. In what's expected, → is a tab, and P and Q are
# roots.
set -eu -o pipefail
source "$(dirname "$0")/helpers.sh"

export LC_ALL=C  # Some names here aren't UTF-8.

# Notes what it reads in its project, and accepts it.
cat > editor <<'END'
#!/bin/bash
echo $$ >> copies
while IFS= read -r -t 50 line; do
  printf '%s\t%s\n' $$ "$line" >> requests
  name=${line#open }
  printf 'opened %s\n' "${name%%$'\t'*}"
done
END
chmod +x editor

new_case order
opens_with 0 "file://$P/my%20notes.txt" "file://localhost$P/a.c" b.c
was_sent 'P/my notes.txt' P/a.c P/b.c
has_lines "opened→$(< copies)→P→P/"{'my notes.txt',a.c,b.c} < out

new_case bytes
opens_with 0 "file://$P/"{caf%C3%A9,caf%c3%a9,%FF,a%2520b,100%,%2x,'c++#1?',$'\xff%FE',$'caf\xc3%A9'}
was_sent P/{café,café,$'\xff',a%20b,100%,%2x,'c++#1?',$'\xff\xfe',café}

# An encoded name can't pose as a second request or as a place.
new_case posing
opens_with 0 "file://$P/"{a%0Aopen%20b,a.c%091%092}
was_sent 'P/a\0012open b' 'P/a.c\00111\00112'

new_case places
opens_with 0 -g "file://$P/a.c:12:3" +7 "file://$P/new%20one.c" \
  "file://$P/my%20notes.txt:4: 100% done"
opens_with 0 "file://$P/a.c:12:3"
was_sent P/a.c→12→3 'P/new one.c→7→1' 'P/my notes.txt→4→1' P/a.c:12:3

new_case failures
bad=(
  "file://elsewhere$P/a.c" file://a.c file://localhost "file://$P/a.c%00" "file://$top/gone/x%20y"
)
opens_with 1 "${bad[@]}" b.c
diff <(cut -d ' ' -f 2 err | tr -d '"') <(printf '%s:\n' "${bad[@]}")
was_sent P/b.c

new_case links
opens_with 0 -- "file://$P/link.c" "file://$P/src/"
was_sent P/src
(cd "$Q" && was_sent Q/x.h)
exits_with 0 handoff root "file://$P/link%2Ec" > out 2> err
has_lines Q < out
exits_with 1 handoff root "file://elsewhere$P/a.c" > out 2> err
test ! -s out

new_case others
opens_with 0 my%20notes.txt "$P/%41" file:a.c
was_sent P/my%20notes.txt P/%41 P/file:a.c

# A long command line, and then the longest arguments, with a possible FILE at each encoded colon.
new_case large
mapfile -t numbers < <(seq 5000)
opens_with 0 "${numbers[@]/#/file://$P/a%20}"
long=file://$P/a.c$(printf '%%3A1%.0s' $(seq 32000))
opens_with 0 -g "$long" "$long"
opens_with 1 "$long"
exits_with 1 handoff root "$long" > out 2> err
was_sent "${numbers[@]/#/P/a }" P/a.c→1→1 P/a.c→1→1
