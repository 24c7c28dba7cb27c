#!/bin/sh
# Erases one judgment among 300,000, on real files, after an append that had it was killed.
set -eu

publish() {
  echo "{\"op\":\"publish\",\"id\":\"$1\",\"court\":\"c0\",\"subjects\":[],\"decided\":\"2001-01-01\",\"text\":\"$2\"}"
}

"$PROGRAM" init store
{
  seq 300000 | sed "s/.*/$(publish 'case-&' 'The child (&) is to stay.')/"
  echo '{"op":"license","customer":"acme","grants":[{"courts":"all","subjects":"all"}]}'
} | "$PROGRAM" append store -
"$PROGRAM" cut store acme
"$PROGRAM" confirm store acme 1
"$PROGRAM" cut store acme
"$PROGRAM" download store acme 2 -o spared
publish case-150000 'The child is to stay.' | "$PROGRAM" append store -

# The pipe holds far less than the second text, so the first has been written before the kill.
mkfifo pipe
"$PROGRAM" append store - < pipe &
exec 3> pipe
padding=$(head -c 2000000 /dev/zero | tr '\0' x)
publish case-150000 "The child (150000) is to stay. $padding" >&3
publish case-1 "$padding" >&3
kill -KILL $!
wait $! || true
[ "$(grep -rlF '(150000)' store | wc -l)" -eq 3 ]

[ "$(timeout 30 "$PROGRAM" erase store case-150000)" = \
  '{"id":"case-150000","texts":1,"recalled":[{"customer":"acme","number":1}],"holders":["acme"]}' ]
if grep -rlF '(150000)' store; then exit 1; fi
"$PROGRAM" download store acme 2 | cmp - spared
"$PROGRAM" verify store | grep -F '"texts":300000,"packages":1}'
"$PROGRAM" cut store acme | grep -F '"update","added":0,"replaced":1,"removed":0,"segments_read":1,'

# Going back makes a holder again. It needs only the open segment, with the package and the erasure.
"$PROGRAM" confirm store acme 3
if "$PROGRAM" status store | grep -F holds_erased; then exit 1; fi
mv store/segments aside
"$PROGRAM" confirm store acme 2 --back
mv aside store/segments
"$PROGRAM" status store | grep -F '"holds_erased":["case-150000"]'

# A package that can't be read stops an erase, but one that's lost doesn't, even with its folder.
publish case-7 'The child is to stay.' | "$PROGRAM" append store -
rm store/packages/00000001
mkfifo store/packages/00000001
code=0
"$PROGRAM" erase store case-7 || code=$?
[ "$code" -eq 3 ]
rm -r store/packages
"$PROGRAM" erase store case-7 |
  grep -F '"texts":1,"recalled":[{"customer":"acme","number":2},{"customer":"acme","number":3}]'
if grep -rlF '(7)' store/texts; then exit 1; fi
