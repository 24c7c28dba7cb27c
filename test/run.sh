#!/bin/sh
# Takes the built program, $PROGRAM, through two deliveries on real files. It runs in an empty folder.
set -eu

expect_exit() {
  expected=$1
  shift
  code=0
  "$PROGRAM" "$@" > out 2> err || code=$?
  [ "$code" = "$expected" ] || { echo "$*: exited with $code, not $expected: $(cat err)"; exit 1; }
}

"$PROGRAM" init store
"$PROGRAM" append store - --at 2020-01-01 <<'END'
{"op":"publish","id":"old","court":"UKSC","subjects":["tax"],"decided":"2019-05-01","text":"Allowed."}
{"op":"publish","id":"other","court":"EWCA","subjects":["tax"],"decided":"2019-06-01","text":"Not theirs."}
{"op":"license","customer":"acme","grants":[{"courts":["UKSC"],"subjects":"all","delay_days":30}]}
END
"$PROGRAM" append store - --at 2020-03-01 <<'END'
{"op":"publish","id":"new","court":"UKSC","subjects":["land"],"decided":"2020-02-28","text":"Dismissed."}
END

"$PROGRAM" cut store acme --at 2020-03-02 | grep -F '"kind":"full","added":1,'
"$PROGRAM" download store acme 1 -o first
if grep -e 'Not theirs' -e Dismissed first; then exit 1; fi
"$PROGRAM" apply copy first
expect_exit 1 show copy new
"$PROGRAM" confirm store acme 1

"$PROGRAM" cut store acme | grep -F '"kind":"update","added":1,'
"$PROGRAM" download store acme 2 -o second
"$PROGRAM" apply copy second
[ "$("$PROGRAM" show copy new)" = Dismissed. ]
"$PROGRAM" download store acme 1 | cmp - first

# A customer can check a seal without this program.
tail -n 1 second | grep -F "\"$(sed '$d' second | sha256sum | cut -c 1-64)\""

# Cuts that run at once each get a number of their own.
for run in 1 2 3 4 5 6; do "$PROGRAM" cut store acme > "cut.$run" & done
wait
[ "$(cat cut.* | cut -d , -f 2 | sort -u | wc -l)" -eq 6 ]
"$PROGRAM" verify store | grep -F '"packages":8'

expect_exit 0 --help
expect_exit 1 apply copy first
expect_exit 2 cut store
expect_exit 3 apply copy missing

# Output that's lost to a full disk is a failure to write, whichever command it came from.
if [ -w /dev/full ]; then
  for command in 'append store -' 'cut store acme' 'download store acme 1' 'status store' \
      'erase store old' 'log store' 'verify store' \
      'apply copy second' 'receipt copy' 'list copy' 'show copy new'; do
    code=0
    "$PROGRAM" $command < /dev/null > /dev/full 2> err || code=$?
    [ "$code $(cat err)" = '3 deliveries: standard output: the disk is full' ] ||
      { echo "$command: exited with $code: $(cat err)"; exit 1; }
  done
fi
