#!/bin/sh
# Delivers from 100,000 documents, a segment for each court, and checks how much each cut reads.
set -eu

license() {
  echo "{\"op\":\"license\",\"customer\":\"acme\",\"grants\":[{\"courts\":$1,\"subjects\":\"all\"}]}" |
    "$PROGRAM" append store -
}

# Takes the package's number, a part of its report, and how many documents it has to leave.
deliver() {
  "$PROGRAM" cut store acme > report
  grep -F "$2" report || { echo "expected $2 in $(cat report)"; exit 1; }
  "$PROGRAM" download store acme "$1" -o package
  "$PROGRAM" apply copy package
  [ "$("$PROGRAM" list copy | wc -l)" -eq "$3" ]
  "$PROGRAM" confirm store acme "$1"
}

"$PROGRAM" init store --segment-size 4000
awk 'BEGIN {
  for (i = 0; i < 50; i++) text = text "It is so ordered.\\n"
  for (i = 0; i < 100000; i++) {
    printf "{\"op\":\"publish\",\"id\":\"case-%d\",\"court\":\"c%d\",", i, i / 4000
    printf "\"subjects\":[\"s%d\"],\"decided\":\"2001-01-01\",\"text\":\"%d %s\"}\n", i % 7, i, text
  }
}' | "$PROGRAM" append store -

license '["c3"]'
deliver 1 '"full","added":4000,"replaced":0,"removed":0,"segments_read":2,"segments":26' 4000
license '["c3","c9"]'
deliver 2 '"update","added":4000,"replaced":0,"removed":0,"segments_read":2,' 8000
license '"all"'
deliver 3 '"update","added":92000,"replaced":0,"removed":0,"segments_read":24,' 100000

{
  echo '{"op":"withdraw","id":"case-5"}'
  printf '{"op":"publish","id":"case-6","court":"c0","subjects":[],"decided":"2001-01-01","text":"'
  head -c 50000000 /dev/zero | tr '\0' x
  echo '"}'
} | "$PROGRAM" append store -
deliver 4 '"update","added":0,"replaced":1,"removed":1,"segments_read":1,' 99999
[ "$("$PROGRAM" show copy case-6 | wc -c)" -eq 50000000 ]

license '[]'
deliver 5 '"full","added":0,' 0
"$PROGRAM" verify store
